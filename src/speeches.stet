// A speech is a row with a label, and the rows below it that run on. Together they say one line.
import ./rows { Speech }

// The bytes of a row from `start` to `end` are those of the whole line from `offset` on.
pub data Piece { start: Size, end: Size, offset: Size }

// Says whether the row has any of the line's bytes from `start` to `end`.
pub fn Piece.overlaps(self, start: Size, end: Size) -> Bool {
  start < @offset + (@end - @start) and @offset < end
}

// Returns the place in the row that's nearest to this place in the line.
pub fn Piece.in_row(self, at: Size) -> Size { (@start + at - @offset).clamp(@start, @end) }

// There's a piece for each of the speech's rows.
pub data Joined { said: Text, pieces: List<Piece> }

// Returns those of the rows after a label's that run on from it.
pub fn running_on(after: [Text]) -> [Text] {
  after[..after.find_where(text => not rows.can_run_on(text)) else after.size]
}

// `speech` is the meaning of the row `first`, and `below` are the rows that run on from it.
pub fn join(first: Str, speech: Speech, below: [Text]) -> Joined {
  var said = Text(first[speech.start..speech.end])
  var pieces: List<Piece> = [Piece { start: speech.start, end: speech.end, offset: 0 }]
  for text in below {
    (start, end) = rows.text_span(text)
    if not said.is_empty() { said.push(' ') }
    pieces.push(Piece { start, end, offset: said.size })
    said.add(text[start..end])
  }

  Joined { said, pieces }
}
