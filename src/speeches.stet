// A speech is a row with a label, and the rows below it that run on. Together they say one line.
import ./rows { FirstRow }
import ./spans { Span }

// The bytes of a row from `start` to `end` are those of the whole line from `offset` on.
pub data Piece { start: Size, end: Size, offset: Size }

// Says whether the row has any of the line's bytes from `start` to `end`.
pub fn Piece.overlaps(self, start: Size, end: Size) -> Bool {
  start < @offset + (@end - @start) and @offset < end
}

// Returns the place in the row that's nearest to this place in the line.
pub fn Piece.in_row(self, at: Size) -> Size { (@start + at - @offset).clamp(@start, @end) }

// There's a piece for each of the speech's rows.
pub data Joined { said: Text, pieces: List<Piece> }

// Says whether `below` is the rows of `texts` from `start` up to the first one that ends a speech.
pub spec fn are_running_on(below: [Text], texts: [Text], start: Int) -> Bool {
  end = start + below.size
  0 <= start
    and end <= texts.size
    and (every at in start..end {
      texts[at] == below[at - start] and rows.can_run_on(texts[at])
    })
    and (end == texts.size or not rows.can_run_on(texts[end]))
}

// Says whether the line has this piece of the row, at the piece's offset.
spec fn has_piece(said: Str, piece: Piece, text: Str) -> Bool {
  piece.start <= piece.end <= text.size
    and appears_at(said.bytes, text.bytes[piece.start..piece.end], piece.offset)
}

// Returns the key of the name of whoever says the last of these rows.
pub spec fn last_speaker(texts: [Text]) -> Text? {
  last = texts.last() else return none
  speaker_after(last_speaker(texts[..texts.size - 1]), last)
}

// Says whether one of the rows is this `text`, and has this `speaker`.
pub spec fn has_said_by(texts: [Text], text: Text, speaker: Text?) -> Bool {
  any at in 0..texts.size {
    texts[at] == text and last_speaker(texts[..at + 1]) == speaker
  }
}

// Returns who says the row, given who says the one `above` it.
pub fn speaker_after(above: Text?, row: Str) -> Text? {
  content = rows.without_tag(row)
  if rows.can_run_on(content) { return above }
  if rows.meaning(content) is :speech(first_row) { rows.name_key(first_row.name) } else { none }
}

// Returns who says each row.
pub fn speakers_by_row(texts: [Text]) -> List<Text?> {
  claim result.size == texts.size
  claim every at, speaker in result { speaker == last_speaker(texts[..at + 1]) }

  var speakers = List<Text?>(), above: Text? = none
  for text in texts {
    above = speaker_after(above, text)
    speakers.push(above)
  }

  speakers
}

// Cuts the rows above each one that can't run on. So a span is a whole speech, or any other row
// with the indented notes below it.
pub fn spans(texts: [Text]) -> List<Span> {
  claim every span in result {
    span.start < span.end <= texts.size
      and every at in span.start + 1..span.end { rows.can_run_on(texts[at]) }
  }

  var spans = List<Span>(), start: Size = 0
  while start < texts.size {
    end = start + 1 + running_on(texts[start + 1..]).size
    spans.push(Span { start, end })
    start = end
  }

  spans
}

// Says whether the row is one of several that run on together.
pub fn has_company(texts: [Text], at: Int) -> Bool {
  0 <= at < texts.size
    and (rows.can_run_on(texts[at]) or (at + 1 < texts.size and rows.can_run_on(texts[at + 1])))
}

// Returns the rows' text in a form that no break, space or flag changes.
pub fn unbroken(texts: [Text]) -> Text {
  var joined = ""
  joined.reserve(texts.sum(text => text.size + 1))
  for text in texts {
    for char in rows.without_tag(text).chars {
      if not char.is_space() { joined.push_char(char) }
    }
  }

  joined
}

// Returns those of the rows after a label's that run on from it.
pub fn running_on(after: [Text]) -> [Text] {
  claim are_running_on(result, after, 0)

  after[..after.find_where(text => not rows.can_run_on(text)) else after.size]
}

// `first_row` is the meaning of the row `first`, and `below` are the rows that run on from it.
pub fn join(first: Str, first_row: FirstRow, below: [Text]) -> Joined {
  claim result.pieces.size == below.size + 1
  claim result.pieces[0] == Piece { start: first_row.start, end: first_row.end, offset: 0 }
  claim has_piece(result.said, result.pieces[0], first)

  // No row's words are left out.
  claim every at, text in below {
    piece = result.pieces[at + 1]
    (piece.start, piece.end) == rows.text_span(text) and has_piece(result.said, piece, text)
  }

  // A speech of one row says just what's in that row.
  claim if below.size == 0 { first.slice(first_row.start, first_row.end) == result.said }

  var said = Text(first[first_row.start..first_row.end])
  var pieces: List<Piece> = [Piece { start: first_row.start, end: first_row.end, offset: 0 }]
  for text in below {
    (start, end) = rows.text_span(text)
    if not said.is_empty() { said.push(' ') }
    pieces.push(Piece { start, end, offset: said.size })
    said.add(text[start..end])
  }

  Joined { said, pieces }
}
