// Scripts and changes to them, for the tests of what happens when writers share a script.
import ./merge
import ./rows
import ./samples { rows_of, shorthand_for }
import ./script { Script }

pub table Name | label: Str {
  brine        | "Brine:"
  pip          | "Pip:"
  ansel        | "Ansel:"
}

pub type Layout = one_row | name_apart | two_rows | name_apart_and_two_rows

// Every speech that has the refrain ends with the same row.
pub data Shape { name: Name, layout: Layout, has_refrain: Bool }

// Each row that has words, apart from the refrain, has the `mark`.
pub fn Shape.rows(self, mark: Str) -> List<Text> {
  (label, first, second) = (@name.label, "{mark} begins", "{mark} ends")
  texts: List<Text> = match @layout {
    :one_row => ["{label} {first} {second}"]
    :name_apart => [label, "  {first} {second}"]
    :two_rows => ["{label} {first}", "  {second}"]
    :name_apart_and_two_rows => [label, "  {first}", "  {second}"]
  }

  if @has_refrain { texts + [Text("  Aye.")] } else { texts }
}

pub fn script_of(shapes: [Shape]) -> List<Text> {
  List.filled_by(shapes.size, at => shapes[at].rows("old {at}")).flatten()
}

// What a writer does to one row.
pub type Fate = keep | delete | rewrite | add_before

// Each new row is the `writer`'s name and the number of the old one.
pub fn with_fates(base: [Text], fates: [Fate], writer: Str) -> List<Text> {
  var texts = List<Text>()
  for at, text in base {
    if fates[at] is :rewrite | :add_before { texts.push("{writer} {at}") }
    if fates[at] is :keep | :add_before { texts.push(text) }
  }

  texts
}

// These take no notice of where a speech begins or ends.
pub type Edit =
  | delete(at: u8, count: u8)
  | move(at: u8, count: u8, to: u8)
  | rewrite(at: u8)
  | rename(at: u8, name: Name)
  | run_on(at: u8)
  | add_blank(at: u8)
  | add_speech(at: u8, shape: Shape)

pub fn with_edits(base: [Text], edits: [Edit], writer: Str) -> List<Text> {
  var texts = copy base
  for number, step in edits.first_items(6) {
    mark = "{writer} {number}"
    texts = match step {
      :delete(at, count) => cut(texts, at, count).0
      :move(at, count, to) => with_move(texts, (at, count, to))
      :rewrite(at) => changed(texts, at, text => "{text} {mark}")
      :rename(at, name) =>
        changed(texts, at, text => "{name.label}{text.cut(':').1 else "{text} {mark}"}")
      :run_on(at) => inserted(texts, at, ["  {mark}"])
      :add_blank(at) => inserted(texts, at, [""])
      :add_speech(at, shape) => inserted(texts, at, shape.rows(mark))
    }
  }

  texts
}

// Moves up to 4 rows that are together to another place, or to the same one.
pub fn with_move(texts: [Text], picks: (u8, u8, u8)) -> List<Text> {
  (at, count, to) = picks
  (rest, moved) = cut(texts, at, count)
  inserted(rest, to, moved)
}

fn cut(texts: [Text], at: u8, count: u8) -> (List<Text>, List<Text>) {
  start = Int(at) % (texts.size + 1)
  end = min(start + 1 + Int(count) % 4, texts.size)
  (texts[..start] + texts[end..], texts[start..end])
}

fn inserted(texts: [Text], at: u8, added: [Text]) -> List<Text> {
  place = Int(at) % (texts.size + 1)
  texts[..place] + added + texts[place..]
}

fn changed(texts: [Text], at: u8, change: fn(Text) -> Text) -> List<Text> {
  List.filled_by(texts.size, place => {
    if place == Int(at) % texts.size { change(texts[place]) } else { texts[place] }
  })
}

pub fn unflagged(texts: [Text]) -> List<Text> { texts.map(text => Text(rows.without_tag(text))) }

// Merges three versions that are in shorthand.
pub fn merged(base: Str, ours: Str, theirs: Str) -> Text {
  shorthand_for(merge.merge(rows_of(base), rows_of(ours), rows_of(theirs)).texts)
}

// Returns each row, with the name of whoever the editor shows saying it.
pub fn who_says(texts: [Text]) -> List<(Text, Text?)> {
  script = Script.new(texts)
  List.filled_by(texts.size, at => {
    (texts[at], script.speaker_at(at).map(speaker => script.cast.names[speaker]))
  })
}

// Returns the rows of each speech, without their flags.
pub fn speeches_in(texts: [Text]) -> List<List<Text>> {
  Script.new(unflagged(texts)).rows
    .filter(row => row.line is not none)
    .map(row => [row.text] + row.below)
}
