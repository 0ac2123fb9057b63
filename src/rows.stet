// What each row of a script's file means. A row is one line of the file, and "line" is kept for
// something that a character says.
import unicode
import ./words

const revisit_tag = "#revisit"
pub const approval_keyword = "@approve"
const note_openers = ["#", "[", "(", "//"]

pub table RuleKind | keyword: Str {
  catchphrase      | "@catchphrase"
  forbidden        | "@forbid"
}

// The row that begins a speech. What's said in it lies between the byte offsets `start` and `end`.
// `poses_as` is the rest of a direction that begins with "as", which may not be a character's name.
pub data FirstRow { name: Text, poses_as: Text?, start: Size, end: Size }
pub data Declaration { kind: RuleKind, name: Text, phrases: List<Text> }

pub type Meaning =
  | speech(FirstRow)
  | declaration(Declaration)
  | approval(name: Text, said: Text)
  | bad_declaration  // It begins with @, but can't be read.
  | note             // A heading, a stage direction, a blank row, or one that may run on.

pub fn meaning(row: Str) -> Meaning {
  content = without_tag(row)
  opening = from_first_visible(content)
  if has_note_opener(opening) { return :note }
  if opening.starts_with("@") or opening.starts_with("＠") {
    return declaration(opening) else :bad_declaration
  }

  (name, direction, rest) = cut_label(opening) else return :note
  (_, said) = unicode.split_prefix_where(rest, char => char.is_space())
  start = content.size - said.size
  :speech(FirstRow {
    name,
    poses_as: pose_in(direction),
    start,
    end: start + unicode.trim(said).size,
  })
}

// Says whether the row would go on with a speech, if it came straight below one.
pub fn can_run_on(row: Str) -> Bool {
  claim if result { meaning(row) is :note }

  (_, visible) = unicode.split_prefix_where(row, char => unicode.is_default_ignorable(char))
  if not visible.starts_with(" ") and not visible.starts_with("\t") { return false }
  opening = from_first_visible(without_tag(row))
  not opening.is_empty() and not has_note_opener(opening) and meaning(row) is :note
}

// Says whether the row begins a speech, and leaves all that's said to the rows below.
pub fn is_only_a_label(row: Str) -> Bool {
  meaning(row) is :speech(first_row) and first_row.start == first_row.end
}

// Returns the byte offsets of the row's text, without its indent or its tag.
pub fn text_span(row: Str) -> (Size, Size) {
  content = without_tag(row)
  opening = from_first_visible(content)
  start = content.size - opening.size
  (start, start + unicode.trim(opening).size)
}

fn has_note_opener(opening: Str) -> Bool { note_openers.any(opener => opening.starts_with(opener)) }

fn from_first_visible(text: Str) -> Str {
  unicode.split_prefix_where(text, char => char.is_space() or unicode.is_default_ignorable(char)).1
}

// This is none unless the row begins a chapter.
pub fn heading(row: Str) -> Str? {
  opening = from_first_visible(without_tag(row))
  if opening.starts_with("#") { opening } else { none }
}

// Splits "Brine (angrily): Out!" into "Brine", "(angrily)" and " Out!".
fn cut_label(text: Str) -> (Str, Str, Str)? {
  (at, colon) = try label_colon(text)
  label = unicode.trim(text[..at])

  // Square brackets only hold a direction if they come after a name.
  direction = unicode.char_indices(label).first_where(((start, char)) => {
    bracket(char) is some((kind, 1)) and (start > 0 or kind is :round)
  })

  name_end = direction?.0 else label.size
  name = unicode.trim(label[..name_end])
  if name.is_empty() { return none }
  (name, label[name_end..], text[at + colon.utf8_size()..])
}

// Returns "Ansel" for "(as Ansel)" or "[AS Ansel]".
fn pose_in(direction: Str) -> Text? {
  (open, size) = try direction.bytes.decode_char(0)
  (kind, _) = try bracket(open)
  (inside, closing) =
    unicode.split_prefix_where(direction[size..], char => bracket(char)?.0 != kind)

  // Marks such as the ** of emphasis may follow it, but no more direction.
  if closing.char_list().filter_map(char => bracket(char)) != [(kind, -1)] { return none }
  if not words.split_name(closing).is_empty() { return none }

  (keyword, name) = unicode.split_prefix_where(unicode.trim(inside), char => not char.is_space())
  if words.key_of(keyword) != "as" or name.is_empty() { return none }
  Text(unicode.trim(name))
}

// Finds the first colon that's outside a direction, or else the first of all.
fn label_colon(text: Str) -> (Size, Char)? {
  var depth = 0, outermost = Bracket.round, first: (Size, Char)? = none
  for (at, char) in unicode.char_indices(text) {
    if char is ':' | '：' {
      if depth == 0 { return (at, char) }
      if first is none { first = (at, char) }
    } else if bracket(char) is some((kind, step)) {
      if depth == 0 and step > 0 { outermost = kind }
      if kind == outermost and depth + step >= 0 { depth += step }
    }
  }

  first
}

type Bracket = round | square

// Returns its kind, with 1 if it opens and -1 if it closes.
fn bracket(char: Char) -> (Bracket, Int)? {
  match char {
    '(' | '（' => (:round, 1)
    ')' | '）' => (:round, -1)
    '[' | '［' => (:square, 1)
    ']' | '］' => (:square, -1)
    else => none
  }
}

fn declaration(text: Str) -> Meaning? {
  (keyword, after_keyword) = unicode.split_prefix_where(text, char => not char.is_space())
  (name, _, rest) = try cut_label(after_keyword)
  if words.key_of(keyword) == approval_keyword {
    if words.split(rest).is_empty() { return none }
    return :approval(name, unicode.trim(rest))
  }

  kind = try RuleKind.all.first_where(kind => kind.keyword == words.key_of(keyword))

  // A catchphrase may well contain a comma, so each has its own row.
  parts =
    unicode.split_where(rest, char => kind is :forbidden and (is_comma(char) or is_semicolon(char)))
  phrases = parts.map(part => Text(unicode.trim(part))).filter(phrase => not phrase.is_empty())
  if phrases.is_empty() or phrases.any(phrase => words.split(phrase).is_empty()) { return none }
  :declaration(Declaration { kind, name, phrases })
}

// These are the commas of Latin, Chinese, Japanese, Arabic, Armenian, Ethiopic and Burmese text.
fn is_comma(char: Char) -> Bool {
  char is ',' | '，' | '、' | '､' | '﹐' | '﹑' | '\u{60c}' | '՝' | '፣' | '၊'
}

fn is_semicolon(char: Char) -> Bool {
  match char {
    ';' | '；' | '﹔' | '︔' | '⁏' | '⸵' => true
    // Arabic, Ethiopic, Bamum and SignWriting
    '\u{61b}' | '፤' | '꛶' | '\u{1da89}' => true
    // The Greek mark that looks like one, and those that Greek and Armenian use as one
    '\u{37e}' | '\u{387}' | '\u{2024}' => true
    else => false
  }
}

// Labels name the same character if they have the same words, or for "???", the same characters.
pub fn name_key(name: Str) -> Text {
  found = words.split_name(name)
  if found.is_empty() { words.key_of(name) } else { found.map(word => word.key).join(" ") }
}

// A row is on the list to revisit if it ends with the tag.
pub fn has_tag(row: Str) -> Bool { without_tag(row).size < row.size }

pub fn without_tag(row: Str) -> Str {
  before = row.trim_end().strip_suffix(revisit_tag) else return row
  before.strip_suffix(" ") else row
}

pub fn with_tag(row: Str) -> Text {
  claim has_tag(result) and without_tag(result) == without_tag(row)
  claim result == row or result.bytes == row.bytes + " #revisit".bytes

  if has_tag(row) { row } else { "{row} {revisit_tag}" }
}
