// How a script's rows are written in its file.
import ./weave

const byte_order_mark = "\u{feff}"

table Ending | text: Str {
  lf         | "\n"
  cr_lf      | "\r\n"
  missing    | ""
}

data Ended { text: Text, ending: Ending }

pub fn read(contents: Str) -> List<Text> { contents.lines().map(row => Text(row)) }

// Uses the byte order mark and the line endings of the file that's being replaced.
pub fn write(texts: [Text], like: Str) -> Text {
  // A row that begins with a mark of its own would lose it, if there were none before it.
  has_mark = like.starts_with(byte_order_mark)
    or (texts.first() is some(first) and first.starts_with(byte_order_mark))
  var contents: Text = if has_mark { byte_order_mark } else { "" }
  for row in with_endings(texts, ended_rows(like)) {
    contents.add(row.text)
    contents.add(row.ending.text)
  }

  contents
}

fn ended_rows(contents: Str) -> List<Ended> {
  texts = contents.lines()
  parts = contents.split('\n').list()
  List.filled_by(texts.size, at => {
    ending: Ending = if at == parts.size - 1 {
      :missing
    } else if parts[at].ends_with("\r") {
      :cr_lf
    } else {
      :lf
    }

    Ended { text: texts[at], ending }
  })
}

// A row that the file has keeps its ending, and a new one ends as the file's first row does.
fn with_endings(texts: [Text], earlier: [Ended]) -> List<Ended> {
  usual: Ending = if earlier.first()?.ending == :cr_lf { :cr_lf } else { :lf }
  wanted = earlier_endings(texts, earlier, usual)
  List.filled_by(texts.size, at => {
    ending = [wanted[at], usual].first_where(
      each => each.can_end(texts[at], is_last: at == texts.size - 1)
    )
    Ended { text: texts[at], ending: ending else :cr_lf }
  })
}

fn earlier_endings(texts: [Text], earlier: [Ended], usual: Ending) -> List<Ending> {
  var unusual = Map<Text, Ending>()
  for row in earlier {
    if row.ending != usual { unusual[row.text] = row.ending }
  }

  var endings = texts.map(text => unusual.get(text) else usual)
  if unusual.is_empty() { return endings }

  // Copies of one row may end in different ways.
  for (from, to) in weave.common_rows(earlier.map(row => row.text), texts) {
    endings[to] = earlier[from].ending
  }

  endings
}

// Says whether the row would be read back as it is.
fn Ending.can_end(self, text: Str, is_last: Bool) -> Bool {
  match self {
    :lf => not text.ends_with("\r")
    :cr_lf => true
    :missing => is_last and not text.is_empty()
  }
}
