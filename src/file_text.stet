// How a script's rows are written in its file.
part proofs/file_text

import ./alignment

const byte_order_mark = "\u{feff}"

table Ending | text: Str {
  lf         | "\n"
  cr_lf      | "\r\n"
  missing    | ""
}

data Ended { text: Text, ending: Ending }

pub fn read(contents: Str) -> List<Text> { contents.lines().map(row => Text(row)) }

pub spec fn are_single_rows(texts: [Text]) -> Bool {
  every text in texts { not text.has('\n') }
}

spec fn spelled(ended: [Ended]) -> [u8] {
  ended.flat_map(row => row.text.bytes + row.ending.text.bytes)
}

spec fn always_ends_with(earlier: [Ended], text: Text, ending: Ending) -> Bool {
  (any row in earlier { row.text == text }) and every row in earlier {
    if row.text == text { row.ending == ending }
  }
}

// Uses the byte order mark and the line endings of the file that's being replaced.
pub fn write(texts: [Text], like: Str) -> Text {
  // The rows are read back as they were written.
  claim if are_single_rows(texts) { read(result) == texts }

  // The file has nothing but the rows with their endings, and perhaps a mark.
  spec body = spelled(with_endings(texts, ended_rows(like)))
  claim result.bytes == byte_order_mark.bytes + body
    or (result.bytes == body and not like.starts_with(byte_order_mark))

  // A row that begins with a mark of its own would lose it, if there were none before it.
  has_mark = like.starts_with(byte_order_mark)
    or (texts.first() is some(first) and first.starts_with(byte_order_mark))
  var contents: Text = if has_mark { byte_order_mark } else { "" }
  spec mark = contents.bytes
  ended = with_endings(texts, ended_rows(like))
  for at, row in ended {
    invariant contents.bytes == mark + spelled(ended[..at])

    contents.add(row.text)
    contents.add(row.ending.text)
  }

  proof reads_back(mark, ended)
  contents
}

fn ended_rows(contents: Str) -> List<Ended> {
  texts = contents.lines()
  parts = contents.split('\n').list()
  List.filled_by(texts.size, at => {
    ending: Ending = if at == parts.size - 1 {
      :missing
    } else if parts[at].ends_with("\r") {
      :cr_lf
    } else {
      :lf
    }

    Ended { text: texts[at], ending }
  })
}

// A row that the file has keeps its ending, and a new one ends as the file's first row does.
fn with_endings(texts: [Text], earlier: [Ended]) -> List<Ended> {
  claim result.size == texts.size
  claim every at, row in result {
    row.text == texts[at] and row.ending.can_end(row.text, is_last: at == texts.size - 1)
  }

  claim every at, row in result {
    every ending: Ending {
      if always_ends_with(earlier, row.text, ending)
          and ending.can_end(row.text, is_last: at == texts.size - 1) {
        row.ending == ending
      }
    }
  }

  usual: Ending = if earlier.first()?.ending == :cr_lf { :cr_lf } else { :lf }
  wanted = earlier_endings(texts, earlier, usual)
  List.filled_by(texts.size, at => {
    ending = [wanted[at], usual].first_where(
      each => each.can_end(texts[at], is_last: at == texts.size - 1)
    )
    Ended { text: texts[at], ending: ending else :cr_lf }
  })
}

fn earlier_endings(texts: [Text], earlier: [Ended], usual: Ending) -> List<Ending> {
  claim result.size == texts.size
  claim every at, text in texts {
    every ending: Ending {
      if always_ends_with(earlier, text, ending) { result[at] == ending }
    }
  }

  var unusual = Map<Text, Ending>()
  for at, row in earlier {
    invariant every text, ending in unusual { earlier.has(Ended { text, ending }) }
    invariant every done in earlier[..at] { done.ending == usual or unusual.has(done.text) }

    if row.ending != usual { unusual[row.text] = row.ending }
  }

  var endings = texts.map(text => unusual.get(text) else usual)
  if unusual.is_empty() { return endings }

  // Copies of one row may end in different ways.
  for (from, to) in alignment.common_rows(earlier.map(row => row.text), texts) {
    endings[to] = earlier[from].ending
  }

  endings
}

// Says whether the row would be read back as it is.
fn Ending.can_end(self, text: Str, is_last: Bool) -> Bool {
  match self {
    :lf => not text.ends_with("\r")
    :cr_lf => true
    :missing => is_last and not text.is_empty()
  }
}
