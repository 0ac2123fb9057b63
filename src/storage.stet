// The script's file, which other writers may change while it's open.
import io
import ./merge { Merged }

const byte_order_mark = "\u{feff}"

// A file that doesn't exist yet is an empty script.
pub fn load(path: Path) -> List<Text> {
  rows_of(io.read_text(path) catch io.Error { reason: :missing, .. } { "" })
}

// Makes our changes since `base` to whatever the file holds now, and returns what it then holds.
pub fn save(path: Path, base: [Text], ours: [Text]) -> Merged {
  var merged = Merged { texts: [], clash_count: 0 }
  io.update(path, wait: 3s, contents => {
    text = (contents else []).utf8() else fail io.error(path, :not_utf8)

    // A file that has vanished or been emptied is likelier an accident than another writer's edit.
    theirs = if text.is_empty() { copy base } else { rows_of(text) }
    merged = merge.merge(base, ours, theirs)
    is_unchanged = not text.is_empty() and merged.texts == theirs
    (if is_unchanged { Text(text) } else { file_text(merged.texts, like: text) }).into_bytes()
  })

  merged
}

fn rows_of(text: Str) -> List<Text> { text.lines().map(row => Text(row)) }

// Uses the byte order mark and the line ending of the file that's being replaced.
fn file_text(texts: [Text], like: Str) -> Text {
  (first_row, _) = like.cut('\n')
  ending = if first_row.ends_with("\r") { "\r\n" } else { "\n" }
  var text: Text = if like.starts_with(byte_order_mark) { byte_order_mark } else { "" }
  for row in texts { text.add("{row}{ending}") }
  text
}
