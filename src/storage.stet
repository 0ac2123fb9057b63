// The script's file, which other writers may change while it's open.
import io
import ./file_text
import ./merge { Merged }

// A file that doesn't exist yet is an empty script.
pub fn load(path: Path) -> List<Text> {
  file_text.read(io.read_text(path) catch io.Error { reason: :missing, .. } { "" })
}

// Makes our changes since `base` to whatever the file holds now, and returns what it then holds.
pub fn save(path: Path, base: [Text], ours: [Text]) -> Merged {
  var merged = Merged { texts: [], clash_count: 0 }
  io.update(path, wait: 3s, contents => {
    text = (contents else []).utf8() else fail io.error(path, :not_utf8)

    // A file that has vanished or been emptied is likelier an accident than another writer's edit.
    theirs = if text.is_empty() { copy base } else { file_text.read(text) }
    merged = merge.merge(base, ours, theirs)
    is_unchanged = not text.is_empty() and merged.texts == theirs
    (if is_unchanged { Text(text) } else { file_text.write(merged.texts, like: text) }).into_bytes()
  })

  merged
}
