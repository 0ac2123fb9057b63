// The script's file, which other writers may change while it's open.
import io
import ./file_text
import ./merge { Merged }

// A file that doesn't exist yet is an empty script.
pub fn load(path: Path) -> List<Text> {
  file_text.read(io.read_text(path) catch io.Error { reason: :missing, .. } { "" })
}

// Makes our changes since `base` to whatever the file holds now, and returns what it then holds.
pub fn save(path: Path, base: [Text], ours: [Text]) -> Merged {
  claim never uses files except [io.update]
  claim if succeeds {
    io.update(path: path) returned _
      and last updated(_, from, to) returned (_, merged)
      and from == base
      and to == ours
      and merged == result
  }

  var merged = Merged { texts: [], flagged_count: 0 }
  io.update(path, wait: 3s, found => {
    claim if succeeds {
      last updated(given, _, _) returned (text, _)
        and given.bytes == (found else [])
        and text.bytes == result
    }

    contents = (found else []).utf8() else fail io.error(path, :not_utf8)
    (text, outcome) = updated(contents, base, ours)
    merged = outcome
    text.into_bytes()
  })

  merged
}

// Returns what a file that holds `contents` should hold after a save, as text and as rows.
fn updated(contents: Str, base: [Text], ours: [Text]) -> (Text, Merged) {
  claim if (every text in file_text.read(contents) { text.is_blank() }) {
    result.1.texts == ours
  } else {
    result.1 == merge.merge(base, ours, file_text.read(contents))
  }

  // Saving never wipes out the script of a writer who has changed nothing.
  claim if ours == base and (any text in ours { not text.is_blank() }) {
    any text in result.1.texts { not text.is_blank() }
  }

  claim if file_text.are_single_rows(result.1.texts) { file_text.read(result.0) == result.1.texts }
  claim result.0 == contents or result.0 == file_text.write(result.1.texts, like: contents)

  // A file that has vanished or been emptied is likelier an accident than another writer's edit.
  found = file_text.read(contents)
  is_emptied = found.all(text => text.is_blank())
  merged = merge.merge(base, ours, if is_emptied { base } else { found })
  is_unchanged = merged.texts == found
  text = if is_unchanged { Text(contents) } else { file_text.write(merged.texts, like: contents) }
  (text, merged)
}
