import ./app { App }

test "undo goes back through every version, and redo forward" (edits: List<(u8, u8, u8)>) {
  var document = Document.new(["A: one", "B: two"])
  var versions: List<List<Text>> = [document.script.value.texts()]
  for number, (place, count, added) in edits.first_items(20) {
    before = copy versions[versions.size - 1]
    at = Int(place) % (before.size + 1)
    removed = min(Int(count) % 3, before.size - at)
    texts = List.filled_by(Int(added) % 3, i => "A: {number} {i}")
    document.change(at, removed, texts)
    after = before[..at] + texts + before[at + removed..]
    if after != before { versions.push(after) }
  }

  for at, version in reverse versions {
    expect document.script.value.texts() == version
    expect (document.undo() is none) == (at == 0)
  }

  for at, version in versions {
    expect document.script.value.texts() == version
    expect (document.redo() is none) == (at == versions.size - 1)
  }
}

test "a new change leaves nothing to redo" {
  var document = Document.new([])
  document.change(0, 0, ["A: one"])
  expect document.undo() == 0
  document.change(0, 0, ["A: two"])
  expect document.redo() is none
}

test "bringing rows back flags any with the wrong speaker, as a part of the same change" {
  saved: List<Text> = ["A: one", "  two"]
  var document = Document.new(saved)
  entries: List<Entry> = [
    Entry { text: "A: one", is_taken_out: false },
    Entry { text: "B: mine", is_taken_out: true },
    Entry { text: "  two", is_taken_out: false, has_wrong_speaker: true },
  ]
  document.restorable = Frozen.of(entries)
  var editor = App { title: "", document }
  editor.bring_back()
  expect editor.script().texts() == ["A: one", "B: mine", "  two #revisit"]
  expect editor.notice.contains("1 row has another speaker, so it's flagged to revisit")
  editor.undo()
  expect editor.script().texts() == saved
}
