// A script that's being edited, with its undo history.
import ./script { Script }

// Puts `texts` in place of `count` rows, beginning with the one at `at`.
data Change { at: Size, count: Size, texts: List<Text> }

// The event loop copies this record at every key, so whatever is large is shared and not copied.
pub type Document {
  pub readonly script: Frozen<Script>,
  to_undo: List<Frozen<Change>> = [],
  to_redo: List<Frozen<Change>> = [],
}

pub fn Document.new(texts: [Text]) -> Document { Document { script: Frozen.of(Script.new(texts)) } }

pub fn Document.change(edit self, at: Size, count: Size, texts: [Text]) {
  if @script.rows[at..at + count].map(row => row.text) == texts { return }
  @to_undo.push(@apply(Change { at, count, texts }))
  @to_redo.clear()
}

// These return where the script changed, or none if there was nothing to do.
pub fn Document.undo(edit self) -> Size? {
  change = try @to_undo.pop()
  @to_redo.push(@apply(change.value))
  change.at
}

pub fn Document.redo(edit self) -> Size? {
  change = try @to_redo.pop()
  @to_undo.push(@apply(change.value))
  change.at
}

// Returns the change that would reverse this one.
fn Document.apply(edit self, change: Change) -> Frozen<Change> {
  removed = @script.rows[change.at..change.at + change.count].map(row => row.text)
  @script.edit_value(script => script.splice(change.at, change.count, change.texts))
  Frozen.of(Change { at: change.at, count: change.texts.size, texts: removed })
}
