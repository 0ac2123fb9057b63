// A script that's being edited, with its undo history.
import ./entries { Entry, keeps_speakers, only_the_span_differs, restores, staying }
import ./recovery
import ./script { Script }

// Puts `texts` in place of `count` rows, beginning with the one at `at`.
data Change { at: Size, count: Size, texts: List<Text>, subject: Subject }

// Where the row that a change is about stands, before it and after it.
pub data Subject { before: Size, after: Size }

// The event loop copies this record at every key, so whatever is large is shared and not copied.
pub type Document {
  pub readonly script: Frozen<Script>,
  pub readonly saved: Frozen<List<Text>>,  // the rows when the file was last read or written
  pub readonly has_changes: Bool = false,
  // The script with the rows that a save took out of it. This is none once it has changed again.
  pub readonly restorable: Frozen<List<Entry>>? = none,
  to_undo: List<Frozen<Change>> = [],
  to_redo: List<Frozen<Change>> = [],
}
  claim @has_changes == (@script.value.texts() != @saved.value)
  claim if @restorable is some(entries) { staying(entries.value) == @script.value.texts() }

pub spec fn Document.texts(self) -> [Text] { @script.value.texts() }

pub fn Document.new(texts: [Text]) -> Document {
  claim result.texts() == texts and result.saved.value == texts

  Document { script: Frozen.of(Script.new(texts)), saved: Frozen.of(copy texts) }
}

// The file now holds these rows. Returns true if they include another writer's changes, in which
// case the history is dropped, since its positions no longer fit.
pub fn Document.note_save(edit self, texts: [Text]) -> Bool {
  claim @texts() == texts and @saved.value == texts
  claim result == ((old self).texts() != texts)
  claim if result {
    @restorable is some(entries)
      and restores(entries.value, (old self).texts(), texts)
      and keeps_speakers(entries.value, (old self).texts())
  } else {
    @restorable == old @restorable
  }

  if not @script.value.has_texts(texts) {
    restorable = Frozen.of(recovery.find(@script.value.texts(), texts))
    self = Document { ..Document.new(texts), restorable }
    return true
  }

  (@saved, @has_changes) = (Frozen.of(copy texts), false)
  false
}

// A change is about the row at `at`, unless it has another `subject`.
pub fn Document.change(edit self, at: Size, count: Size, texts: [Text], subject: Subject? = none) {
  claim @texts() == (old self).texts()[..at] + texts + (old self).texts()[at + count..]
  claim @saved == old @saved

  if @script.rows[at..at + count].map(row => row.text) == texts { return }
  change = Change { at, count, texts, subject: subject else Subject { before: at, after: at } }
  @to_undo.push(@apply(change))
  @to_redo.clear()
}

// These return the row that the change was about, or none if there was nothing to do.
pub fn Document.undo(edit self) -> Size? {
  claim @saved == old @saved

  change = try @to_undo.pop()
  @to_redo.push(@apply(change.value))
  change.subject.after
}

pub fn Document.redo(edit self) -> Size? {
  claim @saved == old @saved

  change = try @to_redo.pop()
  @to_undo.push(@apply(change.value))
  change.subject.after
}

pub fn Document.taken_out_count(self) -> Int {
  entries = @restorable else return 0
  entries.value.count(entry => entry.is_taken_out)
}

// Returns how many rows `bring_back` would flag.
pub fn Document.wrong_speaker_count(self) -> Int {
  entries = @restorable else return 0
  entries.value.count(entry => entry.has_wrong_speaker)
}

// Puts back the rows that a save took out, as one change. Returns where the first of them is, or
// none if there weren't any.
pub fn Document.bring_back(edit self) -> Size? {
  claim @saved == old @saved
  claim @texts()
    == if old @restorable is some(entries) {
      entries.value.map(entry => entry.restored())
    } else {
      (old self).texts()
    }

  restorable = try copy @restorable
  entries = restorable.value
  first = try entries.find_where(entry => entry.is_changed())
  last = try entries.find_last_where(entry => entry.is_changed())
  span = entries[first..=last]
  proof only_the_span_differs(entries, first, last + 1)
  @change(first, span.count(entry => not entry.is_taken_out), span.map(entry => entry.restored()))
  first
}

// Returns the change that would reverse this one.
fn Document.apply(edit self, change: Change) -> Frozen<Change> {
  @restorable = none
  removed = @script.rows[change.at..change.at + change.count].map(row => row.text)
  @script.edit_value(script => script.splice(change.at, change.count, change.texts))
  @has_changes = not @script.value.has_texts(@saved.value)
  subject = Subject { before: change.subject.after, after: change.subject.before }
  Frozen.of(Change { at: change.at, count: change.texts.size, texts: removed, subject })
}
