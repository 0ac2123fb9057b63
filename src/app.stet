// The state of the interface, and what the user can do to it. There are no ports here.
part proofs/app

import extra/tui { Editor }
import ./approvals { Approval }
import ./blocks { Block }
import ./corpus { Speaker }
import ./document { Document, Subject }
import ./listing { Filter, Listing, place_without }
import ./merge { Merged }
import ./reading { Row }
import ./rows { RuleKind }
import ./script { Review, Script }
import ./spans { Span }
import ./words

// A row that's being typed. It joins the script, and the evidence, only when it's finished. It
// then takes the place of the `replaced` rows, of which there's one, or none for a new row.
pub data Draft { replaced: Span, editor: Editor }

pub fn Draft.at(self) -> Size { @replaced.start }

// Returns the text of the row that it replaces, if that has a flag, which the editor doesn't show.
pub fn Draft.flagged_original(self, script: Script) -> Text? {
  row = try @replaced.of(script.rows).first()
  if rows.has_tag(row.text) { row.text } else { none }
}

// `place` counts the rows as they would be if the draft were kept.
pub fn Draft.block_around(self, script: Script, place: Size) -> Block {
  blocks.with_draft(script, @editor.text(), @replaced, place)
}

// What the user has asked for that only main can do.
pub type Request = save | save_and_quit | quit

// After a signal or a lost terminal, how long the keys that are waiting may still be handled.
pub type Stopping = by(MonotonicTime) | now

pub type Dialog = confirm_quit | find | declare(kind: RuleKind, name: Text) | help

pub type Page = script | list(Listing) | cast(selected: Size)

pub data App {
  title: Text,
  document: Document,
  page: Page = :script,
  selected: Size = 0,
  draft: Draft? = none,
  dialog: Dialog? = none,
  answer: Text = "",  // what has been typed in the dialog
  request: Request? = none,
  stopping: Stopping? = none,
  notice: Text = "",
  flagged_count: Int = 0,  // how many rows the last save flagged
}

pub fn App.new(title: Str, texts: [Text]) -> App {
  document = Document.new(texts)
  selected = document.script.rows.find_where(row => row.line is not none) else 0
  App { title, document, selected }
}

pub fn App.script(self) -> read Script { @document.script.value }

// This is none if the script is empty, or if the list that's open is.
pub fn App.current_row(self) -> read Row? {
  if @page is :list(listing) and listing.rows.value.is_empty() { return none }
  @script().rows.get(@selected)
}

pub fn App.current_review(self) -> Review? {
  if @current_row() is none { return none }
  blocks.around(@script(), @selected).review
}

fn App.current_speaker(self) -> Speaker? {
  if @current_row() is none { return none }
  @script().speaker_at(@selected)
}

// Selects this row, or the nearest that there is.
pub fn App.select(edit self, at: Int) { @selected = max(min(at, @script().rows.size - 1), 0) }

// Selects the nearest row with a problem, going round the end of the script if it has to.
pub fn App.go_to_problem(edit self, step: Int) {
  require step == 1 or step == -1
  claim every at in 0..@script().rows.size {
    if @script().problem(at) is not none {
      @selected < @script().rows.size and @script().problem(@selected) is not none
    }
  }

  count = @script().rows.size
  for distance in 1..=count {
    invariant every at in 0..count {
      if (step * (at - @selected) - 1).floor_mod(count) + 1 < distance {
        @script().problem(at) is none
      }
    }

    at = (@selected + step * distance).floor_mod(count)
    proof one_row_is_that_far(@selected, step, distance, count)
    if @script().problem(at) is not none { return @select(at) }
  }

  @notice = "No line needs checking."
}

// Goes back to the row that was selected before a list was opened.
pub fn App.open_script(edit self) {
  if @page is :list(listing) { @select(listing.opened_at) }
  @page = :script
}

pub fn App.open_list(edit self, filter: Filter) {
  claim @page is :list(listing) and every at in 0..@script().rows.size {
    match filter {
      :to_check => listing.rows.value.has(at) == (@script().problem(at) is not none)
      :to_revisit => listing.rows.value.has(at) == rows.has_tag(@script().rows[at].text)
      :containing(_) => true
    }
  }

  @open_script()
  script = @script()
  all: List<Size> = List.filled_by(script.rows.size, at => at)
  listed = match filter {
    :to_check => script.rows_to_check()
    :to_revisit => all.filter(at => rows.has_tag(script.rows[at].text))
    :containing(query) =>
      all.filter(at => words.key_of(script.rows[at].text).contains(words.key_of(query)))
  }

  listing = Listing.new(filter, listed, opened_at: @selected)
  if listing.rows.value.first() is some(first) { @selected = first }
  @page = :list(listing)
}

pub fn App.toggle_order(edit self) {
  if edit @page is :list(listing) { listing.toggle_order(@document.script.value) }
}

pub fn App.toggle_speaker(edit self) {
  speaker = @current_speaker() else {
    @notice = "Nobody speaks in this row."
    return
  }

  if edit @page is :list(listing) { listing.toggle_speaker(@document.script.value, speaker) }
}

pub fn App.toggle_chapter(edit self) {
  if @current_row() is none { return }
  if edit @page is :list(listing) { listing.toggle_chapter(@document.script.value, @selected) }
}

// Begins at whoever speaks in the selected row.
pub fn App.open_cast(edit self) {
  current = @current_speaker()
  @open_script()
  @page = :cast(@script().speaking_cast().find_where(((speaker, _)) => speaker == current) else 0)
}

pub fn App.open_dialog(edit self, dialog: Dialog) { (@dialog, @answer) = (dialog, "") }

pub fn App.rewrite(edit self) {
  row = @current_row() else return @write_new(below: true)
  editor = Editor.with_text(rows.without_tag(row.text), [])
  @draft = Draft { replaced: Span.one_row(@selected), editor }
}

pub fn App.write_new(edit self, below: Bool) {
  at = if below and not @script().rows.is_empty() { @selected + 1 } else { @selected }
  @draft = Draft { replaced: Span.above(at), editor: Editor.new([]) }
}

// Says whether the rows above `at`, and those below the `count` rows there, are as they were.
spec fn changes_only(before: Document, after: Document, at: Size, count: Int) -> Bool {
  (was, now) = (before.texts(), after.texts())
  below = was.size - at - count
  now == was
    or (0 <= below <= now.size - at
      and now[..at] == was[..at]
      and now[now.size - below..] == was[at + count..])
}

// A draft that has line breaks, as after a paste, becomes several rows.
pub fn App.finish_draft(edit self) {
  claim if old @draft is some(draft) {
    changes_only(old @document, @document, draft.at(), count: draft.replaced.size())
  } else {
    @document.texts() == (old @document).texts()
  }

  draft = @draft.take() else return
  var texts = draft.editor.text().trim_suffix("\n").split('\n').map(text => Text(text))
  if draft.flagged_original(@script()) is some(before) {
    texts[0] = if texts[0] == rows.without_tag(before) { before } else { rows.with_tag(texts[0]) }
  }

  @document.change(draft.at(), draft.replaced.size(), texts)
  @select(draft.at() + texts.size - 1)
}

pub fn App.toggle_revisit(edit self) {
  claim changes_only(old @document, @document, old @selected, count: 1)

  row = @current_row() else return
  text = if rows.has_tag(row.text) {
    Text(rows.without_tag(row.text))
  } else {
    rows.with_tag(row.text)
  }

  @document.change(@selected, 1, [text])
}

pub fn App.toggle_approval(edit self) {
  review = @current_review() else {
    @notice = "Nothing to approve: nobody speaks in this row."
    return
  }

  if review.is_approved {
    return @withdraw(approvals.of_line(review.first_row.name, review.line.said))
  }

  match review.problem() {
    none => @notice = "Nothing to approve: this line isn't marked ≈."
    some(:forbidden) => @notice = "Not approved: this line has a forbidden word."
    else => @approve(@script().cast.names[review.line.speaker], review.line.said)
  }
}

fn App.approve(edit self, name: Str, said: Str) {
  claim changes_only(old @document, @document, at: (old @document).texts().size, count: 0)

  text = approvals.row_for(name, said) else {
    @notice = "Not approved: the name has a bracket that isn't closed."
    return
  }

  at = @script().rows.size
  @document.change(at, 0, [text], Subject { before: @selected, after: @selected })
  @notice = "Approved, in row {at + 1}. Press a again to take that back."
}

// Takes out every row that has this approval, as one change.
fn App.withdraw(edit self, approval: Approval) {
  claim @document.texts()
    == (old self).script().rows.filter(row => row.approval?.value != approval).map(row => row.text)

  all = @script().rows
  places: List<Size> = List.filled_by(all.size, at => at)
  gone = places.filter(at => all[at].approval?.value == approval)
  span = all[gone[0]..=gone[gone.size - 1]]
  proof only_the_span_approves(all, approval, gone[0], gone[gone.size - 1] + 1)
  kept = span.filter(row => row.approval?.value != approval).map(row => row.text)
  subject = Subject { before: @selected, after: place_without(gone, @selected) }
  @document.change(gone[0], span.size, kept, subject)
  @select(subject.after)
  if edit @page is :list(listing) { listing.take_out(gone) }
  @notice = "No longer approved. Took out {gone.size.with_noun("row")}."
}

// Asks for a rule about whoever speaks in the selected row.
pub fn App.ask_to_declare(edit self, kind: RuleKind) {
  if @current_speaker() is some(speaker) {
    @open_dialog(:declare(kind, @script().cast.names[speaker]))
  } else {
    @notice = "First select one of the character's lines."
  }
}

// The declaration goes below those that the script begins with.
pub fn App.declare(edit self, kind: RuleKind, name: Str, phrases: Str) {
  claim any at: Size { changes_only(old @document, @document, at, count: 0) }

  text = "{kind.keyword} {name}: {phrases.trim()}"
  if rows.meaning(text) is not :declaration(_) {
    @notice = "Not added: each phrase needs a word in it."
    return
  }

  all = @script().rows
  at = all.find_where(row => not row.text.starts_with("@")) else all.size
  @document.change(at, 0, [text])
  if at <= @selected { @select(@selected + 1) }
  @notice = "Added as row {at + 1}: {text}"
}

pub fn App.delete(edit self) {
  claim changes_only(old @document, @document, old @selected, count: 1)

  if @script().rows.is_empty() { return }
  @notice = "Deleted row {@selected + 1}. Press u to undo."
  @document.change(@selected, 1, [])
  @select(@selected)
}

pub fn App.undo(edit self) {
  if @document.undo() is some(at) { @select(at) } else { @notice = "There's nothing to undo." }
}

pub fn App.redo(edit self) {
  if @document.redo() is some(at) { @select(at) } else { @notice = "There's nothing to redo." }
}

pub fn App.bring_back(edit self) {
  (count, wrong_speaker_count) = (@document.taken_out_count(), @document.wrong_speaker_count())
  if @document.bring_back() is some(at) {
    @page = :script
    @select(at)
    @notice = "Brought back {count.with_noun("row")}. Press u to undo."
    if wrong_speaker_count > 0 {
      flagged = wrong_speaker_count.with_noun(
        "row has another speaker, so it's",
        "rows have another speaker, so they're",
      )
      @notice.add("\n{flagged} flagged to revisit.")
    }
  } else {
    @notice = "There's nothing to bring back."
  }
}

// Keeps what was typed, for when the user didn't get to press Enter or Esc.
pub fn App.interrupt_draft(edit self) {
  if @draft is some(draft) and draft.editor.text().is_blank() { @draft = none }
  @finish_draft()
}

pub fn App.ask_to_quit(edit self) {
  claim if @document.texts() != @document.saved.value {
    @dialog == :confirm_quit and @request == old @request
  }

  @interrupt_draft()
  if @document.has_changes { @dialog = :confirm_quit } else { @request = :quit }
}

pub fn App.note_save(edit self, merged: Merged) {
  claim @document.texts() == merged.texts and @document.saved.value == merged.texts
  claim @flagged_count == merged.flagged_count

  @flagged_count = merged.flagged_count
  current = copy @current_row()?.text
  if not @document.note_save(merged.texts) {
    @notice = "Saved."
    return
  }

  // The selected row has probably moved, and so have the rows of a list.
  @page = :script
  places = List.filled_by(merged.texts.size, at => at).filter(at => merged.texts[at] == current)
  @select(places.min_by(at => (at - @selected).abs()) else @selected)
  @notice = @flagged_notice() else "Saved, along with another writer's changes."
  count = @document.taken_out_count()
  if count > 0 {
    (taken, them) =
      (count.with_noun("row was", "rows were"), if count == 1 { "it" } else { "them" })
    @notice.add("\n{taken} taken out of your script. Press b to bring {them} back.")
  }
}

// This is none unless the last save flagged some rows.
pub fn App.flagged_notice(self) -> Text? {
  if @flagged_count == 0 { return none }
  flagged = @flagged_count.with_noun("is", "are")
  "Saved. Another writer changed the same rows, so {flagged} flagged to revisit."
}
