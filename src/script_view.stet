// The script's rows, one of which may be a draft, and the keys that edit them.
import extra/term_ui as ui
import ./app { App, Draft }
import ./blocks { Block }
import ./checks
import ./paint
import ./row_view
import ./script { Script }
import ./words

pub fn show(edit app: App) {
  ui.panel("Script", width: :fill, height: :fill, () => ui.with_size((_, height) => {
    if app.draft is none { browse(edit app) } else { write(edit app, height) }
  }))
}

fn browse(edit app: App) {
  if app.script().rows.is_empty() { ui.text(" The script is empty. Press o to write a line.") }
  var block = Block {}
  app.selected = ui.list("rows", app.script().rows.size, app.selected, takes_focus: false, at => {
    row_view.show(app.script(), at, app.selected, edit block)
  })

  if ui.is_pressed(:char('j')) { app.select(app.selected + 1) }
  if ui.is_pressed(:char('k')) { app.select(app.selected - 1) }
  if ui.is_pressed(:enter, help: "edit") { app.rewrite() }
  if ui.is_pressed(:char('o'), help: "new") { app.write_new(below: true) }
  if ui.is_pressed(:char('O')) { app.write_new(below: false) }
  if ui.is_pressed(:char('n'), help: "next to check") { go_to_problem(edit app, 1) }
  if ui.is_pressed(:char('p')) { go_to_problem(edit app, -1) }
  if ui.is_pressed(:char('a'), help: "approve") { app.toggle_approval() }
  if ui.is_pressed(:char('r'), help: "revisit") { app.toggle_revisit() }
  if ui.is_pressed(:char('c')) { app.ask_to_declare(:catchphrase) }
  if ui.is_pressed(:char('f')) { app.ask_to_declare(:forbidden) }
  if ui.is_pressed(:char('d')) { app.delete() }
  if ui.is_pressed(:char('u')) { app.undo() }
  if ui.is_pressed(:char('U')) { app.redo() }
}

fn go_to_problem(edit app: App, step: Int) {
  checks.run(edit app, (edit checked) => checked.go_to_problem(step))
}

fn write(edit app: App, height: Size) {
  var is_finished = false
  if edit app.draft is some(draft) {
    script = app.document.script.value
    extra = 1 - draft.replaced.size()
    var block = Block {}

    // The selection stays on the draft, whatever the list is asked to do.
    _ = ui.list("rows", script.rows.size + extra, draft.at(), takes_focus: false, place => {
      if not block.span.has(place) { block = draft.block_around(script, place) }
      if place == draft.at() {
        is_finished = draft_row(script, edit draft, block, height)
      } else {
        at = if place > draft.at() { place - extra } else { place }
        row_view.show_in(script, at, block, place, selected: draft.at())
      }
    })
  }

  if is_finished { app.finish_draft() }
  if ui.is_pressed(:escape) { app.draft = none }
}

// Returns true when the draft is finished.
fn draft_row(script: Script, edit draft: Draft, block: Block, max_rows: Size) -> Bool {
  (at, replaced) = (draft.at(), draft.replaced)
  var is_entered = false
  ui.row(() => {
    is_flagged = draft.flagged_original(script) is not none
    row_view.margin(script, at + 1, is_selected: true, row_view.sign_in(block, at), is_flagged)
    is_entered = ui.command_input(
      "draft",
      edit draft.editor,
      placeholder: "Name: what they say",
      max_rows: max_rows,
      complete: typed => complete_name(script, typed),
      highlight: (before, after) => {
        // A key may have changed the draft since `block` was worked out.
        text = before + after
        latest = blocks.with_draft(script, text, replaced, place: at)
        paint.ranges(text, latest.review, depth: at - latest.span.start, shows_sways: true)
      },
    )
  })

  is_entered or draft.editor.text().has('\n')
}

fn complete_name(script: Script, typed: Str) -> ui.Completions {
  if typed.has(':') { return ui.no_completions(typed) }
  key = words.key_of(typed)
  names = script.names_in_use().filter(name => words.key_of(name).starts_with(key))
  ui.Completions { start: 0, candidates: names.map(name => "{name}: ") }
}
