// The whole screen, and the keys that work everywhere.
import extra/term_ui as ui
import extra/tui { Style }
import ./app { App }
import ./script_view
import ./sidebar

// Reverse video would drown the words' colors, so the margin shows the selection.
pub const theme = ui.Theme { selection: Style {}, inactive_selection: Style {} }

// This runs again after every key or timer, so the state only changes inside a handler.
pub fn show(edit app: App) {
  ui.intercept_keys(event => {
    app.notice.clear()
    if event is not :key(:char('c'), :ctrl) { return false }
    app.ask_to_quit()
    true
  })

  ui.label(" {app.title}{if app.document.has_changes { " (unsaved)" } else { "" }}", style: Style {
    bold: true,
  })

  ui.with_size((columns, _) => ui.row(height: :fill, () => {
    script_view.show(edit app)
    show_sidebar(app, width: min(columns * 2 / 5, 40))
  }))

  if app.notice.is_empty() { ui.key_help() } else { ui.label(app.notice) }
  if app.draft is none {
    if ui.is_pressed(:char('s'), help: "save") { app.request = :save }
    if ui.is_pressed(:char('q'), help: "quit") { app.ask_to_quit() }
  }

  if app.dialog is some(:confirm_quit) { confirm_quit(edit app) }
}

fn confirm_quit(edit app: App) {
  ui.dialog("quit", "Save your changes?", () => {
    if ui.is_pressed(:char('y'), help: "save") {
      (app.dialog, app.request) = (none, :save_and_quit)
    }

    if ui.is_pressed(:char('n'), help: "discard them") { (app.dialog, app.request) = (none, :quit) }
    if ui.is_pressed(:escape, help: "go back") { app.dialog = none }
    ui.key_help()
  })
}

fn show_sidebar(app: App, width: Size) {
  if app.draft is some(draft) {
    sidebar.show(app.script(), draft.editor.text(), draft.replacing(), width)
  } else if app.script().rows.get(app.selected) is some(row) {
    sidebar.show(app.script(), row.text, app.selected, width)
  } else {
    sidebar.show(app.script(), "", none, width)
  }
}
