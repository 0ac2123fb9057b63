// The questions that are asked in a box over the screen.
import extra/term_ui as ui
import ./app { App }

pub fn show(edit app: App) {
  match app.dialog else return {
    :confirm_quit => confirm_quit(edit app)
    :find => if ask(edit app, "Find", "Lists the rows that contain this.") is some(query) {
      app.open_list(:containing(query))
    }
  }
}

fn confirm_quit(edit app: App) {
  ui.dialog("quit", "Save your changes?", () => {
    if ui.is_pressed(:char('y'), help: "save") {
      (app.dialog, app.request) = (none, :save_and_quit)
    }

    if ui.is_pressed(:char('n'), help: "discard them") { (app.dialog, app.request) = (none, :quit) }
    if ui.is_pressed(:escape, help: "go back") { app.dialog = none }
    ui.key_help()
  })
}

// Returns the answer once it has been entered, and closes the dialog.
fn ask(edit app: App, title: Str, hint: Str) -> Text? {
  var answer: Text? = none
  ui.dialog("ask", title, gap: 1, () => {
    ui.text(hint, style: ui.theme().muted)
    if ui.text_input("answer", edit app.answer) {
      if not app.answer.is_blank() { answer = app.answer }
      app.dialog = none
    }

    if ui.is_pressed(:escape) { app.dialog = none }
  })

  answer
}
