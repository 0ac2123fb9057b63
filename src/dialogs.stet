// The questions that are asked in a box over the screen.
import extra/term_ui as ui
import extra/tui { Style }
import ./app { App }
import ./rows { RuleKind }

const key_guide: [(Str, Str)] = [
  ("↑ ↓ j k", "move, as do Page Up, Page Down, Home and End"),
  ("Enter", "edit the row, then Enter keeps it and Esc doesn't"),
  ("o O d", "write a row below, write one above, delete one"),
  ("u U b", "undo, redo, bring back the rows that a save took out"),
  ("n p", "go to the next or previous line to check"),
  ("a", "approve a line that's marked ≈, or take that back"),
  ("r", "put the row on the list to revisit, or take it off"),
  ("c f", "give this speaker a catchphrase, or forbidden words"),
  ("1 2 3 4", "show the script, a list, or the cast's habits"),
  ("w = #", "on a list: worst first, just this speaker, just this chapter"),
  ("/ s q", "find, save, quit"),
  ("✗", "has a forbidden word"),
  ("≈", "sounds like someone else, or has their catchphrase"),
  ("✓", "is approved by an @approve row, until its speaker or words change"),
  ("?", "is a declaration that has no effect"),
  ("⚑", "is on the list to revisit"),
  ("(as Pip)", "after a name is a disguise: judged as Pip, and learned for nobody"),
  (
    "indent",
    "a row with no colon, and it runs on from the speech above. The rows are judged as one line, whose sign is on the first",
  ),
]

pub fn show(edit app: App) {
  match copy app.dialog else return {
    :declare(kind, name) => declare(edit app, kind, name)
    :help => help(edit app)
    :confirm_quit => confirm_quit(edit app)
    :find => if ask(edit app, "Find", "Lists the rows that contain this.") is some(query) {
      app.open_list(:containing(query))
    }
  }
}

fn confirm_quit(edit app: App) {
  ui.dialog("quit", "Save your changes?", () => {
    if ui.is_pressed(:char('y'), help: "save") {
      (app.dialog, app.request) = (none, :save_and_quit)
    }

    if ui.is_pressed(:char('n'), help: "discard them") { (app.dialog, app.request) = (none, :quit) }
    if ui.is_pressed(:escape, help: "go back") { app.dialog = none }
    ui.key_help()
  })
}

fn declare(edit app: App, kind: RuleKind, name: Str) {
  // An input of one row would join the lines of a pasted list into one phrase.
  (title, hint, max_rows) = match kind {
    :catchphrase => ("A catchphrase for {name}", "Type one word or phrase.", 1)
    :forbidden => ("Words that {name} must never say", "Separate words or phrases with commas.", 5)
  }

  if ask(edit app, title, hint, max_rows) is some(answer) {
    app.declare(kind, name, answer.lines().filter(line => not line.is_blank()).join(", "))
  }
}

fn help(edit app: App) {
  ui.dialog("help", "Help", width: :fixed(78), () => {
    for (keys, meaning) in key_guide {
      ui.row(() => {
        ui.label(keys, style: Style { bold: true }, width: :fixed(9))
        ui.text(meaning, width: :fill)
      })
    }

    ui.text(
      "A word takes the color of whoever it points to, and is underlined if that's someone other than its speaker."
    )
    is_closed = ui.is_pressed(:escape, help: "close")
      or ui.is_pressed(:char('?'))
      or ui.is_pressed(:char('q'))
    if is_closed { app.dialog = none }
    ui.key_help()
  })
}

// Returns the answer once it has been entered, and closes the dialog.
fn ask(edit app: App, title: Str, hint: Str, max_rows: Size = 1) -> Text? {
  var answer: Text? = none
  ui.dialog("ask", title, gap: 1, () => {
    ui.text(hint, style: ui.theme().muted)
    if ui.text_input("answer", edit app.answer, max_rows: max_rows) {
      if not app.answer.is_blank() { answer = app.answer }
      app.dialog = none
    }

    if ui.is_pressed(:escape) { app.dialog = none }
  })

  answer
}
