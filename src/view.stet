// What the screen shows, and what each key does.
import extra/term_ui as ui
import extra/tui { Run, Style }
import ./app { App }
import ./paint
import ./rows
import ./script { Problem, Script }
import ./sidebar

// Reverse video would drown the words' colors, so a bar in the margin shows the selection.
pub const theme = ui.Theme { selection: Style {}, inactive_selection: Style {} }

// This runs again after every key or timer, so the state only changes inside a handler.
pub fn show(edit app: App) {
  ui.intercept_keys(_ => {
    app.notice.clear()
    false
  })

  ui.label(" {app.title}", style: Style { bold: true })
  ui.with_size((columns, _) => ui.row(height: :fill, () => {
    script_panel(edit app)
    text = app.script.rows.get(app.selected)?.text else ""
    sidebar.show(app.script.value, text, app.selected, min(columns * 2 / 5, 40))
  }))

  if app.notice.is_empty() { ui.key_help() } else { ui.label(app.notice) }
  if ui.is_pressed(:char('n'), help: "next to check") { app.go_to_problem(1) }
  if ui.is_pressed(:char('p')) { app.go_to_problem(-1) }
  if ui.is_pressed(:char('q'), help: "quit") { ui.quit() }
}

fn script_panel(edit app: App) {
  ui.panel("Script", width: :fill, height: :fill, () => {
    app.selected = ui.list("rows", app.script.rows.size, app.selected, at => {
      script_row(app.script.value, at, is_selected: at == app.selected)
    })
  })
}

fn script_row(script: Script, at: Size, is_selected: Bool) {
  text = script.rows[at].text
  review = script.review(text, at)
  problem = if review is some(line) { line.problem() } else { script.problem(at) }
  ui.row(() => {
    margin(script, at, is_selected, problem)
    shows_sways = is_selected or problem is not none
    ui.styled_text(paint.runs(rows.without_tag(text), review, shows_sways), width: :fill)
  })
}

fn margin(script: Script, at: Size, is_selected: Bool, problem: Problem?) {
  digits = "{script.rows.size}".size
  number = "{if is_selected { "▌" } else { " " }}{"{at + 1}".pad_start(digits)} "
  sign = match problem {
    none => Run { text: " " }
    some(:forbidden) => Run { text: "✗", style: paint.alarm }
    some(:borrowed(other) | :sounds_like(other)) => Run { text: "≈", style: paint.name(other) }
    some(:bad_declaration | :silent_character) => Run { text: "?", style: paint.alarm }
  }

  style = if is_selected { Style { bold: true, reverse: true } } else { paint.muted }
  ui.styled_text([Run { text: number, style }, sign], wraps: false, width: :fixed(digits + 4))
}
