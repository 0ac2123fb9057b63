// One row of the script, as every list draws it.
import extra/term_ui as ui
import extra/tui { Run, Style }
import ./paint
import ./rows
import ./script { Problem, Script }

pub fn show(script: Script, at: Size, number: Int, is_selected: Bool) {
  text = script.rows[at].text
  review = script.review(text, at)
  problem = if review is some(line) { line.problem() } else { script.problem(at) }
  ui.row(() => {
    margin(script, number, is_selected, problem, is_flagged: rows.has_tag(text))
    shows_sways = is_selected or problem is not none
    ui.styled_text(paint.runs(rows.without_tag(text), review, shows_sways), width: :fill)
  })
}

pub fn margin(script: Script, number: Int, is_selected: Bool, problem: Problem?, is_flagged: Bool) {
  digits = "{script.rows.size + 1}".size
  label = Run {
    text: "{if is_selected { "▸" } else { " " }}{"{number}".pad_start(digits)} ",
    style: if is_selected { Style { bold: true, reverse: true } } else { paint.muted },
  }

  flag = Run { text: if is_flagged { "⚑" } else { " " }, style: Style { bold: true } }
  sign = match problem {
    none => Run { text: " " }
    some(:forbidden) => Run { text: "✗", style: paint.alarm }
    some(:borrowed(other) | :sounds_like(other)) => Run { text: "≈", style: paint.name(other) }
    some(:bad_declaration | :silent_character) => Run { text: "?", style: paint.alarm }
  }

  ui.styled_text([label, flag, sign], wraps: false, width: :fixed(digits + 5))
}
