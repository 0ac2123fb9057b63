// One row of the script, as every list draws it.
import extra/term_ui as ui
import extra/tui { Run, Style }
import ./paint
import ./rows
import ./script { Problem, Review, Script }

pub fn show(script: Script, at: Size, number: Int, is_selected: Bool) {
  text = script.rows[at].text
  review = script.review_at(at)
  problem = if review is some(line) { line.problem() } else { script.problem(at) }
  ui.row(() => {
    margin(script, number, is_selected, sign_for(problem, review), is_flagged: rows.has_tag(text))
    shows_sways = is_selected or review?.doubt() is not none
    ui.styled_text(paint.runs(rows.without_tag(text), review, depth: 0, shows_sways), width: :fill)
  })
}

pub fn margin(script: Script, number: Int, is_selected: Bool, sign: Run, is_flagged: Bool) {
  digits = "{script.rows.size + 1}".size
  label = Run {
    text: "{if is_selected { "▸" } else { " " }}{"{number}".pad_start(digits)} ",
    style: if is_selected { Style { bold: true, reverse: true } } else { paint.muted },
  }

  flag = Run { text: if is_flagged { "⚑" } else { " " }, style: Style { bold: true } }
  ui.styled_text([label, flag, sign], wraps: false, width: :fixed(digits + 5))
}

pub fn sign_for(problem: Problem?, review: Review?) -> Run {
  match problem {
    none if review?.is_approved == true => Run { text: "✓", style: paint.muted }
    none => Run { text: " " }
    some(:forbidden) => Run { text: "✗", style: paint.alarm }
    some(:borrowed(other) | :sounds_like(other, _)) => Run { text: "≈", style: paint.name(other) }
    some(:bad_declaration | :silent_character | :idle_approval) => Run {
      text: "?",
      style: paint.alarm,
    }
  }
}
