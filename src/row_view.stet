// One row of the script, as every list draws it.
import extra/term_ui as ui
import extra/tui { Run, Style }
import ./blocks { Block }
import ./paint
import ./rows
import ./script { Problem, Review, Script }

// `block` is left as this row's, so that a long speech isn't reviewed again for each of its rows.
pub fn show(script: Script, at: Size, selected: Size, edit block: Block) {
  if not block.span.has(at) { block = blocks.around(script, at) }
  show_in(script, at, block, place: at, selected)
}

// Draws the script's row `at`. `place`, `selected` and `block` count the rows as they're shown,
// which may be with a new one.
pub fn show_in(script: Script, at: Size, block: Block, place: Size, selected: Size) {
  text = script.rows[at].text
  review = block.review
  sign = if review is none { sign_for(script.problem(at), none) } else { sign_in(block, place) }
  ui.row(() => {
    margin(script, place + 1, is_selected: place == selected, sign, is_flagged: rows.has_tag(text))
    shows_sways = block.span.has(selected) or review?.doubt() is not none
    runs = paint.runs(rows.without_tag(text), review, depth: place - block.span.start, shows_sways)
    ui.styled_text(runs, width: :fill)
  })
}

pub fn margin(script: Script, number: Int, is_selected: Bool, sign: Run, is_flagged: Bool) {
  digits = "{script.rows.size + 1}".size
  label = Run {
    text: "{if is_selected { "▸" } else { " " }}{"{number}".pad_start(digits)} ",
    style: if is_selected { Style { bold: true, reverse: true } } else { paint.muted },
  }

  flag = Run { text: if is_flagged { "⚑" } else { " " }, style: Style { bold: true } }
  ui.styled_text([label, flag, sign], wraps: false, width: :fixed(digits + 5))
}

// A speech's sign is on its first row.
pub fn sign_in(block: Block, place: Size) -> Run {
  if place == block.span.start {
    sign_for(block.review?.problem(), block.review)
  } else {
    sign_for(none, none)
  }
}

fn sign_for(problem: Problem?, review: Review?) -> Run {
  match problem {
    none if review?.is_approved == true => Run { text: "✓", style: paint.muted }
    none => Run { text: " " }
    some(:forbidden) => Run { text: "✗", style: paint.alarm }
    some(:borrowed(other) | :sounds_like(other, _)) => Run { text: "≈", style: paint.name(other) }
    some(:bad_declaration | :silent_character | :idle_approval) => Run {
      text: "?",
      style: paint.alarm,
    }
  }
}
