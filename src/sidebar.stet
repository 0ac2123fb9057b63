// The panel beside the current row, which says who it sounds like and why.
import extra/term_ui as ui
import extra/tui { Run, Style }
import ./corpus { Speaker }
import ./habits { Habit }
import ./paint
import ./rows
import ./script { Review, Script }
import ./verdict { Guess, Ranking }

const shown_guesses = 5
const shown_sways = 6

// `text` is the current row, and `line` is the review of the line that it's a part of.
pub fn show(script: Script, text: Str, line: Review?, width: Size) {
  ui.panel("Who said that?", width: :fixed(width), height: :fill, padding: (1, 0), () => {
    review = line else return explain_unspoken(script, text)
    if review.voice != review.line.speaker {
      ui.text("{review.first_row.name}, speaking as {script.cast.names[review.voice]}")
    }

    if review.is_approved { ui.text("✓ This line is approved.") }
    broken_rules(script, review)
    match review.verdict {
      :ranked(ranking) => rank(script, review, ranking)
      :too_few_lines(count) => explain_too_few(script, review, count)
      :no_rival => ui.text("No verdict. Nobody else has {verdict.min_lines} lines yet.")
      :no_words => ui.text("No words to go by.", style: paint.muted)
    }
  })
}

fn explain_too_few(script: Script, review: Review, count: Int) {
  subject = review.subject()
  name = if subject == review.line.speaker {
    review.first_row.name
  } else {
    script.cast.names[subject]
  }

  ui.text(
    "No verdict. {name} has {count.with_noun("other line", "other lines")} "
      + "with words, and needs {verdict.min_lines}."
  )
}

fn explain_unspoken(script: Script, text: Str) {
  ui.text(match rows.meaning(text) {
    :declaration(declared) if not script.has_lines(script.cast.speaker(declared.name)) => {
      "{declared.name} has no lines. Is the name spelled right?"
    }
    :declaration(declared) => match declared.kind {
      :catchphrase => "This is {declared.name}'s catchphrase."
      :forbidden => "{declared.name} must never say these."
    }
    :approval(name, said) => if script.has_said(name, said) {
      "This approves {name} saying these words."
    } else {
      "This approves nothing, since {name} has no line with just these words."
    }
    :bad_declaration => "Write one of these:\n\n@forbid Name: word, word\n\n@catchphrase Name: words\n\n@approve Name: what they say"
    else => "Nobody speaks here. A line looks like this:\n\nName: what they say"
  })
}

fn broken_rules(script: Script, review: Review) {
  var forbidden = Set<Text>(), borrowed = Set<(Speaker, Text)>()
  for mark in review.marks {
    if mark.rule.kind is :forbidden { _ = forbidden.add(mark.rule.phrase) }
    if mark.is_borrowed(review.voice, review.marks) {
      _ = borrowed.add((mark.rule.speaker, mark.rule.phrase))
    }
  }

  if not forbidden.is_empty() {
    ui.text("✗ Forbidden: {forbidden.keys().join(", ")}", style: paint.alarm)
  }

  for (owner, phrase) in borrowed {
    ui.text("“{phrase}” is {script.cast.names[owner]}'s catchphrase", style: paint.name(owner))
  }

  if not forbidden.is_empty() or not borrowed.is_empty() { ui.label("") }
}

fn rank(script: Script, review: Review, ranking: Ranking) {
  names = script.cast.names
  own = review.voice
  if ranking.suspect is some(other) {
    ui.text("Sounds more like {names[other]}", style: paint.name(other))
  } else if ranking.guesses.any(guess => guess.speaker == own and guess.share >= 2.0 / 3.0) {
    ui.text("Sounds like {names[own]}", style: paint.name(own))
  } else {
    ui.text("Too close to call", style: Style { bold: true })
  }

  ui.label("")
  for place, guess in ranking.guesses {
    if place < shown_guesses or guess.speaker == own {
      guess_row(names[guess.speaker], guess, is_own: guess.speaker == own)
    }
  }

  sways = review.sways(review.clues)
  if sways.is_empty() { return }
  ui.label("")
  ui.label("What sways it", style: paint.muted)
  for (habit, toward) in Set.of(sways.map(sway => (sway.clue.habit, sway.toward)))
      .keys()
      .first_items(shown_sways) {
    ui.row(gap: 1, () => {
      ui.label(describe(habit), width: :fill)
      ui.label(names[toward], style: paint.voice(toward), width: :at_most(12))
    })
  }
}

fn guess_row(name: Str, guess: Guess, is_own: Bool) {
  percent = (guess.share * 100.0).round().to_int_clamped(0, 100)
  style = paint.voice(guess.speaker)
  ui.row(gap: 1, () => {
    ui.label("{if is_own { "▸" } else { " " }}{name}", style: style, width: :percent(40))
    ui.progress_bar(percent, 100, style: style)

    // The statistics are never certain.
    shown = if percent == 0 { "<1%" } else if percent == 100 { ">99%" } else { "{percent}%" }
    ui.label(shown, align: :right, width: :fixed(4))
  })
}

fn describe(habit: Habit) -> Text {
  match habit {
    :word(key) => "“{key}”"
    :last_word(key) => "ends in “{key}”"
    :stop(stop) => "ends with {stop.title}"
    :length(length) => "{length.title} words"
    :any_line | :any_word | :any_sentence => panic("a clue is never a total")
  }
}
