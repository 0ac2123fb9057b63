// The cast, and the portrait of one of them.
import extra/term_ui as ui
import extra/tui { Style }
import ./app { App }
import ./corpus { Speaker }
import ./paint
import ./rows { RuleKind }
import ./script { Script }
import ./verdict

const shown_words = 12

// `selected` is a position in the list on the screen.
pub fn show(edit app: App, selected: Size) {
  speakers = app.script().speaking_cast()
  var place = selected
  ui.panel("Cast", width: :percent(30), height: :fill, () => {
    place = ui.list("cast", speakers.size, selected, takes_focus: false, at => {
      (speaker, line_count) = speakers[at]
      ui.row(gap: 1, padding: (1, 0), style: Style { reverse: at == selected }, () => {
        ui.label(app.script().cast.names[speaker], style: paint.name(speaker), width: :fill)
        ui.label("{line_count}")
      })
    })
  })

  if speakers.get(selected) is some((speaker, line_count)) {
    ui.panel(
      app.script().cast.names[speaker],
      width: :fill,
      height: :fill,
      gap: 1,
      padding: (1, 0),
      () => { describe(app.script(), speaker, line_count) },
    )
  } else {
    ui.text(" Nobody has spoken yet.")
  }

  if ui.is_pressed(:char('j')) and place + 1 < speakers.size { place += 1 }
  if ui.is_pressed(:char('k')) and place > 0 { place -= 1 }
  app.page = :cast(place)
  if ui.is_pressed(:escape, help: "back") { app.open_script() }
}

fn describe(script: Script, speaker: Speaker, line_count: Int) {
  voice = paint.voice(speaker)
  ui.column(() => {
    fact("Catchphrases", declared(script, speaker, :catchphrase), voice)
    fact("Never says", declared(script, speaker, :forbidden), Style { color: :red })
  })

  portrait = script.portrait(speaker)
    else return ui.text("Too few lines to learn from: {line_count} of {verdict.min_lines}.")

  ui.column(() => {
    fact("Favorite words", portrait.words.first_items(shown_words), voice)
    fact("Last words", portrait.last_words.first_items(shown_words), voice)
  })

  total = portrait.sentence_count
  ui.row(gap: 3, () => {
    chart("Sentence endings", portrait.stops.map(((stop, n)) => (stop.title, n)), total, voice)
    chart("Words in a sentence", portrait.lengths.map(((size, n)) => (size.title, n)), total, voice)
  })
}

fn declared(script: Script, speaker: Speaker, kind: RuleKind) -> List<Text> {
  script.rules
    .filter(rule => rule.speaker == speaker and rule.kind == kind)
    .map(rule => rule.phrase)
}

fn fact(title: Str, items: [Text], style: Style) {
  ui.row(() => {
    ui.label(title, style: paint.muted, width: :fixed(16))
    ui.text(if items.is_empty() { "-" } else { items.join(" · ") }, style: style, width: :fill)
  })
}

fn chart(title: Str, bars: [(Str, Int)], total: Int, style: Style) {
  ui.column(width: :fill, () => {
    ui.label(title, style: paint.muted)
    for (name, count) in bars {
      ui.row(gap: 1, () => {
        ui.label(name, align: :right, width: :fixed(7))
        ui.progress_bar(count, total, style: style)
        ui.label("{count}", align: :right, width: :fixed(max("{total}".size, 2)))
      })
    }
  })
}
