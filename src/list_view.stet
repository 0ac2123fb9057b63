// A list of some of the script's rows: those to check, those to revisit, or those that were found.
import unicode
import extra/term_ui as ui
import ./app { App }
import ./blocks { Block }
import ./listing { Listing }
import ./row_view
import ./rows
import ./script { Script }

// The columns of a panel's top border that its title can't use.
const border_columns = 6

pub fn show(edit app: App, listing: Listing) {
  (name, if_empty) = match listing.filter {
    :to_check => ("To check", "No line needs checking.")
    :to_revisit => ("To revisit", "Nothing to revisit. Press r on a row to add it.")
    :containing(query) => ("Rows with “{query}”", "Nothing was found.")
  }

  parts = title_parts(app.script(), name, listing)
  ui.with_size((columns, _) => {
    // Whatever part of the title the border has no room for goes below it.
    var fitting = parts.size
    while fitting > 1
        and unicode.display_width(parts[..fitting].join(", ")) > columns - border_columns {
      fitting -= 1
    }

    ui.panel(parts[..fitting].join(", "), width: :fill, height: :fill, () => {
      if fitting < parts.size { ui.text(" {parts[fitting..].join(", ")}") }
      if listing.rows.value.is_empty() { ui.text(" {if_empty}") } else { browse(edit app, listing) }
      if listing.filter is :to_check and ui.is_pressed(:char('w')) { app.toggle_order() }

      if ui.is_pressed(:char('=')) { app.toggle_speaker() }
      if ui.is_pressed(:char('#')) { app.toggle_chapter() }
      if ui.is_pressed(:escape, help: "back") { app.open_script() }
    })
  })
}

fn title_parts(script: Script, name: Str, listing: Listing) -> List<Text> {
  is_whole = listing.speaker is none and listing.chapter is none
  total = listing.all.value.size
  count = if is_whole { "{total}" } else { "{listing.rows.value.size} of {total}" }
  order = if listing.is_worst_first { "worst first" } else { "script order" }
  var parts: List<Text> = ["{name} ({count})", order]
  if listing.speaker is some(speaker) { parts.push(script.cast.names[speaker]) }
  if listing.chapter is some(chapter) {
    parts.push(rows.heading(script.rows[chapter.start].text) else "the opening rows")
  }

  parts
}

fn browse(edit app: App, listing: Listing) {
  listed = listing.rows.value
  current = listed.find(app.selected) else panic("the selected row is always listed")
  var block = Block {}
  var place = ui.list("listed", listed.size, current, takes_focus: false, place => {
    row_view.show(app.script(), listed[place], app.selected, edit block)
  })

  if ui.is_pressed(:char('j')) and place + 1 < listed.size { place += 1 }
  if ui.is_pressed(:char('k')) and place > 0 { place -= 1 }
  app.select(listed[place])
  if ui.is_pressed(:enter, help: "go there") { app.page = :script }
  if ui.is_pressed(:char('a'), help: "approve") { app.toggle_approval() }
  if ui.is_pressed(:char('r'), help: "revisit") { app.toggle_revisit() }
}
