// A list of some of the script's rows: those to check, those to revisit, or those that were found.
import extra/term_ui as ui
import ./app { App }
import ./listing { Listing }
import ./row_view

pub fn show(edit app: App, listing: Listing) {
  (title, if_empty) = match listing.filter {
    :to_check => ("To check", "No line needs checking.")
    :to_revisit => ("To revisit", "Nothing to revisit. Press r on a row to add it.")
    :containing(query) => ("Rows with “{query}”", "Nothing was found.")
  }

  listed = listing.rows.value
  order = if listing.is_worst_first { "worst first" } else { "script order" }
  ui.panel("{title} ({listed.size}), {order}", width: :fill, height: :fill, () => {
    if listed.is_empty() {
      ui.text(" {if_empty}")
    } else {
      current = listed.find(app.selected) else panic("the selected row is always listed")
      var place = ui.list("listed", listed.size, current, takes_focus: false, place => {
        at = listed[place]
        row_view.show(app.script(), at, number: at + 1, is_selected: at == app.selected)
      })

      if ui.is_pressed(:char('j')) and place + 1 < listed.size { place += 1 }
      if ui.is_pressed(:char('k')) and place > 0 { place -= 1 }
      app.select(listed[place])
      if ui.is_pressed(:enter, help: "go there") { app.page = :script }
      if ui.is_pressed(:char('a'), help: "approve") { app.toggle_approval() }
      if ui.is_pressed(:char('r'), help: "revisit") { app.toggle_revisit() }
    }

    if listing.filter is :to_check and ui.is_pressed(:char('w'), help: "order") {
      app.toggle_order()
    }

    if ui.is_pressed(:escape, help: "back") { app.open_script() }
  })
}
