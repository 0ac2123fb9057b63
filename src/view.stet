// The whole screen, and the keys that work on every page.
import extra/term_ui as ui
import extra/tui { Style }
import ./app { App }
import ./cast_view
import ./checks
import ./dialogs
import ./list_view
import ./paint
import ./script_view
import ./sidebar

// Reverse video would drown the words' colors, so the margin shows the selection.
pub const theme = ui.Theme { selection: Style {}, inactive_selection: Style {} }

// This runs again after every key or timer, so the state only changes inside a handler.
pub fn show(edit app: App) {
  ui.intercept_keys(event => {
    app.notice.clear()
    if event is not :key(:char('c'), :ctrl) { return false }
    app.ask_to_quit()
    true
  })

  header(app)
  ui.with_size((columns, _) => ui.row(height: :fill, () => {
    match copy app.page {
      :script => script_view.show(edit app)
      :list(listing) => list_view.show(edit app, listing)
      :cast(selected) => return cast_view.show(edit app, selected)
    }

    show_sidebar(app, width: min(columns * 2 / 5, 40))
  }))

  footer(app)
  if app.draft is none { shortcuts(edit app) }
  dialogs.show(edit app)
}

fn header(app: App) {
  ui.row(gap: 1, () => {
    tab("1 Script", is_open: app.page is :script)
    tab("2 To check", is_open: app.page is :list(listing) and listing.filter is :to_check)
    tab("3 To revisit", is_open: app.page is :list(listing) and listing.filter is :to_revisit)
    tab("4 Cast", is_open: app.page is :cast(_))
    ui.label(app.title, align: :right, width: :fill)
    if app.document.has_changes { ui.label("(unsaved)", style: Style { bold: true }) }
  })
}

fn tab(title: Str, is_open: Bool) {
  ui.label(
    " {title} ",
    style: if is_open { Style { bold: true, reverse: true } } else { paint.muted },
  )
}

fn footer(app: App) {
  if not app.notice.is_empty() {
    ui.text(app.notice, style: Style { bold: true })
  } else if app.draft is not none {
    ui.label("enter keep  escape cancel  tab complete a name", style: paint.muted)
  } else {
    ui.key_help()
  }
}

fn shortcuts(edit app: App) {
  if ui.is_pressed(:char('1')) { app.open_script() }
  if ui.is_pressed(:char('2')) {
    checks.run(edit app, (edit checked) => checked.open_list(:to_check))
  }

  if ui.is_pressed(:char('3')) { app.open_list(:to_revisit) }
  if ui.is_pressed(:char('4')) { app.open_cast() }
  if ui.is_pressed(:char('/')) { app.open_dialog(:find) }
  if ui.is_pressed(:char('s'), help: "save") { app.request = :save }
  if ui.is_pressed(:char('b')) { app.bring_back() }
  if ui.is_pressed(:char('q'), help: "quit") { app.ask_to_quit() }
  if ui.is_pressed(:char('?'), help: "help") { app.open_dialog(:help) }
}

fn show_sidebar(app: App, width: Size) {
  if app.draft is some(draft) {
    block = draft.block_around(app.script(), draft.at())
    sidebar.show(app.script(), draft.editor.text(), block.review, width)
  } else {
    sidebar.show(app.script(), app.current_row()?.text else "", app.current_review(), width)
  }
}
