// Runs the view with no terminal, for the tests of what the keys do and the screen shows. Rows are
// numbered from 1 here, as they are on the screen.
import extra/term_ui as ui
import extra/tui { Frame, Style }
import ./app { App }
import ./file_text
import ./merge
import ./paint
import ./samples { saltmarsh }
import ./view

pub const down = "\x1b[B"
pub const end = "\x1b[F"
pub const escape = "\x1b"

pub data Screen { app: App, session: ui.Session }

pub fn Screen.new(script: Str, size: (Int, Int) = (100, 24)) -> Screen {
  Screen.of_rows(file_text.read(script), size)
}

pub fn Screen.of_rows(texts: [Text], size: (Int, Int) = (100, 24)) -> Screen {
  Screen { app: App.new("script.txt", texts), session: ui.Session.new(size, view.theme) }
}

pub fn sample() -> Screen { Screen(saltmarsh) }

pub fn sample_with(added: [Str]) -> Screen { Screen(saltmarsh + added.join("\n")) }

pub fn with_row_61_broken() -> Screen {
  Screen(saltmarsh.replace("gently here, for", "gently here,\n  for"))
}

// Acting on the editor

pub fn Screen.press(edit self, keys: Str) -> Frame {
  @session.send_keys(keys, uses_alt: false)
  @session.render((edit provider) => with ui.View = edit provider { view.show(edit @app) })
}

pub fn Screen.go_to(edit self, number: Int) -> Frame {
  @app.select(number - 1)
  @press("")
}

pub fn Screen.set_row(edit self, number: Int, text: Str) {
  @app.document.change(number - 1, 1, [text])
}

// Saves to a file in which another writer has left these rows.
pub fn Screen.save_over(edit self, theirs: [Text]) {
  @app.note_save(merge.merge(@app.document.saved.value, @texts(), theirs))
}

// Reading it back

pub fn Screen.texts(self) -> List<Text> { @app.script().texts() }

// Returns the pieces of text that are drawn in this style.
pub fn drawn_in(frame: Frame, style: Style) -> List<Text> {
  frame.runs().flat_map(runs => runs.filter(run => run.style == style).map(run => run.text))
}

// Returns the style of the first piece of text that begins this way.
pub fn style_of(frame: Frame, start: Str) -> Style {
  found = frame.runs().flatten().filter(run => run.text.starts_with(start))
  found.first()?.style else panic("{start} isn't drawn in {frame.text()}")
}

// Returns the words that are underlined for pointing to this character.
pub fn Screen.words_toward(edit self, name: Str) -> List<Text> {
  speaker = @app.script().cast.speaker(name)
  drawn_in(@press(""), Style { ..paint.voice(speaker), underline: true })
}

// Returns the flag and the sign that are drawn beside the row, once it's selected.
pub fn Screen.signs_of(edit self, number: Int) -> Text {
  shown = @go_to(number).text()
  margin = shown.cut_text("▸{number} ").1 else panic("the row isn't selected in {shown}")
  margin.char_list()[..2].map(char => "{char}").join("").trim()
}

pub fn sidebar_of(frame: Frame) -> List<Text> {
  frame.text().lines().map(row => Text(row.cut_text("││").1 else ""))
}

// Returns the panel's words as one line, however they're wrapped.
pub fn Screen.panel_text(edit self) -> Text {
  sidebar_of(@press("")).join(" ").replace("│", "").words().list().join(" ")
}

// Returns the rows of the ranking, such as "Ansel 98%".
pub fn Screen.ranking(edit self) -> List<Text> {
  sidebar_of(@press("")).filter(row => row.contains("%")).map(row => {
    parts = row.replace("▸", "").replace("│", "").words().map(part => Text(part))
    "{parts[0]} {parts[parts.size - 1]}"
  })
}

pub fn Screen.ranked_first(edit self) -> Text? { copy @ranking().first() }

pub fn Screen.listed(self) -> List<Int> {
  :list(listing) = @app.page else panic("no list is open")
  listing.rows.value.map(at => at + 1)
}

pub fn Screen.to_check(edit self) -> List<Int> {
  _ = @press("2")
  listed = @listed()
  _ = @press("1")
  listed
}

// Returns what the cast's page gives as the character's number of lines.
pub fn Screen.lines_of(edit self, name: Str) -> Int? {
  shown = @press("4").text()
  _ = @press("1")
  rest = try shown.cut_text("\n│ {name} ").1
  (try rest.words().first()).to_int()
}
