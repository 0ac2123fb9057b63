// A Session runs the view with no terminal.
import extra/tui { Frame }

const saltmarsh: [u8] = embed "../samples/saltmarsh.txt"
const down = "\x1b[B"
const end = "\x1b[F"

type Screen { app: App, session: ui.Session }

fn Screen.new(script: Str, size: (Int, Int) = (100, 24)) -> Screen {
  app = App.new("script.txt", script.lines().map(row => Text(row)))
  Screen { app, session: ui.Session.new(size, theme) }
}

fn sample() -> Screen { Screen(saltmarsh.utf8_lossy()) }

fn Screen.press(edit self, keys: Str) -> Frame {
  @session.send_keys(keys, uses_alt: false)
  @session.render((edit provider) => with ui.View = edit provider { show(edit @app) })
}

// Returns the pieces of text that are drawn in this style.
fn drawn_in(frame: Frame, style: Style) -> List<Text> {
  frame.runs().flat_map(runs => runs.filter(run => run.style == style).map(run => run.text))
}

test "the first line is selected and ranked" {
  var screen = sample()
  text = screen.press("").text()
  expect text.contains("Sounds like Brine") and text.contains("▸Brine")
}

test "n goes to a stray line, whose words take the color of who they sound like" {
  var screen = sample()
  frame = screen.press("n")
  expect frame.text().contains("≈ Brine: Let us tread") and frame.text().contains("more like Ansel")
  ansel = screen.app.script.cast.speaker("Ansel")
  swaying = drawn_in(frame, Style { ..paint.voice(ansel), underline: true })
  expect swaying.has("peace") and not swaying.has("tread")
}

test "n and p go round the ends, and say if there's nothing to find" {
  var screen = sample()
  expect screen.press("p").text().contains("“salt and thunder” is Brine's")
  expect screen.press("n").text().contains("more like Ansel")
  var clean = Screen(each("", "Pip: Hello?"))
  expect clean.press("n").text().contains("No line needs checking")
}

test "forbidden words are marked in every row, selected or not, and over a catchphrase" {
  var screen =
    Screen("@forbid A: amen\n@catchphrase B: amen to that\nA: Amen to that\nB: amen\nA: AMEN, amen")
  frame = screen.press(each("", down, end))
  expect drawn_in(frame, paint.forbidden) == ["Amen", "AMEN", "amen"]
}

test "a character with too few lines has no ranking on the screen" {
  var screen = sample()
  text = screen.press(end + "\x1b[A").text()
  expect text.contains("No verdict. Gull has 2 other lines") and not text.contains("%")
}

test "a screen of any size can be drawn" (columns: u8, rows: u8) {
  var screen = Screen(saltmarsh.utf8_lossy(), (Int(columns), Int(rows)))
  _ = screen.press("nn")
}
