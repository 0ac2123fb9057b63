import ./samples { saltmarsh }
import ./screens { Screen, down, drawn_in, end, sample, sample_with, sidebar_of }

test "the first line is selected and ranked" {
  var screen = sample()
  text = screen.press("").text()
  expect text.contains("Sounds like Brine") and text.contains("▸Brine")
}

test "forbidden words are marked in every row, selected or not, and over a catchphrase" {
  var screen =
    Screen("@forbid A: amen\n@catchphrase B: amen to that\nA: Amen to that\nB: amen\nA: AMEN, amen")
  frame = screen.press(each("", down, end))
  expect drawn_in(frame, paint.forbidden) == ["Amen", "AMEN", "amen"]
}

test "a character with too few lines has no ranking on the screen" {
  var screen = sample()
  text = screen.press(end + "\x1b[A").text()
  expect text.contains("No verdict. Gull has 2 other lines") and not text.contains("%")
}

test "a screen of any size can be drawn" (columns: u8, rows: u8) {
  var screen = Screen(saltmarsh, (Int(columns), Int(rows)))
  _ = screen.press(each("nn", "\r", "2", "4", "?"))
}

test "no keys or clicks lose the selection, or make a change that can't be undone" (
  choices: List<u8>,
) {
  script = "@forbid A: a\nA: a\n\nB: b #revisit"
  var screen = Screen(script, (60, 12))
  _ = screen.press("")
  for choice in choices.first_items(60) {
    events = screen.session.active_events()
    screen.session.send_event(events[choice % events.size])
    _ = screen.press("")
    expect screen.app.selected < max(screen.texts().size, 1)
  }

  while screen.app.document.undo() is not none {}
  expect screen.texts() == script.lines().map(row => Text(row))
  expect not screen.app.document.has_changes
}

const banned = ["amen", "AMEN", "ａｍｅｎ", "my, child", "神様", "Cafe\u{301}"]

const allowed = [
  "amends", "the Light", "child", "salt and thunder", "é😀", "3:00", "#revisit", "(aside)",
]

const gaps = [" ", ". ", "—", "! ", "\t", " “", "\u{3000}"]
const labels = ["Brine: ", "  **BRINE** (amen)：", "Gull:", "Newcomer:  "]

test "just the forbidden words are red, at any width, in the script, a list or a draft" (
  picks: List<(Bool, u8, u8)>,
  label: u8,
  width: u8,
) {
  var row = Text(labels[label % labels.size]), expected = ""
  for (is_use, word, gap) in picks.first_items(12) {
    said = if is_use { banned[word % banned.size] } else { allowed[word % allowed.size] }
    row.add(said + gaps[gap % gaps.size])
    if is_use { expected.add(said) }
  }

  // The first line is selected, and blank rows keep the sample's own forbidden words out of sight.
  declared =
    ["Brine", "Gull", "Newcomer"].map(name => "@forbid {name}: amen, my child, 神様, café\n")
  lines = saltmarsh.replace("@forbid", "#")
  var screen = Screen(
    "Pip: Um.\n{row} #revisit\n{"\n".repeat(40)}{lines}{declared.join("")}",
    (40 + Int(width) % 80, 40),
  )
  for keys in ["", "j", "3", "\r\r"] {
    red = drawn_in(screen.press(keys), paint.forbidden).join("")
    expect red.replace(" ", "") == expected.replace(" ", "")
  }
}

test "a selected row is judged by all the other rows, wherever it is" {
  var screen = Screen("Gull: One!\nPip: Um.\nGull: Two!\nGull: Three!\nGULL: Three!")
  for keys in ["", "jj", "j", "j"] {
    expect screen.press(keys).text().contains("has 2 other lines")
  }
}

test "the marks follow a declaration as it's rewritten, deleted and brought back" {
  var screen = Screen("A: rum and gin\nB: Rum and Gin\n@forbid A: rum")
  frame = screen.press(end)
  expect drawn_in(frame, paint.forbidden) == ["rum"] and frame.text().contains("✗ A: rum")
  expect drawn_in(screen.press("\r\x15@forbid b: gin\r"), paint.forbidden) == ["Gin"]
  expect not screen.press("d").text().contains("✗")
  expect screen.press("u").text().contains("✗ B: Rum")
}

test "a stray line isn't excused by copies that are capitalized or punctuated differently" {
  stray = "Pip: The quarterly ledger requires a precise audit."
  var alone = sample_with([stray])
  var with_copies = sample_with([
    "Pip: The quarterly ledger requires a precise audit!",
    "PIP: the quarterly ledger, requires a precise audit...",
    stray,
  ])

  shown = sidebar_of(with_copies.press(end))
  expect shown.any(row => row.contains("Sounds more like Vesper"))
  expect shown.any(row => row.contains("Vesper") and row.contains(" 99%"))
  expect shown == sidebar_of(alone.press(end))
}

test "copies count as one line toward the 5" {
  var screen = sample_with(["Gull: Arr.", "Gull: Arr!", "Gull: ARR?", "Gull: Hello there."])
  expect screen.press(end).text().contains("No verdict. Gull has 4 other lines")
}

test "square brackets after a name hold a direction, and don't make a new character" {
  var screen =
    Screen("@forbid Brine: amen\nBrine [angry]: Amen!\nBrine [aside: amen]: Arr!\n[Brine: amen]")
  expect drawn_in(screen.press(""), paint.forbidden) == ["Amen"]
  expect screen.app.script().names_in_use() == ["Brine"]
}

test "a semicolon separates forbidden words" {
  var screen = Screen("@forbid Brine: amen; bless\nBrine: Amen!\nBrine: Bless me.")
  expect drawn_in(screen.press(""), paint.forbidden) == ["Amen", "Bless"]
}

test "a forbidden word is marked straight after a game's line break, which is shown as typed" {
  var screen = Screen("@forbid Brine: amen\nBrine: Hold.\\nAmen to that.")
  frame = screen.press("")
  expect drawn_in(frame, paint.forbidden) == ["Amen"]
  expect frame.text().contains(`Brine: Hold.\nAmen to that.`)
}

test "a line isn't excused by copies with punctuation or a space inside a word" {
  lines = ["Goodbye", "Good bye", "Good-bye"].map(word => {
    "Brine: {word}, little one, and sleep in peace."
  })

  var screen = sample_with([lines[0], lines[1], lines[2]]), alone = sample_with([lines[2]])
  expect [72, 73, 74].all(number => screen.signs_of(number) == "≈")
  shown = sidebar_of(screen.press(end))
  expect screen.ranked_first() == "Ansel 93%" and shown == sidebar_of(alone.press(end))
  expect shown.any(row => row.contains("Brine") and row.contains(" 1%"))
  expect screen.app.script().speakers().has((screen.app.script().cast.speaker("Brine"), 18))

  _ = screen.go_to(each(72, 73, 74))
  _ = screen.press("a")
  expect [72, 73, 74].all(number => screen.signs_of(number) == "✓")
}

test "a line isn't excused by a copy whose apostrophe is typed another way" {
  var screen = sample_with(["Brine: Let´s pray, my child.", "Brine: Let's pray, my child."])
  expect screen.signs_of(73) == "≈" and screen.ranked_first() == "Ansel 90%"
}

test "O.K. and OK count once toward the 5" {
  var screen = sample_with(["Gull: Cracker!", "Gull: O.K.", "Gull: OK"])
  expect screen.press(end).text().contains("No verdict. Gull has 4 other lines")
}
