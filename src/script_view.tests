// The keys of the script's page.
import extra/tui { Style }
import ./screens { Screen, down, drawn_in, escape, sample, sidebar_of }

// Going to a line to check

test "n goes to a stray line, whose words take the color of who they sound like" {
  var screen = sample()
  frame = screen.press("n")
  expect frame.text().contains("≈ Brine: Let us tread") and frame.text().contains("more like Ansel")
  ansel = screen.app.script().cast.speaker("Ansel")
  swaying = drawn_in(frame, Style { ..paint.voice(ansel), underline: true })
  expect swaying.has("peace") and not swaying.has("tread")
}

test "n and p go round the ends, and say if there's nothing to find" {
  var screen = sample()
  expect screen.press("p").text().contains("“salt and thunder” is Brine's")
  expect screen.press("n").text().contains("more like Ansel")
  var clean = Screen(each("", "Pip: Hello?"))
  expect clean.press("n").text().contains("No line needs checking")
}

test "n and p stop at each row that's on the list to check, in order" {
  var screen = sample()
  _ = screen.press("2")
  :list(listing) = copy screen.app.page else panic("the list didn't open")
  _ = screen.press("1")
  (key, expected) = each(("n", listing.rows.value), ("p", listing.rows.value.reversed()))
  for at in expected {
    _ = screen.press(key)
    expect screen.app.selected == at
  }
}

// Editing rows

test "rows are rewritten, added and deleted, and that can be undone" {
  var screen = Screen("A: one\nB: two")
  _ = screen.press("\r, quick\roC: three\rO# Act\rjjd")
  expect screen.texts() == ["A: one, quick", "# Act", "C: three"]
  _ = screen.press("uuuuu")
  expect screen.texts() == ["A: one", "B: two"]
  _ = screen.press("U\r and more{escape}")
  expect screen.texts() == ["A: one, quick", "B: two"]
}

test "an empty script can be started" {
  var screen = Screen("")
  _ = screen.press("dujk" + each("o", "O", "\r") + "A: hi\r")
  expect screen.texts() == ["A: hi"]
}

test "a row that's opened and kept without typing stays as it was" (text: Text) {
  row = text.replace("\n", "") + each("", " #revisit ", "\r\t\x07\u{2028}\u{feff} ")
  var screen = Screen.of_rows([row])
  _ = screen.press("\r")
  expect screen.app.draft is not none
  _ = screen.press("\r")
  expect screen.texts() == [row] and not screen.app.document.has_changes
}

test "a paste of several lines becomes several rows" {
  var screen = Screen("A: one")
  _ = screen.press("o\x1b[200~B: two\r\nC: three\r\n\x1b[201~")
  expect screen.texts() == ["A: one", "B: two", "C: three"] and screen.app.draft is none
}

test "a paste of one whole row loses its line break, as README.md says" {
  var screen = Screen("Brine: Arr.")
  _ = screen.press("\r\x01\x1b[200~Pip: Hello there.\n\x1b[201~\r")
  expect screen.texts() == ["Pip: Hello there.Brine: Arr."]
}

test "no paste puts a line break inside a row" {
  var screen = Screen("A: one")
  _ = screen.press(each("\r", "f", "c") + "\x1b[200~x{each("\n", "\r\n", "\r")}y\x1b[201~\r")
  expect screen.app.document.has_changes and not screen.texts().any(text => text.has('\n'))
}

// A row that's being typed

test "the ranking and the marks follow each key of a draft" {
  var screen = sample()
  expect screen.press("obr\tArr, me rum!").text().contains("Sounds like Brine")
  frame = screen.press("\x15Brine: The Light be upon every soul, amen")
  expect frame.text().contains("more like Ansel") and drawn_in(frame, paint.forbidden) == ["amen"]
  expect drawn_in(screen.press("ds"), paint.forbidden).is_empty()
}

test "a line has the same ranking while it's rewritten as before" {
  var screen = sample()
  before = sidebar_of(screen.press("n"))
  after = sidebar_of(screen.press("\r"))
  expect before.any(row => row.contains("%")) and after == before
}

test "the version that's being rewritten doesn't count in the sidebar, the margin or the colors" {
  lines = List.filled_by(13, n => if n < 5 { "Gull: Squawk {n}!" } else { "Pip: Um {n}, sorry?" })
  var screen = Screen(lines.join("\n"))
  toward_pip = Style { ..paint.voice(1), underline: true }
  var frame = screen.press("\r\x15Gull: Um, sorry?")
  expect frame.text().contains("Gull has 4 other lines") and not frame.text().contains("≈")
  expect drawn_in(frame, toward_pip).is_empty()

  // As a new row, the same words have all five lines to go by.
  _ = screen.press(escape)
  frame = screen.press("OGull: Um, sorry?")
  expect frame.text().contains("more like Pip") and frame.text().contains("≈")
  expect drawn_in(frame, toward_pip).has("Um")
}

test "keys that move the list don't take a draft's keys away" {
  var screen = sample()
  _ = screen.press(
    "oA: a" + each(down, "\x1b[6~\x1b[6~", "\t", "\x1b[Z", "\x1b[<65;9;9M".repeat(30))
  )
  _ = screen.press("d\r")
  expect screen.texts()[9] == "A: ad"
}

test "the end of a draft that's taller than the screen is in view" {
  var screen = Screen("B: before\nA: {"word ".repeat(300)}\nB: after", (80, 12))
  expect screen.press("j\rfinale").text().contains("finale")
}

test "Tab doesn't offer a misspelled name that has been corrected" {
  var screen = Screen("Brine: Arr!\nBirne: Aye!")
  _ = screen.press("j\r\x15Brine: Aye!\roBi\t")
  expect screen.app.draft?.editor.text() == "Bi"
}

test "after any edit, Tab completes the names that it would if the script were read afresh" {
  var edited = Screen("Ann: a\nAbe: b\n@forbid Amos: c\nAsa: ...")
  _ = edited.press("j".repeat(each(0..4)) + each("d", "du", "\r\x15Ada: e\r", "oAda: e\ru"))
  var fresh = Screen(edited.texts().join("\n"))
  typed = each("An", "Ab", "Am", "As", "Ad")
  _ = edited.press("o{typed}\t")
  _ = fresh.press("o{typed}\t")
  completed = edited.app.draft?.editor.text()
  expect completed == fresh.app.draft?.editor.text()
  expect (completed != typed) == edited.texts().any(text => text.contains(typed))
}
