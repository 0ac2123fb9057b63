import ./rows
import ./samples { saltmarsh }
import ./screens {
  Screen, down, drawn_in, end, escape, sample, sample_with, sidebar_of, with_row_61_broken,
}

test "the first line is selected and ranked" {
  var screen = sample()
  text = screen.press("").text()
  expect text.contains("Sounds like Brine") and text.contains("▸Brine")
}

test "forbidden words are marked in every row, selected or not, and over a catchphrase" {
  var screen =
    Screen("@forbid A: amen\n@catchphrase B: amen to that\nA: Amen to that\nB: amen\nA: AMEN, amen")
  frame = screen.press(each("", down, end))
  expect drawn_in(frame, paint.forbidden) == ["Amen", "AMEN", "amen"]
}

test "a character with too few lines has no ranking on the screen" {
  var screen = sample()
  text = screen.press(end + "\x1b[A").text()
  expect text.contains("No verdict. Gull has 2 other lines") and not text.contains("%")
}

test "a screen of any size can be drawn" (columns: u8, rows: u8) {
  var screen = Screen(saltmarsh, (Int(columns), Int(rows)))
  _ = screen.press(each("nn", "\r", "2", "4", "?"))
}

test "no keys or clicks lose the selection, or make a change that can't be undone" (
  choices: List<u8>,
) {
  script = "@forbid A: a\nA: a\n\nB: b #revisit"
  var screen = Screen(script, (60, 12))
  _ = screen.press("")
  for choice in choices.first_items(60) {
    events = screen.session.active_events()
    screen.session.send_event(events[choice % events.size])
    _ = screen.press("")
    expect screen.app.selected < max(screen.texts().size, 1)
  }

  while screen.app.document.undo() is not none {}
  expect screen.texts() == script.lines().map(row => Text(row))
  expect not screen.app.document.has_changes
}

const banned = ["amen", "AMEN", "ａｍｅｎ", "my, child", "神様", "Cafe\u{301}"]

const allowed = [
  "amends", "the Light", "child", "salt and thunder", "é😀", "3:00", "#revisit", "(aside)",
]

const gaps = [" ", ". ", "—", "! ", "\t", " “", "\u{3000}"]
const labels = ["Brine: ", "  **BRINE** (amen)：", "Gull:", "Newcomer:  "]

test "just the forbidden words are red, at any width, in the script, a list or a draft" (
  picks: List<(Bool, u8, u8)>,
  label: u8,
  width: u8,
) {
  var row = Text(labels[label % labels.size]), expected = ""
  for (is_use, word, gap) in picks.first_items(12) {
    said = if is_use { banned[word % banned.size] } else { allowed[word % allowed.size] }
    row.add(said + gaps[gap % gaps.size])
    if is_use { expected.add(said) }
  }

  // The first line is selected, and blank rows keep the sample's own forbidden words out of sight.
  declared =
    ["Brine", "Gull", "Newcomer"].map(name => "@forbid {name}: amen, my child, 神様, café\n")
  lines = saltmarsh.replace("@forbid", "#")
  var screen = Screen(
    "Pip: Um.\n{row} #revisit\n{"\n".repeat(40)}{lines}{declared.join("")}",
    (40 + Int(width) % 80, 40),
  )
  for keys in ["", "j", "3", "\r\r"] {
    red = drawn_in(screen.press(keys), paint.forbidden).join("")
    expect red.replace(" ", "") == expected.replace(" ", "")
  }
}

test "a selected row is judged by all the other rows, wherever it is" {
  var screen = Screen("Gull: One!\nPip: Um.\nGull: Two!\nGull: Three!\nGULL: Three!")
  for keys in ["", "jj", "j", "j"] {
    expect screen.press(keys).text().contains("has 2 other lines")
  }
}

test "the marks follow a declaration as it's rewritten, deleted and brought back" {
  var screen = Screen("A: rum and gin\nB: Rum and Gin\n@forbid A: rum")
  frame = screen.press(end)
  expect drawn_in(frame, paint.forbidden) == ["rum"] and frame.text().contains("✗ A: rum")
  expect drawn_in(screen.press("\r\x15@forbid b: gin\r"), paint.forbidden) == ["Gin"]
  expect not screen.press("d").text().contains("✗")
  expect screen.press("u").text().contains("✗ B: Rum")
}

test "a stray line isn't excused by copies that are capitalized or punctuated differently" {
  stray = "Pip: The quarterly ledger requires a precise audit."
  var alone = sample_with([stray])
  var with_copies = sample_with([
    "Pip: The quarterly ledger requires a precise audit!",
    "PIP: the quarterly ledger, requires a precise audit...",
    stray,
  ])

  shown = sidebar_of(with_copies.press(end))
  expect shown.any(row => row.contains("Sounds more like Vesper"))
  expect shown.any(row => row.contains("Vesper") and row.contains(" 99%"))
  expect shown == sidebar_of(alone.press(end))
}

test "copies count as one line toward the 5" {
  var screen = sample_with(["Gull: Arr.", "Gull: Arr!", "Gull: ARR?", "Gull: Hello there."])
  expect screen.press(end).text().contains("No verdict. Gull has 4 other lines")
}

test "square brackets after a name hold a direction, and don't make a new character" {
  var screen =
    Screen("@forbid Brine: amen\nBrine [angry]: Amen!\nBrine [aside: amen]: Arr!\n[Brine: amen]")
  expect drawn_in(screen.press(""), paint.forbidden) == ["Amen"]
  expect screen.app.script().names_in_use() == ["Brine"]
}

test "a semicolon separates forbidden words" {
  var screen = Screen("@forbid Brine: amen; bless\nBrine: Amen!\nBrine: Bless me.")
  expect drawn_in(screen.press(""), paint.forbidden) == ["Amen", "Bless"]
}

test "a forbidden word is marked straight after a game's line break, which is shown as typed" {
  var screen = Screen("@forbid Brine: amen\nBrine: Hold.\\nAmen to that.")
  frame = screen.press("")
  expect drawn_in(frame, paint.forbidden) == ["Amen"]
  expect frame.text().contains(`Brine: Hold.\nAmen to that.`)
}

test "a speech that runs on is one line to check, with its sign on its first row" {
  var screen = with_row_61_broken()
  expect screen.signs_of(62) == "" and screen.signs_of(61) == "≈"
  expect screen.ranked_first() == "Ansel >99%"
  expect screen.to_check() == [61, 66, 67, 68] and screen.lines_of("Brine") == 17
  expect not screen.press("2").text().contains("for there is")
  _ = screen.press("1")
  (from, key, to) = each((61, "n", 66), (62, "n", 66), (66, "p", 61), (62, "p", 61))
  _ = screen.go_to(from)
  _ = screen.press(key)
  expect screen.app.selected + 1 == to
}

test "a label may have all of its words in the rows below" {
  var screen = sample_with(["Pip:", "\tThe fare is final."])
  expect screen.signs_of(72) == "≈" and screen.ranked_first() == "Vesper 99%"
  expect screen.lines_of("Pip") == 13
}

test "a speech doesn't run on past a row that ends it" {
  ending = each("", "  ", "  [He spits.]", "The fare is final.")
  var screen = sample_with(["Brine: Aye, lass!", ending, "  I advise against it."])
  expect screen.signs_of(72) == "" and screen.ranked_first() == "Brine 98%"
  expect screen.go_to(each(73, 74)).text().contains("Nobody speaks here")
}

test "an indented row with a label is its own line" {
  var screen = sample_with(["Brine: Aye, lass!", "  Pip: Um, hello?"])
  expect screen.lines_of("Brine") == 18 and screen.lines_of("Pip") == 13
}

test "breaking every line before its last word changes nothing that's learned" {
  var whole = sample(), texts = List<Text>()
  for at, text in whole.texts() {
    if 9 <= at + 1 <= 54
        and text.cut_last(' ') is (rest, some(word))
        and rows.meaning(text) is :speech(_) {
      texts.append([rest, "  {word}"])
    } else {
      texts.push(text)
    }
  }

  var broken = Screen.of_rows(texts)
  expect texts.size == 71 + 43 and broken.to_check() == [104, 108, 109, 110]
  for keys in ["4", "j", "j", "j", "j"] {
    expect broken.press(keys).text() == whole.press(keys).text()
  }
}

test "each row of a speech shows the whole line's ranking, and has its words colored" {
  var whole = sample(), broken = with_row_61_broken()
  _ = broken.go_to(62)  // This scrolls both rows into view.
  expect sidebar_of(broken.go_to(each(61, 62))) == sidebar_of(whole.go_to(61))
  expect broken.words_toward("Ansel") == whole.words_toward("Ansel")
  expect broken.words_toward("Ansel").has("us") and broken.words_toward("Ansel").has("peace")
}

test "selecting any row of a speech that has no sign colors all of its rows" {
  var screen = sample_with(["Brine: Aye, lass!", "  The fare is final."])
  _ = screen.press(end)
  frame = screen.go_to(each(72, 73))
  expect drawn_in(frame, paint.voice(screen.app.script().cast.speaker("Brine"))).has("Aye")
  expect screen.words_toward("Vesper").has("fare")
  _ = screen.go_to(71)
  expect not screen.words_toward("Vesper").has("fare")
}

test "a forbidden phrase is marked on both sides of a break, in the script and on a list" {
  var screen =
    Screen("@forbid A: my child, amen\nA: So, my #revisit\n\tchild, say\n  amen. #revisit")
  frame = screen.press(each("", end, "/y\r"))
  expect drawn_in(frame, paint.forbidden).first_items(2) == ["my", "child"]
  expect frame.text().contains("✗ A: So")
    and frame.text().count("✗") == frame.text().count("✗ Forbidden") + 1
  expect drawn_in(screen.press("3"), paint.forbidden) == ["my", "amen"]
}

test "r flags one row of a speech, and c, f and 4 go by its speaker" {
  var screen = with_row_61_broken()
  _ = screen.go_to(62)
  _ = screen.press("r")
  expect screen.signs_of(61) == "≈" and screen.signs_of(62) == "⚑"
  expect screen.press("c").text().contains("A catchphrase for Brine")
  _ = screen.press(escape)
  expect screen.press("f").text().contains("Words that Brine must never say")

  var other = Screen("A: a\nA: b\nB: c\n  d")
  expect other.press("{end}4").text().contains("╭ B ─")
}

test "each row that's added to a speech, or deleted from it, changes the ranking on all of them" {
  var screen = sample_with(["Brine: Aye, lass!"])
  expect screen.signs_of(72) == "" and screen.ranked_first() == "Brine 98%"
  steps = [
    ("o  The fare is final.\r", "", "Vesper 67%"),
    ("o  I advise against it.\r", "≈", "Vesper >99%"),
    ("d", "", "Vesper 67%"),
  ]

  for (keys, sign, first) in steps {
    _ = screen.press(keys)
    expect screen.signs_of(72) == sign
    for number in 72..=screen.texts().size {
      shown = sidebar_of(screen.go_to(number))
      expect screen.ranked_first() == first
      expect shown.any(row => row.contains("Brine") and row.contains(" 31%")) == sign.is_empty()
    }
  }
}

test "a row that's being typed is ranked, colored and marked with its whole speech" {
  var screen = sample_with(["Brine: Aye, lass!"])
  _ = screen.press(end)
  expect screen.press("oThe fare is final.").text().contains("Nobody speaks here")
  expect not screen.press("\x01  ").text().contains("≈ Brine: Aye")
  expect screen.ranked_first() == "Vesper 67%" and screen.words_toward("Vesper").has("fare")
  text = screen.press("\ro  I advise against it.").text()
  expect text.contains(" 72  ≈ Brine: Aye") and text.contains("▸74      I advise")
  expect screen.ranked_first() == "Vesper >99%"
  expect screen.words_toward("Vesper").has("fare") and screen.words_toward("Vesper").has("advise")
}

test "a speech has the same ranking while any of its rows is rewritten as before" {
  var screen = with_row_61_broken()
  before = sidebar_of(screen.go_to(each(61, 62)))
  expect sidebar_of(screen.press("\r")) == before
}

test "a draft completes a forbidden phrase with the rows around it, until it ends the speech" {
  var screen = Screen("@forbid A: my dear child\nA: Oh my\n  child.")
  var frame = screen.press("o  dear")
  expect drawn_in(frame, paint.forbidden) == ["my", "dear", "child"]
  expect frame.text().contains("✗ A: Oh")
  frame = screen.press(":")
  expect drawn_in(frame, paint.forbidden).is_empty() and not frame.text().contains("✗")
}

test "no line that a draft adds to, splits or joins is evidence for it" {
  others = List.filled_by(9, n => if n < 4 { "Gull: Squawk {n}!" } else { "Pip: Um {n}?" })
  (speech, keys) = each(
    ("Gull: a\nGULL: A!", "o  b"),
    ("Gull: a\n  b", "\r c"),
    ("Gull: a\n  b", "j\r c"),
    ("Gull: a\n  b", "jO  c"),
    ("Gull: a\n  b", "oGull: c"),
    ("Gull: a\n  b", "j\r\x15Gull: c"),
    ("Gull: a\nGull: b", "j\r\x15  c"),
    ("Gull: a\n\n  b", "j\r  c"),
  )
  var screen = Screen("{speech}\n{others.join("\n")}")
  expect screen.press(keys).text().contains("Gull has 4 other lines")
}

test "a new line below a speech has that speech as evidence" {
  var screen = Screen("Gull: a\n  b")
  expect screen.press("joGull: c").text().contains("Gull has 1 other line")
}

test "a line isn't excused by copies with punctuation or a space inside a word" {
  lines = ["Goodbye", "Good bye", "Good-bye"].map(word => {
    "Brine: {word}, little one, and sleep in peace."
  })

  var screen = sample_with([lines[0], lines[1], lines[2]]), alone = sample_with([lines[2]])
  expect [72, 73, 74].all(number => screen.signs_of(number) == "≈")
  shown = sidebar_of(screen.press(end))
  expect screen.ranked_first() == "Ansel 93%" and shown == sidebar_of(alone.press(end))
  expect shown.any(row => row.contains("Brine") and row.contains(" 1%"))
  expect screen.app.script().speakers().has((screen.app.script().cast.speaker("Brine"), 18))

  _ = screen.go_to(each(72, 73, 74))
  _ = screen.press("a")
  expect [72, 73, 74].all(number => screen.signs_of(number) == "✓")
}

test "a line isn't excused by a copy whose apostrophe is typed another way" {
  var screen = sample_with(["Brine: Let´s pray, my child.", "Brine: Let's pray, my child."])
  expect screen.signs_of(73) == "≈" and screen.ranked_first() == "Ansel 90%"
}

test "O.K. and OK count once toward the 5" {
  var screen = sample_with(["Gull: Cracker!", "Gull: O.K.", "Gull: OK"])
  expect screen.press(end).text().contains("No verdict. Gull has 4 other lines")
}
