import ./paint
import ./screens {
  Screen, drawn_in, end, escape, sample, sample_with, sidebar_of, with_row_61_broken,
}
import ./script { Script, line_counts, sample_script }

fn read(texts: [Text]) -> Joined {
  :speech(first_row) = rows.meaning(texts[0]) else panic("somebody speaks")
  join(texts[0], first_row, running_on(texts[1..]))
}

// Joining the rows

test "rows are joined by one space, without their indents or flags" {
  expect read(["A (low): One,  #revisit", "\t two \u{3000}", "  three. #revisit"]).said
    == "One, two three."
  expect read(["A: ", "  One."]).said == "One."
}

test "a speech stops at the first row that ends it" {
  expect read(["A: One", "  two", each("", "  ", "  [a]", "b", "  B: c"), "  three"]).said
    == "One two"
}

test "each row's piece is where its words are in the line" (said: Text, more: List<Text>) {
  texts = ["A: {said}"] + more.map(text => " \tx{text.replace(":", "").replace("：", "")}")
  joined = read(texts)
  expect joined.pieces.size == texts.size
  parts =
    List.filled_by(texts.size, at => texts[at][joined.pieces[at].start..joined.pieces[at].end])
  expect joined.said == parts.filter(part => not part.is_empty()).join(" ")
  for at, piece in joined.pieces { expect joined.said[piece.offset..].starts_with(parts[at]) }
}

// Which rows a speech has

test "a label may have all of its words in the rows below" {
  var screen = sample_with(["Pip:", "\tThe fare is final."])
  expect screen.signs_of(72) == "≈" and screen.ranked_first() == "Vesper 99%"
  expect screen.lines_of("Pip") == 13
}

test "a speech doesn't run on past a row that ends it" {
  ending = each("", "  ", "  [He spits.]", "The fare is final.")
  var screen = sample_with(["Brine: Aye, lass!", ending, "  I advise against it."])
  expect screen.signs_of(72) == "" and screen.ranked_first() == "Brine 98%"
  expect screen.go_to(each(73, 74)).text().contains("Nobody speaks here")
}

test "an indented row with a label is its own line" {
  var screen = sample_with(["Brine: Aye, lass!", "  Pip: Um, hello?"])
  expect screen.lines_of("Brine") == 18 and screen.lines_of("Pip") == 13
}

// It's judged as one line

test "a speech that runs on is one line to check, with its sign on its first row" {
  var screen = with_row_61_broken()
  expect screen.signs_of(62) == "" and screen.signs_of(61) == "≈"
  expect screen.ranked_first() == "Ansel >99%"
  expect screen.to_check() == [61, 66, 67, 68] and screen.lines_of("Brine") == 17
  expect not screen.press("2").text().contains("for there is")
  _ = screen.press("1")
  (from, key, to) = each((61, "n", 66), (62, "n", 66), (66, "p", 61), (62, "p", 61))
  _ = screen.go_to(from)
  _ = screen.press(key)
  expect screen.app.selected + 1 == to
}

test "breaking every line before its last word changes nothing that's learned" {
  var whole = sample(), texts = List<Text>()
  for at, text in whole.texts() {
    if 9 <= at + 1 <= 54
        and text.cut_last(' ') is (rest, some(word))
        and rows.meaning(text) is :speech(_) {
      texts.append([rest, "  {word}"])
    } else {
      texts.push(text)
    }
  }

  var broken = Screen.of_rows(texts)
  expect texts.size == 71 + 43 and broken.to_check() == [104, 108, 109, 110]
  for keys in ["4", "j", "j", "j", "j"] {
    expect broken.press(keys).text() == whole.press(keys).text()
  }
}

// Each of these rows comes with who it names, and with its words if it has a label or can run on.
const stock: [(Str, Str, Str?)] = [
  ("Brine: Aye, lass!", "Brine", "Aye, lass!"),
  ("  Pip: Um, my #revisit", "Pip", "Um, my"),
  ("Ann:", "Ann", ""),
  ("Brine (as Ann): Peace,", "Brine (as Ann)", "Peace,"),
  ("  child, amen.", "", "child, amen."),
  ("\tThe fare is final. #revisit", "", "The fare is final."),
  (" salt and", "", "salt and"),
  ("   thunder", "", "thunder"),
  ("", "", none),
  ("  ", "", none),
  ("  [He spits.]", "", none),
  ("The cost is one crown.", "", none),
  (" @forbid Pip: my child", "", none),
  ("@approve Brine: Aye, lass! The fare is final.", "", none),
]

// Writes each speech out in its first row, and leaves the rest of its rows blank.
fn written_out(texts: [Text]) -> List<Text> {
  var whole = List<Text>(), open: Size? = none
  for at, text in texts {
    (_, label, said) = stock.first_where(row => row.0 == text) else panic("{text} isn't in stock")
    if said is none {
      open = none
      whole.push(text)
    } else if not label.is_empty() {
      open = at
      whole.push("{label}: {said else ""}")
    } else {
      if open is some(first) { whole[first].add(" {said else ""}") }
      whole.push("")
    }
  }

  whole
}

test "after any edits, a speech is judged and learned as it would be in one row" (
  edits: List<(u8, u8, List<u8>)>,
) {
  plain = sample_script().texts() + [Text("")]
  var script = Script.new(plain), texts = List<Text>()
  for (place, count, picks) in edits.first_items(10) {
    at = Int(place) % (texts.size + 1)
    removed = min(Int(count) % 3, texts.size - at)
    added = picks.first_items(4).map(pick => Text(stock[pick % stock.size].0))
    script.splice(plain.size + at, removed, added)
    texts = texts[..at] + added + texts[at + removed..]
  }

  model = Script.new(plain + written_out(texts))
  expect script.texts() == plain + texts and line_counts(script) == line_counts(model)
  for at in 0..script.rows.size {
    expect script.review_at(at)?.line.said == model.review_at(at)?.line.said
    expect script.review_at(at)?.verdict == model.review_at(at)?.verdict
    expect script.problem(at) == model.problem(at)
  }
}

test "each row that's added to a speech, or deleted from it, changes the ranking on all of them" {
  var screen = sample_with(["Brine: Aye, lass!"])
  expect screen.signs_of(72) == "" and screen.ranked_first() == "Brine 98%"
  steps = [
    ("o  The fare is final.\r", "", "Vesper 67%"),
    ("o  I advise against it.\r", "≈", "Vesper >99%"),
    ("d", "", "Vesper 67%"),
  ]

  for (keys, sign, first) in steps {
    _ = screen.press(keys)
    expect screen.signs_of(72) == sign
    for number in 72..=screen.texts().size {
      shown = sidebar_of(screen.go_to(number))
      expect screen.ranked_first() == first
      expect shown.any(row => row.contains("Brine") and row.contains(" 31%")) == sign.is_empty()
    }
  }
}

// Its rows on the screen

test "each row of a speech shows the whole line's ranking, and has its words colored" {
  var whole = sample(), broken = with_row_61_broken()
  _ = broken.go_to(62)  // This scrolls both rows into view.
  expect sidebar_of(broken.go_to(each(61, 62))) == sidebar_of(whole.go_to(61))
  expect broken.words_toward("Ansel") == whole.words_toward("Ansel")
  expect broken.words_toward("Ansel").has("us") and broken.words_toward("Ansel").has("peace")
}

test "selecting any row of a speech that has no sign colors all of its rows" {
  var screen = sample_with(["Brine: Aye, lass!", "  The fare is final."])
  _ = screen.press(end)
  frame = screen.go_to(each(72, 73))
  expect drawn_in(frame, paint.voice(screen.app.script().cast.speaker("Brine"))).has("Aye")
  expect screen.words_toward("Vesper").has("fare")
  _ = screen.go_to(71)
  expect not screen.words_toward("Vesper").has("fare")
}

test "a forbidden phrase is marked on both sides of a break, in the script and on a list" {
  var screen =
    Screen("@forbid A: my child, amen\nA: So, my #revisit\n\tchild, say\n  amen. #revisit")
  frame = screen.press(each("", end, "/y\r"))
  expect drawn_in(frame, paint.forbidden).first_items(2) == ["my", "child"]
  expect frame.text().contains("✗ A: So")
    and frame.text().count("✗") == frame.text().count("✗ Forbidden") + 1
  expect drawn_in(screen.press("3"), paint.forbidden) == ["my", "amen"]
}

test "r flags one row of a speech, and c, f and 4 go by its speaker" {
  var screen = with_row_61_broken()
  _ = screen.go_to(62)
  _ = screen.press("r")
  expect screen.signs_of(61) == "≈" and screen.signs_of(62) == "⚑"
  expect screen.press("c").text().contains("A catchphrase for Brine")
  _ = screen.press(escape)
  expect screen.press("f").text().contains("Words that Brine must never say")

  var other = Screen("A: a\nA: b\nB: c\n  d")
  expect other.press("{end}4").text().contains("╭ B ─")
}

// While one of its rows is typed

test "a row that's being typed is ranked, colored and marked with its whole speech" {
  var screen = sample_with(["Brine: Aye, lass!"])
  _ = screen.press(end)
  expect screen.press("oThe fare is final.").text().contains("Nobody speaks here")
  expect not screen.press("\x01  ").text().contains("≈ Brine: Aye")
  expect screen.ranked_first() == "Vesper 67%" and screen.words_toward("Vesper").has("fare")
  text = screen.press("\ro  I advise against it.").text()
  expect text.contains(" 72  ≈ Brine: Aye") and text.contains("▸74      I advise")
  expect screen.ranked_first() == "Vesper >99%"
  expect screen.words_toward("Vesper").has("fare") and screen.words_toward("Vesper").has("advise")
}

test "a speech has the same ranking while any of its rows is rewritten as before" {
  var screen = with_row_61_broken()
  before = sidebar_of(screen.go_to(each(61, 62)))
  expect sidebar_of(screen.press("\r")) == before
}

test "a draft completes a forbidden phrase with the rows around it, until it ends the speech" {
  var screen = Screen("@forbid A: my dear child\nA: Oh my\n  child.")
  var frame = screen.press("o  dear")
  expect drawn_in(frame, paint.forbidden) == ["my", "dear", "child"]
  expect frame.text().contains("✗ A: Oh")
  frame = screen.press(":")
  expect drawn_in(frame, paint.forbidden).is_empty() and not frame.text().contains("✗")
}

test "no line that a draft adds to, splits or joins is evidence for it" {
  others = List.filled_by(9, n => if n < 4 { "Gull: Squawk {n}!" } else { "Pip: Um {n}?" })
  (speech, keys) = each(
    ("Gull: a\nGULL: A!", "o  b"),
    ("Gull: a\n  b", "\r c"),
    ("Gull: a\n  b", "j\r c"),
    ("Gull: a\n  b", "jO  c"),
    ("Gull: a\n  b", "oGull: c"),
    ("Gull: a\n  b", "j\r\x15Gull: c"),
    ("Gull: a\nGull: b", "j\r\x15  c"),
    ("Gull: a\n\n  b", "j\r  c"),
  )
  var screen = Screen("{speech}\n{others.join("\n")}")
  expect screen.press(keys).text().contains("Gull has 4 other lines")
}

test "a new line below a speech has that speech as evidence" {
  var screen = Screen("Gull: a\n  b")
  expect screen.press("joGull: c").text().contains("Gull has 1 other line")
}
