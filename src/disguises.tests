// Lines that one character says as another.
import ./paint
import ./samples { stray_words }
import ./screens { Screen, drawn_in, sample, sample_with }
import ./script { Script, line_counts, problems, review_row, sample_script, verdict_text }

// What's a disguise

test "any other direction, or the speaker's own name, is no disguise" {
  var screen = sample()
  screen.set_row(61, "Brine (as {each("if praying", "Brine", "Ansel, softly")}): {stray_words}")
  expect screen.signs_of(61) == "≈" and not screen.press("").text().contains("speaking as")
  expect screen.lines_of("Brine") == 17
}

test "a direction is a disguise just while the other character speaks" {
  var screen = Screen("Brine (as Ansel): Peace be with you.\nBrine: Arr.")
  expect screen.lines_of("Brine") == 2 and screen.lines_of("Ansel") is none
  _ = screen.press("oAnsel: Amen.\r")
  expect screen.lines_of("Brine") == 1 and screen.lines_of("Ansel") == 1
  _ = screen.press("u")
  expect screen.lines_of("Brine") == 2
}

test "a character who only speaks in disguise can be posed as, and their declarations have effect" {
  script = Script.new(["@forbid A: x", "@approve A: Hi", "A (as B): Hi", "B (as A): Ho"])
  expect problems(script).is_empty() and line_counts(script) == ["A 0", "B 0"]
}

test "a draft isn't in disguise as someone whose only line it replaces" {
  script = Script.new(["A: Hi", "B: Ho"])
  expect review_row(script, "A (as B): Ho", 1)?.voice == 0
    and review_row(script, "A (as B): Ho", 0)?.voice == 1
}

// How it's judged

test "a line in disguise is judged against the voice that's put on, and counts for neither" {
  var screen = sample()
  screen.set_row(61, "Brine (as Ansel): {stray_words}")
  expect screen.signs_of(61) == "" and screen.ranked_first() == "Ansel >99%"
  frame = screen.press("")
  expect frame.text().contains("Brine, speaking as Ansel") and frame.text().contains("▸Ansel")
  expect drawn_in(frame, paint.voice(screen.app.script().cast.speaker("Ansel"))).has("peace")
  expect screen.lines_of("Brine") == 16 and screen.lines_of("Ansel") == 13
}

test "a line in disguise is ranked as if the other had said it" {
  plain = sample_script()
  said = each("Let us pray for mercy.", "Salt and thunder! Run!", "Um, is it, like, a crown?")
  var script = sample_script()
  script.splice(0, 0, ["Brine (as Ansel): {said}", "Brine: {said.upper_ascii()}"])
  expect verdict_text(script, script.rows[0].text, 0) == verdict_text(plain, "Ansel: {said}", none)
  expect script.problem(0) == review_row(plain, "Ansel: {said}", none)?.problem()
}

test "a line in disguise has no verdict unless both have enough lines" {
  (row, sign) = each(
    ("Brine (as Gull): Squawk!", ""),
    ("Gull (as Brine): Salt and thunder!", ""),
    ("Brine (as Gull): Salt and thunder!", "≈"),
  )
  var screen = sample_with([row])
  expect screen.signs_of(72) == sign and screen.ranked_first() is none
  expect screen.press("").text().contains("No verdict. Gull has 3 other lines")
}

test "after any edits, it has learned what it would with the lines in disguise left out" (
  edits: List<(u8, u8, u8, u8)>,
) {
  names = ["Brine", "Ansel", "Gull", "Ann", "Bob"]
  sayings = ["Peace, my child.", "Arr, ye dogs!", "Squawk! Amen!", "..."]
  plain = sample_script().texts()
  var script = sample_script(), lines = List<(Text, Text, Text)>()
  for (place, name, pose, saying) in edits.first_items(12) {
    at = Int(place) % (lines.size + 1)
    if place % 3 == 0 and at < lines.size {
      _ = lines.remove(at)
      script.splice(plain.size + at, 1, [])
    } else {
      line: (Text, Text, Text) = (
        names[name % names.size],
        names.get(Int(pose) % 7) else "if praying",
        sayings[saying % sayings.size],
      )
      lines.insert(at, line)
      script.splice(plain.size + at, 0, ["{line.0} (as {line.1}): {line.2}"])
    }
  }

  speaking = names[..3].map(name => Text(name)) + lines.map(line => line.0)
  undisguised = lines.filter(line => line.1 == line.0 or not speaking.has(line.1))
  model = Script.new(plain + undisguised.map(line => "{line.0}: {line.2}"))
  for name in names {
    probe = "{name}: Peace, ye dogs! Squawk."
    expect verdict_text(script, probe, none) == verdict_text(model, probe, none)
    expect script.has_lines(script.cast.speaker(name)) == speaking.has(name)
  }

  expect line_counts(script).filter(row => not row.ends_with(" 0"))
    == line_counts(model).filter(row => not row.ends_with(" 0"))
}

// What goes by who really speaks

test "forbidden words go by who really speaks" {
  var screen = sample_with(["Brine (as Ansel): Let us pray for the rum, my child."])
  screen.set_row(66, screen.texts()[65].replace("Brine", "Brine (as Ansel)"))
  expect screen.signs_of(66) == "✗" and screen.signs_of(72) == ""
  expect drawn_in(screen.press(""), paint.forbidden) == ["sorry", "bless", "amen"]

  var alone = sample_with(["Brine (as Ansel): Let us pray for the rum, my child."])
  expect alone.signs_of(72) == "" and alone.ranked_first() == "Ansel 98%"
}

test "a disguise that slips is marked, and is approved for who really speaks" {
  var screen = sample_with(["Brine [AS ansel]: Arr, weigh anchor, ye dogs!"])
  expect screen.signs_of(72) == "≈" and screen.press("").text().contains("Sounds more like Brine")
  _ = screen.press("a")
  expect screen.texts()[72] == "@approve Brine: Arr, weigh anchor, ye dogs!"
  expect screen.signs_of(72) == "✓" and screen.signs_of(73) == ""
}

test "the same words from the voice that's put on aren't a copy, and don't share an approval" {
  texts = List.filled_by(10, n => if n < 5 { "A: Arr {n}" } else { "B: Um {n}" })
  script = Script.new(texts + [Text("@approve B: Um 5"), Text("@approve A: Um 6")])
  review = review_row(script, "A (as B): Um 5", none) else panic("A speaks")
  expect review.verdict is :ranked(_) and not review.is_approved
  expect review_row(script, "A (as B): Um 6", none)?.is_approved == true
  expect review_row(script, "A (as B): Arr 1", none)?.verdict == :too_few_lines(4)
}
