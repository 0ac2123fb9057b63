// A line is judged without its copies, and they count as one.
import ./screens { end, sample_with, sidebar_of }
import ./script { Script, review_row, sample_script, variant, verdict_text }

// No copy excuses a line

test "neither a copy of a line nor the version that's being rewritten vouches for it" {
  stray = "Brine: Let us pray for mercy."
  plain = sample_script()
  var script = sample_script()
  script.splice(0, 0, [stray, "BRINE (again): Let us pray for mercy. #revisit"])
  expect verdict_text(script, stray, 0) == verdict_text(plain, stray, none)

  rewritten = each("Brine: Let us pray for mercy, lass.", "Ansel: Let us pray for mercy.")
  expect verdict_text(script, rewritten, 0) == verdict_text(plain, rewritten, none)
}

test "however its copies are written, a line is judged as if there were none" (
  seeds: List<u8>,
  own_seed: u8,
) {
  said = "the ledger doesn't require a precise audit"
  plain = sample_script()
  var script = sample_script()
  stray = "Pip: {variant(said, own_seed)}"
  script.splice(0, 0, [stray] + seeds.first_items(8).map(seed => "PIP: {variant(said, seed)}"))
  expect verdict_text(script, stray, each(some(Size(0)), none)) == verdict_text(plain, stray, none)

  rewritten = each("Pip: The ledger is precise.", "Brine: {said}")
  expect verdict_text(script, rewritten, 0) == verdict_text(plain, rewritten, none)
}

test "a stray line isn't excused by copies that are capitalized or punctuated differently" {
  stray = "Pip: The quarterly ledger requires a precise audit."
  var alone = sample_with([stray])
  var with_copies = sample_with([
    "Pip: The quarterly ledger requires a precise audit!",
    "PIP: the quarterly ledger, requires a precise audit...",
    stray,
  ])

  shown = sidebar_of(with_copies.press(end))
  expect shown.any(row => row.contains("Sounds more like Vesper"))
  expect shown.any(row => row.contains("Vesper") and row.contains(" 99%"))
  expect shown == sidebar_of(alone.press(end))
}

test "a line isn't excused by copies with punctuation or a space inside a word" {
  lines = ["Goodbye", "Good bye", "Good-bye"].map(word => {
    "Brine: {word}, little one, and sleep in peace."
  })

  var screen = sample_with([lines[0], lines[1], lines[2]]), alone = sample_with([lines[2]])
  expect [72, 73, 74].all(number => screen.signs_of(number) == "≈")
  shown = sidebar_of(screen.press(end))
  expect screen.ranked_first() == "Ansel 93%" and shown == sidebar_of(alone.press(end))
  expect shown.any(row => row.contains("Brine") and row.contains(" 1%"))
  expect screen.app.script().speaking_cast().has((screen.app.script().cast.speaker("Brine"), 18))

  _ = screen.go_to(each(72, 73, 74))
  _ = screen.press("a")
  expect [72, 73, 74].all(number => screen.signs_of(number) == "✓")
}

test "a line isn't excused by a copy whose apostrophe is typed another way" {
  var screen = sample_with(["Brine: Let´s pray, my child.", "Brine: Let's pray, my child."])
  expect screen.signs_of(73) == "≈" and screen.ranked_first() == "Ansel 90%"
}

// Copies count once toward the 5

test "lines count as one just if they have the same speaker and letters, in the same order" (
  picks: List<(u8, u8)>,
  deleted_count: u8,
) {
  lines = [("A", "now here"), ("A", "here now"), ("A", "nowhere"), ("A", "now"), ("B", "now here")]
  chosen = picks.first_items(20).map(((pick, seed)) => (lines[pick % lines.size], seed))
  var script = Script.new(chosen.map((((name, said), seed)) => "{name}: {variant(said, seed)}"))
  first_kept = Int(deleted_count) % (chosen.size + 1)
  script.splice(0, first_kept, [])

  kept = chosen[first_kept..].map(pair => pair.0).filter(line => line.0 == "A")
  by_a = Set.of(kept.map(line => line.1.replace(" ", "")))
  expect review_row(script, "A: Now, here!", none)?.verdict
    == :too_few_lines(by_a.count(letters => letters != "nowhere"))
  expect review_row(script, "A: Hello.", none)?.verdict == :too_few_lines(by_a.size)
}

test "copies count as one line toward the 5" {
  var screen = sample_with(["Gull: Arr.", "Gull: Arr!", "Gull: ARR?", "Gull: Hello there."])
  expect screen.press(end).text().contains("No verdict. Gull has 4 other lines")
}

test "O.K. and OK count once toward the 5" {
  var screen = sample_with(["Gull: Cracker!", "Gull: O.K.", "Gull: OK"])
  expect screen.press(end).text().contains("No verdict. Gull has 4 other lines")
}
