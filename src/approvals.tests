// Approving a line that sounds like someone else.
import ./paint
import ./samples { stray_approval, stray_words }
import ./screens { Screen, drawn_in, sample, sample_with, with_row_61_broken }
import ./script { Problem, Script, problems, review_row, sample_script, variant, verdict_text }

// What an approval covers

test "an approved line shows ✓ and its ranking, and isn't a line to check" {
  var screen = sample_with([stray_approval])
  expect screen.signs_of(61) == "✓" and screen.ranked_first() == "Ansel >99%"
  expect screen.press("").text().contains("This line is approved")
  expect screen.signs_of(72) == "" and screen.to_check() == [65, 66, 67]
  (from, key, to) = each((60, "n", 65), (62, "p", 67))
  _ = screen.go_to(from)
  _ = screen.press(key)
  expect screen.app.selected + 1 == to
}

test "an approval covers a copy of the line, but no other words or speaker" {
  var screen = sample_with([stray_approval])
  screen.set_row(
    61,
    "BRINE (softly): let us tread gently here; for there is peace in this place, my child! #revisit",
  )
  expect screen.signs_of(61) == "⚑✓"
  screen.set_row(61, each("Brine: {stray_words.replace("tread", "walk")}", "Pip: {stray_words}"))
  expect screen.signs_of(61) == "≈" and screen.signs_of(72) == "?"
  expect screen.press("").text().contains("This approves nothing")
  expect screen.to_check() == [61, 65, 66, 67, 72]
}

test "a draft is checked again as soon as its words aren't those that were approved" {
  var screen = sample_with([stray_approval])
  _ = screen.go_to(61)
  expect screen.press("\r!").text().contains("▸61  ✓")
  expect screen.press(" Go").text().contains("▸61  ≈")
}

test "a forbidden word is marked in an approved line" {
  var screen = sample_with([stray_approval])
  _ = screen.go_to(61)
  expect drawn_in(screen.press("fpeace\r"), paint.forbidden).has("peace")
  expect screen.signs_of(62) == "✗" and screen.to_check().has(62)
}

test "an approval changes nothing but the ≈ of that speaker saying those words" (
  picks: List<(u8, u8, u8, u8)>,
) {
  names = ["Brine", "Ansel", "Vesper", "Nobody"]
  sayings = ["peace my child", "my child peace", "peace my", "salt and thunder", "sorry amen"]
  var lines = List<(Text, Text)>(), approved = List<(Text, Text)>(), declared = List<Text>()
  var texts = List<Text>()
  for (kind, name, saying, seed) in picks.first_items(12) {
    line: (Text, Text) = (names[name % names.size], sayings[saying % sayings.size])
    if kind % 2 == 0 {
      lines.push(line)
      texts.push("{line.0} [low]: {variant(line.1, seed)}")
    } else {
      approved.push(line)
      declared.push("@approve {line.0.upper_ascii()}: {variant(line.1, seed)}")
    }
  }

  plain = Script.new(texts + sample_script().texts())
  var script = copy plain
  script.splice(0, 0, declared)
  for at, text in plain.texts() {
    is_covered = lines.get(at) is some(line) and approved.has(line)
    is_hidden = is_covered and plain.problem(at) != :forbidden
    place = at + declared.size
    expect script.problem(place) == if is_hidden { none } else { plain.problem(at) }
    expect (review_row(script, text, place)?.is_approved == true) == is_covered
    expect verdict_text(script, text, place) == verdict_text(plain, text, at)
  }

  for at, line in approved {
    expect script.problem(at) == if lines.has(line) { none } else { some(Problem.idle_approval) }
  }

  script.splice(0, declared.size, [])
  expect problems(script) == problems(plain)
}

test "an approval for a name that isn't in the cast doesn't cover another newcomer" {
  script = Script.new(["@approve Ann: Hello."])
  expect review_row(script, "Bob: Hello.", none)?.is_approved == false
  expect review_row(script, "Ann: Hello.", none)?.is_approved == true
}

// The key a

test "a adds an approval at the end, and takes it out again" {
  var screen = sample()
  before = screen.texts()
  _ = screen.press(each("na", "2a", "/tread\ra"))
  expect screen.texts() == before + [Text(stray_approval)] and screen.app.selected == 60
  expect screen.press("").text().contains("▸61  ✓")
  expect screen.press("a").text().contains("▸61  ≈") and screen.texts() == before
}

test "a says why it changes nothing on a row that isn't marked ≈" {
  (number, reason) = each((66, "forbidden word"), (9, "isn't marked ≈"), (7, "nobody speaks"))
  var screen = sample()
  _ = screen.go_to(number)
  expect screen.press("a").text().contains(reason) and screen.texts() == sample().texts()
  var empty = Screen("")
  expect empty.press("a").text().contains("nobody speaks")
}

test "a borrowed catchphrase can be approved, and undo and redo stay at the line" {
  var screen = sample()
  _ = screen.go_to(67)
  for (key, sign) in [("a", "✓"), ("u", "≈"), ("U", "✓")] {
    text = screen.press(key).text()
    expect text.contains("▸67  {sign}") and text.contains("“salt and thunder” is Brine's")
  }
}

test "a takes out the approval of a line that has a forbidden word" {
  var screen = sample_with(["@forbid Brine: peace", stray_approval])
  expect screen.signs_of(61) == "✗"
  expect screen.press("a").text().contains("▸61  ✗") and screen.texts().size == 72
}

test "an open list keeps an approved row until it's opened again" {
  var screen = sample()
  expect screen.press("2a").text().contains("▸61  ✓") and screen.listed() == [61, 65, 66, 67]
  _ = screen.press("2")
  expect screen.listed() == [65, 66, 67]
}

test "a takes out every row that approves the line as one edit, and a list follows its rows" (
  picks: List<u8>,
  start: u8,
) {
  approving = ["@approve A: Hi there.", "@APPROVE a (low): hi, there! #revisit"]
  stock = approving[..] + ["@approve B: Hi there.", "@approve A: Hi.", "B: Hi there.", "# Act", ""]
  var before = picks.first_items(12).map(pick => Text(stock[pick % stock.size])) + [Text(stock[0])]
  line = Int(start) % (before.size + 1)
  before.insert(line, "A: Hi there.")
  after = before.filter(text => not approving.has(text))

  var screen = Screen.of_rows(before)
  _ = screen.go_to(before.size)
  _ = screen.press("/there\r")
  _ = screen.go_to(line + 1)
  _ = screen.press("a")
  expect screen.texts() == after and after[screen.app.selected] == "A: Hi there."
  expect screen.listed().map(number => after[number - 1])
    == after.filter(text => text.contains("there"))
  _ = screen.press("1")
  expect screen.app.selected == after.size - 1
  _ = screen.press("u")
  expect screen.texts() == before and screen.app.selected == line
  _ = screen.press("U")
  expect screen.texts() == after and after[screen.app.selected] == "A: Hi there."
}

test "whatever a line says, a approves just that line" (text: Text) {
  label = each("A", "**a** (low: very)", "［A］", "A [sad :(]", "\u{feff} ???")
  said = "Ahoy " + text.replace("\n", "") + each("", " #revisit #revisit", " #revisit\u{3000}")
  var screen = Screen.of_rows(["@catchphrase B: ahoy", "B: Hi.", "{label}: {said}", "A: Ahoy B"])
  _ = screen.press("na")
  expect screen.texts().size == 5 and not rows.has_tag(screen.texts()[4])
  expect screen.app.script().problem(2) is none and screen.app.script().problem(4) is none
}

test "a adds no row that would approve other words" {
  var screen = Screen("@catchphrase B: ahoy\nB: Hi.\n［A (x］): Ahoy ］ there: you.")
  expect screen.press("na").text().contains("Not approved") and screen.texts().size == 3
}

test "a approves the whole speech from any of its rows, and takes that back" {
  var screen = with_row_61_broken()
  before = screen.texts()
  _ = screen.go_to(62)
  expect screen.press(each("a", "/this place\ra")).text().contains("Approved, in row 73")
  _ = screen.press("1")
  expect screen.texts() == before + [Text(stray_approval)]
  expect screen.signs_of(61) == "✓" and screen.signs_of(73) == "" and screen.signs_of(62) == ""
  _ = screen.press("a")
  expect screen.texts() == before and screen.signs_of(61) == "≈"
}
