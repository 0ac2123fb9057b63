import ./paint
import ./samples { pirate, priest, saltmarsh }
import ./screens { Screen, down, drawn_in, end }
import ./script { Script, problems, sample_script }

fn marked(phrase: Str, said: Str) -> List<Text> {
  found = marks([Rule.new(:forbidden, pirate, phrase)], pirate, words.split_finely(said))
  found.map(mark => Text(said[mark.start..mark.end]))
}

// Finding the uses

test "every use is marked, in any case and beside any punctuation" {
  expect marked("amen", "Amen, _AMEN_...a\u{ad}men-amen") == ["Amen", "AMEN", "a\u{ad}men", "amen"]
  expect marked("god", "God’s teeth, 'god'!") == ["God", "god"]
  expect marked("ain't", "It ain’t so") == ["ain’t"]
  expect marked("神様", "ああ神様だ") == ["神様"]
}

test "a word inside a longer one isn't a use" {
  expect marked("amen", "Make amends for the lament.").is_empty()
  expect marked("we'll", "Well, well.").is_empty()
}

test "a phrase is marked as a whole, even where two uses overlap" {
  expect marked("my child", "My  child, my dear child, my") == ["My  child"]
  expect marked("ho ho", "Ho, ho ho") == ["Ho, ho", "ho ho"]
}

test "a word is forbidden only to its own character" {
  expect marks([Rule.new(:forbidden, pirate, "amen")], priest, words.split_finely("Amen."))
    .is_empty()
}

test "a catchphrase is borrowed unless the speaker has it too" {
  said = "Fair winds, matey!"
  var rules: List<Rule> = [Rule.new(:catchphrase, pirate, "fair winds")]
  var found = marks(rules, priest, words.split_finely(said))
  expect found[0].is_borrowed(priest, found) and not found[0].is_borrowed(pirate, found)

  rules.push(Rule.new(:catchphrase, priest, each("fair winds", "fair winds matey")))
  found = marks(rules, priest, words.split_finely(said))
  expect found.size == 2 and not found.any(mark => mark.is_borrowed(priest, found))
}

test "a word that's planted in any text is marked" (before: Text, after: Text) {
  found = marks(
    [Rule.new(:forbidden, pirate, "amen")],
    pirate,
    words.split_finely("{before} Amen {after}"),
  )
  expect found.any(mark => mark.start == before.size + 1 and mark.end == before.size + 5)
}

test "a word is marked when it's drawn out, in half-width kana, or with a Turkish capital" {
  (phrase, said, use) = each(
    ("すげー", "すげーー！", "すげー"),
    ("サーバー", "サーバーAだ", "サーバー"),
    ("バカ", "ﾊﾞｶだ", "ﾊﾞｶ"),
    ("iblis", "İblis!", "İblis"),
  )
  expect marked(phrase, said) == [use]
}

// Declarations in a script

test "a forbidden word is a problem for a favorite word, and for a character with no verdict" {
  var script = sample_script()
  script.splice(script.rows.size, 0, ["@forbid gull: squawk", "@forbid Brine: arr"])
  found = problems(script)
  expect found.count(row => row.starts_with("Gull: Squawk") and row.ends_with("forbidden")) == 3
  expect found.count(row => row.starts_with("Brine: Arr") and row.ends_with("forbidden")) == 4
}

test "a declaration that can't take effect is a problem" {
  expect problems(Script.new(["@forbid Brin: amen", "@forbid Brine", "Brine: Amen."]))
    == ["@forbid Brin: am: silent_character", "@forbid Brine: bad_declaration"]
}

test "a declaration works at the top of a chapter that was joined on with its byte order mark" {
  script = Script.new(["Pip: Hello?", "\u{feff}@forbid Brine: amen", "Brine: Amen."])
  expect problems(script) == ["Brine: Amen.: forbidden"]
}

test "a semicolon separates forbidden words" {
  var screen = Screen("@forbid Brine: amen; bless\nBrine: Amen!\nBrine: Bless me.")
  expect drawn_in(screen.press(""), paint.forbidden) == ["Amen", "Bless"]
}

test "an Arabic comma separates forbidden words" {
  expect Script.new(["@forbid A: آمين، بارك", "A: آمين"]).problem(1) == :forbidden
}

test "the marks follow a declaration as it's rewritten, deleted and brought back" {
  var screen = Screen("A: rum and gin\nB: Rum and Gin\n@forbid A: rum")
  frame = screen.press(end)
  expect drawn_in(frame, paint.forbidden) == ["rum"] and frame.text().contains("✗ A: rum")
  expect drawn_in(screen.press("\r\x15@forbid b: gin\r"), paint.forbidden) == ["Gin"]
  expect not screen.press("d").text().contains("✗")
  expect screen.press("u").text().contains("✗ B: Rum")
}

// The marks on the screen

test "forbidden words are marked in every row, selected or not, and over a catchphrase" {
  var screen =
    Screen("@forbid A: amen\n@catchphrase B: amen to that\nA: Amen to that\nB: amen\nA: AMEN, amen")
  frame = screen.press(each("", down, end))
  expect drawn_in(frame, paint.forbidden) == ["Amen", "AMEN", "amen"]
}

test "a forbidden word is marked straight after a game's line break, which is shown as typed" {
  var screen = Screen("@forbid Brine: amen\nBrine: Hold.\\nAmen to that.")
  frame = screen.press("")
  expect drawn_in(frame, paint.forbidden) == ["Amen"]
  expect frame.text().contains(`Brine: Hold.\nAmen to that.`)
}

const banned = ["amen", "AMEN", "ａｍｅｎ", "my, child", "神様", "Cafe\u{301}"]

const allowed = [
  "amends", "the Light", "child", "salt and thunder", "é😀", "3:00", "#revisit", "(aside)",
]

const gaps = [" ", ". ", "—", "! ", "\t", " “", "\u{3000}"]

const labels = ["Brine: ", "  **BRINE** (amen)：", "Gull:", "Newcomer:  "]

test "just the forbidden words are red, at any width, in the script, a list or a draft" (
  picks: List<(Bool, u8, u8)>,
  label: u8,
  width: u8,
) {
  var row = Text(labels[label % labels.size]), expected = ""
  for (is_use, word, gap) in picks.first_items(12) {
    said = if is_use { banned[word % banned.size] } else { allowed[word % allowed.size] }
    row.add(said + gaps[gap % gaps.size])
    if is_use { expected.add(said) }
  }

  // The first line is selected, and blank rows keep the sample's own forbidden words out of sight.
  declared =
    ["Brine", "Gull", "Newcomer"].map(name => "@forbid {name}: amen, my child, 神様, café\n")
  lines = saltmarsh.replace("@forbid", "#")
  var screen = Screen(
    "Pip: Um.\n{row} #revisit\n{"\n".repeat(40)}{lines}{declared.join("")}",
    (40 + Int(width) % 80, 40),
  )
  for keys in ["", "j", "3", "\r\r"] {
    red = drawn_in(screen.press(keys), paint.forbidden).join("")
    expect red.replace(" ", "") == expected.replace(" ", "")
  }
}
