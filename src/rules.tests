const pirate = 0
const priest = 1

fn marked(phrase: Str, said: Str) -> List<Text> {
  found = marks([Rule.new(:forbidden, pirate, phrase)], pirate, words.split_finely(said))
  found.map(mark => Text(said[mark.start..mark.end]))
}

test "every use is marked, in any case and beside any punctuation" {
  expect marked("amen", "Amen, _AMEN_...a\u{ad}men-amen") == ["Amen", "AMEN", "a\u{ad}men", "amen"]
  expect marked("god", "God’s teeth, 'god'!") == ["God", "god"]
  expect marked("ain't", "It ain’t so") == ["ain’t"]
  expect marked("神様", "ああ神様だ") == ["神様"]
}

test "a word inside a longer one isn't a use" {
  expect marked("amen", "Make amends for the lament.").is_empty()
  expect marked("we'll", "Well, well.").is_empty()
}

test "a phrase is marked as a whole, even where two uses overlap" {
  expect marked("my child", "My  child, my dear child, my") == ["My  child"]
  expect marked("ho ho", "Ho, ho ho") == ["Ho, ho", "ho ho"]
}

test "a word is forbidden only to its own character" {
  expect marks([Rule.new(:forbidden, pirate, "amen")], priest, words.split_finely("Amen."))
    .is_empty()
}

test "a catchphrase is borrowed unless the speaker has it too" {
  said = "Fair winds, matey!"
  var rules: List<Rule> = [Rule.new(:catchphrase, pirate, "fair winds")]
  var found = marks(rules, priest, words.split_finely(said))
  expect found[0].is_borrowed(priest, found) and not found[0].is_borrowed(pirate, found)

  rules.push(Rule.new(:catchphrase, priest, each("fair winds", "fair winds matey")))
  found = marks(rules, priest, words.split_finely(said))
  expect found.size == 2 and not found.any(mark => mark.is_borrowed(priest, found))
}

test "a word that's planted in any text is marked" (before: Text, after: Text) {
  found = marks(
    [Rule.new(:forbidden, pirate, "amen")],
    pirate,
    words.split_finely("{before} Amen {after}"),
  )
  expect found.any(mark => mark.start == before.size + 1 and mark.end == before.size + 5)
}

test "a word is marked when it's drawn out, in half-width kana, or with a Turkish capital" {
  (phrase, said, use) = each(
    ("すげー", "すげーー！", "すげー"),
    ("サーバー", "サーバーAだ", "サーバー"),
    ("バカ", "ﾊﾞｶだ", "ﾊﾞｶ"),
    ("iblis", "İblis!", "İblis"),
  )
  expect marked(phrase, said) == [use]
}
