// What the panel beside the current row says.
import ./screens { Screen, end, sample, sample_with }

test "the first line is selected and ranked" {
  var screen = sample()
  text = screen.press("").text()
  expect text.contains("Sounds like Brine") and text.contains("▸Brine")
}

test "a character with too few lines has no ranking on the screen" {
  var screen = sample()
  text = screen.press(end + "\x1b[A").text()
  expect text.contains("No verdict. Gull has 2 other lines") and not text.contains("%")
}

test "a selected row is judged by all the other rows, wherever it is" {
  var screen = Screen("Gull: One!\nPip: Um.\nGull: Two!\nGull: Three!\nGULL: Three!")
  for keys in ["", "jj", "j", "j"] {
    expect screen.press(keys).text().contains("has 2 other lines")
  }
}

test "a line that nobody leads on is too close to call" {
  var screen = sample_with(["Brine: The boat."])
  expect screen.signs_of(72) == "" and screen.panel_text().starts_with("Too close to call")
  expect screen.ranking() == ["Vesper 44%", "Pip 27%", "Ansel 19%", "Brine 10%"]
}

test "it explains a line that has no words, and a declaration that has no effect" {
  kinds = "@forbid Name: word, word @catchphrase Name: words @approve Name: what they say"
  (row, sign, explanation) = each(
    ("Brine: ...", "", "No words to go by."),
    ("@forbid Brin: amen", "?", "Brin has no lines. Is the name spelled right?"),
    ("@forbid Brine", "?", "Write one of these: {kinds}"),
  )
  var screen = sample_with([row])
  expect screen.signs_of(72) == sign and screen.panel_text() == explanation
}

test "there's no verdict until somebody else has enough lines" {
  var screen = Screen.of_rows(
    List.filled_by(6, n => "Brine: Arr {n}!") + List.filled_by(4, n => "Pip: Um {n}?")
  )
  expect screen.panel_text() == "No verdict. Nobody else has 5 lines yet."
}

test "a ranking shows the five likeliest, and then the speaker" {
  texts = "A B C D E F G".words().list().flat_map(name => {
    List.filled_by(5, n => "{name}: {name.lower_ascii().repeat(2)} {n}.")
  })

  var screen = Screen.of_rows(texts + [Text("G: aa bb cc dd ee ff.")])
  expect screen.press(end).text().contains("▸G")
  expect screen.ranking() == ["A 16%", "B 16%", "C 16%", "D 16%", "E 16%", "G 3%"]
}
