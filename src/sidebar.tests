// What the panel beside the current row says.
import ./screens { Screen, end, sample }

test "the first line is selected and ranked" {
  var screen = sample()
  text = screen.press("").text()
  expect text.contains("Sounds like Brine") and text.contains("▸Brine")
}

test "a character with too few lines has no ranking on the screen" {
  var screen = sample()
  text = screen.press(end + "\x1b[A").text()
  expect text.contains("No verdict. Gull has 2 other lines") and not text.contains("%")
}

test "a selected row is judged by all the other rows, wherever it is" {
  var screen = Screen("Gull: One!\nPip: Um.\nGull: Two!\nGull: Three!\nGULL: Three!")
  for keys in ["", "jj", "j", "j"] {
    expect screen.press(keys).text().contains("has 2 other lines")
  }
}
