// The cast's page.
import ./screens { Screen, end, sample }

test "4 shows the cast, beginning at the current speaker" {
  var screen = sample()
  text = screen.press("j4").text()
  expect text.contains("damn · rum")
    and text.contains("light")
    and text.contains("Sentence endings")
  expect screen.press(end).text().contains("Too few lines to learn from: 3 of 5")
  var empty = Screen("")
  expect empty.press("4jk").text().contains("Nobody has spoken")
}
