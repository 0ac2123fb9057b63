// The cast's page.
import ./screens { Screen, end, sample }
import ./script { sample_script }

test "4 shows the cast, beginning at the current speaker" {
  var screen = sample()
  text = screen.press("j4").text()
  expect text.contains("damn · rum")
    and text.contains("light")
    and text.contains("Sentence endings")
  expect screen.press(end).text().contains("Too few lines to learn from: 3 of 5")
  var empty = Screen("")
  expect empty.press("4jk").text().contains("Nobody has spoken")
}

test "a portrait has the character's own habits" {
  script = sample_script()
  brine = script.portrait(script.cast.speaker("Brine")) else panic("Brine has enough lines")
  expect brine.words[..3].has("ye") and not brine.words.has("the") and brine.last_words.has("matey")
  expect brine.stops.max_by(((_, count)) => count)?.0 == :exclamation
  expect brine.lengths.sum(((_, count)) => count) == brine.sentence_count
  expect script.portrait(script.cast.speaker("Gull")) is none
}
