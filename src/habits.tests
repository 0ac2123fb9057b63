// Gives the last word, the stop and the length of each sentence.
fn sentences(said: Str) -> Text {
  clues(said)
    .filter_map(clue => match clue.habit {
      :last_word(key) => "{key}"
      :stop(stop) => "{stop.title}"
      :length(length) => "{length.title}"
      else => none
    })
    .join(" ")
}

test "each sentence has a last word, a stop and a length" {
  expect sentences("Arr! Where be the rum, Matey?!") == "arr ! 1-3 matey ? 4-6"
  expect sentences("Well... I—I never meant to—") == "well … 1-3 to — 4-6"
  expect sentences("one two three four five six seven") == "seven no mark 7-10"
  expect sentences("行くぞ。いいか？") == "ぞ . 1-3 か ? 1-3"
  expect sentences("...") == ""
}

test "a title or a decimal point doesn't end a sentence" {
  expect sentences("Mr. Gull owes 3.5 crowns.") == "crowns . 4-6"
}

test "a word counts once in a line, and a sentence each time" {
  habits = counted("Ho, ho! Ho, rum!")
  times = habits.count(habit => habit == :word("ho"))
  expect times == 1 and habits.count(habit => habit is :any_word) == 2
  expect habits.count(habit => habit == :stop(:exclamation)) == 2
  expect habits.count(habit => habit is :any_sentence) == 2
}

test "a line's clues lie within it" (said: Text) {
  expect clues(said).all(clue => said.slice(clue.start, clue.end) is not none)
}
