// The help, and the questions that c and f ask.
import ./paint
import ./samples { rows_of, saltmarsh }
import ./screens { Screen, drawn_in, escape }

// The help

test "the help fits an ordinary terminal, and no key gets past it" {
  var screen = Screen("A: Hi", (80, 24))
  expect screen.press("").text().contains("? help")
  expect screen.press("?d").text().contains("close")
  expect not screen.press(escape).text().contains("close") and screen.texts() == ["A: Hi"]
}

test "the help explains approvals, disguises and a list's keys, and a list points to it" {
  var screen = Screen(saltmarsh, (80, 24))
  expect screen.press(each("", "2", "/a\r")).text().contains("? help")
  expect screen.press("?")
    .text()
    .contains(each("approve a line", "✓", "disguise", "w = #", "close"))
}

test "the help explains rows that run on, and all of it fits an ordinary terminal" {
  var screen = Screen("A: Hi", (80, 24))
  text = screen.press("?").text()
  expect ["↑ ↓ j k", "runs on", "sign is on the first", "its speaker.", "close"].all(
    part => text.contains(part)
  )
}

// Declaring a rule

test "f and c declare rules for the speaker, which take effect at once" {
  var screen = Screen("A: Well, rum for me!\nB: Well met.")
  expect drawn_in(screen.press("frum, ME\r"), paint.forbidden) == ["rum", "me"]
  expect screen.press("jcwell\rk").text().contains("“well” is B's catchphrase")
  expect screen.texts()[..2] == ["@forbid A: rum, ME", "@catchphrase B: well"]
  expect drawn_in(screen.press("uu"), paint.forbidden).is_empty()
}

test "a new rule goes below the rows at the top that begin with @, and the line stays selected" {
  (first, expected) = each(
    ("@forbid A: x", "@forbid A: x|@forbid A: y|A: x y"),
    (" @forbid A: x", "@forbid A: y| @forbid A: x|A: x y"),
  )
  var screen = Screen("{first}\nA: x y")
  expect screen.press("fy\r").text().contains("▸3") and screen.texts() == rows_of(expected)
}

test "a rule needs a speaker and a word" {
  var screen = Screen("A: Hi\n# Act")
  expect screen.press("f!!\r").text().contains("Not added")
  expect screen.press("jf").text().contains("First select") and screen.texts().size == 2
}

test "a pasted list of forbidden words, with one on each line, forbids each of them" {
  var screen = Screen("A: Amen, and bless you.")
  frame = screen.press("f\x1b[200~amen\nbless\n\x1b[201~\r")
  expect drawn_in(frame, paint.forbidden) == ["Amen", "bless"]
}

test "however a list of forbidden words is separated, each is marked where it's used alone" {
  gap = each(
    "\n",
    "\r\n",
    "\r",
    "\n\n",
    ",\n",
    ",",
    "，",
    "、",
    "､",
    "﹐",
    "﹑",
    "،",
    "՝",
    "፣",
    "၊",
  )
  list = ["amen", "my child", "神様"].join(gap + each("", " "))
  var screen = Screen("A: 神様! Well, my child. Say amen.")
  frame = screen.press("f\x1b[200~{list}\x1b[201~\r")
  expect drawn_in(frame, paint.forbidden) == ["神様", "my child", "amen"]
  expect screen.texts().size == 2 and not screen.texts()[0].has('\n')
}
