import random
import ./paint
import ./samples { saltmarsh }
import ./screens { Screen, drawn_in }

// The tests of copies, approvals, disguises and speeches use these helpers too.

pub fn sample_script() -> Script { Script.new(saltmarsh.lines().map(row => Text(row))) }

pub fn problems(script: Script) -> List<Text> {
  List.filled_by(script.rows.size, at => at).filter_map(at => {
    problem = match try script.problem(at) {
      :borrowed(owner) => "borrowed from {script.cast.names[owner]}"
      :sounds_like(other, _) => "like {script.cast.names[other]}"
      other => "{other}"
    }

    "{script.rows[at].text.first_bytes(16)}: {problem}"
  })
}

// Reviews a speech of one row, in place of the row at `replacing`, or else as a new row.
pub fn review_row(script: Script, text: Str, replacing: Size?) -> Review? {
  script.review(text, [], if replacing is some(at) { Span.one_row(at) } else { Span.above(0) })
}

// Gives the verdict by name, since two scripts may number their casts differently.
pub fn verdict_text(script: Script, text: Str, replacing: Size?) -> Text {
  review = review_row(script, text, replacing) else return "no speaker"
  :ranked(ranking) = review.verdict else return "{review.verdict}"
  shares = ranking.guesses.map(guess => {
    "{script.cast.names[guess.speaker]} {guess.share.to_fixed(6)}"
  })

  shares.sorted().join(", ")
}

pub fn line_counts(script: Script) -> List<Text> {
  script.speaking_cast().map(((speaker, count)) => "{script.cast.names[speaker]} {count}").sorted()
}

// Writes the words in the cases, and with the spaces and marks between them, that `seed` picks.
pub fn variant(said: Str, seed: u8) -> Text {
  gaps = [" ", "   ", ", ", "! ", "... ", "?", "—", " “", "' ", "\t", "。", "-"]
  var rng = random.new(seed), text = ""
  for word in said.words() {
    spellings: [Text] = [
      word,
      word.upper_ascii(),
      "*{word}*",
      word.replace("'", "’"),
      word.replace("'", ""),
    ]
    text.add(spellings[rng.below(spellings.size)] + gaps[rng.below(gaps.size)])
  }

  text
}

// Judging a line

test "the sample's stray lines are found, and no others" {
  expect problems(sample_script()) == [
    "Brine: Let us tr: like Ansel",
    "Vesper: Um, sorr: forbidden",
    "Brine: May the L: forbidden",
    "Ansel: Salt and : borrowed from Brine",
  ]
}

test "each line gets the verdict that it would if it had never been written" {
  whole = sample_script()
  for at, row in whole.rows {
    var without = whole.texts()
    _ = without.remove(at)
    expect verdict_text(whole, row.text, at) == verdict_text(Script.new(without), row.text, none)
  }
}

test "a character's own line doesn't count toward having enough" {
  texts = List.filled_by(11, n => if n < 5 { "Gull: Squawk {n}!" } else { "Pip: Um {n}?" })
  script = Script.new(texts + [texts[1]])
  expect review_row(script, texts[0], 0)?.verdict == :too_few_lines(4)
  expect review_row(script, "Gull: Um?", none)?.verdict is some(:ranked(_))
  expect review_row(script, "Stranger: Um?", none)?.verdict == :too_few_lines(0)
}

test "after any edits, it judges as it would if it were read afresh" (edits: List<(u8, u8, u8)>) {
  pool = sample_script().texts()
  var script = Script.new(pool), texts = copy pool
  for (place, count, source) in edits.first_items(10) {
    at = Int(place) % (texts.size + 1)
    removed = min(Int(count) % 4, texts.size - at)
    added = pool[Int(source) % pool.size..].first_items(Int(source) % 3)
    script.splice(at, removed, added)
    texts = texts[..at] + added + texts[at + removed..]
  }

  fresh = Script.new(texts)
  expect script.texts() == texts and problems(script) == problems(fresh)
  for at, text in texts {
    expect verdict_text(script, text, at) == verdict_text(fresh, text, at)
  }
}

// Lines that have no words

test "no line sounds like a hero who has never said a word" {
  var script = sample_script()
  script.splice(0, 0, ["...", "!", "?", "...!", "...?", "!!"].map(said => "Hero: {said}"))
  mixed = "Brine: Is the Light, like, precise, ye dogs? Um, my child, the cost. Aye! Crowns, rum."
  expect not verdict_text(script, mixed, none).contains("Hero")
  expect review_row(script, "Hero: Hello.", none)?.verdict == :too_few_lines(0)
}

test "lines that have no words change nobody's verdict" (added: List<(u8, u8)>) {
  names = ["Hero", "Gull", "Brine"]
  marks = ["", "...", "!", "?", "—", "♪", "😀", "…!"]
  plain = sample_script()
  var script = sample_script()
  script.splice(0, 0, added.first_items(40)
    .map(((name, mark)) => { "{names[name % names.size]}: {marks[mark % marks.size]}" }))

  for name in names {
    text = "{name}: Um, is that the rum?"
    expect verdict_text(script, text, none) == verdict_text(plain, text, none)
  }
}

test "a character who has no words is still in the cast, and can be given rules" {
  script = Script.new(["@forbid Hero: hello", "Hero: ..."])
  expect problems(script).is_empty() and script.speaking_cast() == [(0, 0)]
}

test "a character is in the cast for as long as they have a row, with words or without" (
  said: Text,
) {
  var script = Script.new(["A: {said}", "A: {said}"])
  for is_in_cast in [true, false] {
    script.splice(0, 1, [])
    expect script.has_lines(0) == is_in_cast and script.speaking_cast().is_empty() != is_in_cast
  }
}

// What's a name, and what's said

test "square brackets after a name hold a direction, and don't make a new character" {
  var screen =
    Screen("@forbid Brine: amen\nBrine [angry]: Amen!\nBrine [aside: amen]: Arr!\n[Brine: amen]")
  expect drawn_in(screen.press(""), paint.forbidden) == ["Amen"]
  expect screen.app.script().names_in_use() == ["Brine"]
}

test "a direction that has a colon in it isn't part of what's said" {
  script = Script.new(["@forbid Brine: bless", "Brine (aside: he won't bless them): Arr!"])
  expect script.problem(1) is none and script.rows[1].line?.said == "Arr!"
}

test "a game's line break does just what two spaces would, anywhere in a speech" (picks: List<u8>) {
  pieces = ["amen", "my", "child", "n", "神", "Mr", "3", ".", "!", "'", "\\", " ", "|", "|", "|"]
  text = "Brine: *{picks.first_items(20).map(pick => pieces[pick % pieces.size]).join("")}*"
  var script = sample_script()
  script.splice(0, 0, [
    "@forbid Brine: my child, 神",
    `@forbid Brine: 3\nn`,
    "@catchphrase Pip: n n",
  ])
  broken = review_row(script, text.replace("|", `\n`), none) else panic("Brine speaks")
  spaced = review_row(script, text.replace("|", "  "), none) else panic("Brine speaks")
  expect broken.marks == spaced.marks and broken.clues == spaced.clues
  expect broken.line.wording() == spaced.line.wording() and broken.verdict == spaced.verdict
}

test "a game's line break is a space in a declared phrase too, but not in a name" {
  script = Script.new([`@forbid A: my\nchild`, "A: My child.", `A\nB: Hi.`, "A B: Hi."])
  expect script.problem(1) == :forbidden and script.speaking_cast().size == 3
  expect Script.new([`@forbid A: \n`, "A: n"]).problem(0) == :bad_declaration
}

test "a number before a name, and symbols, remarks or markup in a phrase, are as README.md says" {
  expect Script.new(["Brine: Arr.", "12. Brine: Aye."]).speaking_cast().size == 2
  expect Script.new(["@forbid Brine: a$$", "Brine: A ship."]).problem(1) == :forbidden
  expect Script.new(["@forbid Brine: amen  // no priest", "Brine: Amen."]).problem(1) is none
  expect Script.new(["@forbid Brine: my child", "Brine: My <i>child</i>."]).problem(1) is none
}
