import ./corpus { Corpus, Line }
import ./rows
import ./rules { Rule }
import ./samples { parrot, pirate, priest }
import ./words

// Each pattern is said `count` times by the speaker at its position, with a new number for its #.
fn corpus_of(patterns: [(Str, Int)]) -> Corpus {
  var corpus = Corpus.new()
  for speaker, (pattern, count) in patterns {
    for n in 0..count {
      corpus.learn(Line { speaker, said: pattern.replace("#", "{n}") })
    }
  }

  corpus
}

fn evidence_for(corpus: Corpus, said: Str) -> Counts {
  corpus.evidence(habits_to_ask(habits.clues(said)), [])
}

fn verdict_on(corpus: Corpus, speaker: Speaker, said: Str, declared: [Rule] = []) -> Verdict {
  judge(
    evidence_for(corpus, said),
    speaker,
    habits.clues(said),
    rules.marks(declared, speaker, words.split_finely(said)),
  )
}

fn ranking_of(corpus: Corpus, speaker: Speaker, said: Str, declared: [Rule] = []) -> Ranking {
  :ranked(ranking) = verdict_on(corpus, speaker, said, declared) else panic("there's no ranking")
  ranking
}

test "a favorite word, an ending or a length is each enough to tell two characters apart" {
  (by_pirate, by_priest, said) = each(
    ("rum # now.", "faith # now.", "Faith is all."),
    ("# sea, lad.", "lad, # sea.", "The sea."),
    ("Go # now!", "Go # now...", "Well..."),
    ("Go # now.", "Go # a b c d e now.", "One two three four five six seven."),
  )
  corpus = corpus_of([(by_pirate, 8), (by_priest, 8)])
  expect ranking_of(corpus, pirate, said).suspect == priest
  expect ranking_of(corpus, priest, said).suspect is none
}

test "the shares follow from the counts" {
  // Each would be expected to say "faith" 3 times, so the lifts are 7/4 and 1/4.
  ranking = ranking_of(corpus_of([("rum # now.", 6), ("faith # now.", 6)]), pirate, "Faith now.")
  shares = ranking.guesses.map(guess => "{guess.speaker} {guess.share.to_fixed(3)}")
  expect shares == ["1 0.875", "0 0.125"]
}

test "speaking more doesn't make a character likelier, and a tie accuses nobody" {
  ranking = ranking_of(corpus_of([("The # sea.", 300), ("The # sea.", 6)]), priest, "The sea.")
  expect ranking.suspect is none
  expect ranking.guesses.all(guess => (guess.share - 0.5).abs() < 0.001)
}

test "a character with too few lines gets no verdict, and is nobody's suspect" {
  corpus = corpus_of([("rum # now.", 5), ("faith # now.", 5), ("Squawk #!", 4)])
  expect verdict_on(corpus, parrot, "Faith now.") == :too_few_lines(4)
  ranking = ranking_of(corpus, pirate, "Squawk!", [Rule.new(:catchphrase, parrot, "squawk")])
  expect ranking.guesses.map(guess => guess.speaker) == [pirate, priest]
}

test "there's no ranking without a rival, or without words" {
  expect verdict_on(corpus_of([("a #", 5), ("b #", 4)]), pirate, "b") == :no_rival
  expect verdict_on(corpus_of([("a #", 5), ("b #", 5)]), pirate, "...") == :no_words
}

test "a catchphrase counts for its owner before they've ever said it" {
  corpus = corpus_of([("The # sea.", 6), ("The # sea.", 6)])
  declared = [Rule.new(:catchphrase, priest, "peace be")]
  expect ranking_of(corpus, pirate, "Peace be yours.", declared).suspect == priest
}

test "a word sways toward whoever favors it, and one that's shared doesn't" {
  corpus = corpus_of([("The rum # now.", 8), ("The faith # now.", 6)])
  said = "The faith, rum now."
  ranking = ranking_of(corpus, pirate, said)
  found = sways(evidence_for(corpus, said), pirate, habits.clues(said), ranking)
  expect found.map(sway => "{said[sway.clue.start..sway.clue.end]} {sway.toward}").sorted()
    == ["faith 1", "rum 0"]
}

test "a very long line still has shares that add up" {
  speech = List.filled_by(2000, i => "w{i}").join(" ")
  ranking = ranking_of(corpus_of([("#", 5), ("{speech} #", 5)]), pirate, speech)
  expect (ranking.guesses.sum(guess => guess.share) - 1.0).abs() < 0.001
}

test "no word sways toward a character who is out of the running" {
  corpus = corpus_of([("rum # now.", 8), ("faith hope mercy # now.", 8), ("hop # now.", 8)])
  said = "Faith, hope, mercy, hop now."
  found =
    sways(evidence_for(corpus, said), pirate, habits.clues(said), ranking_of(corpus, pirate, said))
  expect found.filter_map(sway => if sway.clue.habit is :word(key) { key } else { none })
    == ["faith", "hope", "mercy"]
  expect found.all(sway => sway.toward == priest)
}

test "a suspect has to lead by a factor of 2 for each rival" {
  (rival_count, factor) = each((1, 2.0), (3, 6.0), (9, 18.0))
  (lead, is_suspected) = each((factor, true), (factor - 0.01, false))
  guesses = List.filled_by(rival_count + 1, speaker => Guess {
    speaker,
    share: (if speaker == 0 { lead } else { 1.0 }) / 32.0,
  })

  expect (suspect(guesses, rival_count) == 0) == is_suspected
}

test "a catchphrase makes its owner 8 times likelier, and a forbidden word changes nothing" {
  corpus = corpus_of([("The # sea.", 6), ("The # sea.", 6)])
  (kind, odds) = each((rows.RuleKind.catchphrase, "8.000"), (rows.RuleKind.forbidden, "1.000"))
  guesses = ranking_of(corpus, pirate, "Arr, arr.", [Rule.new(kind, pirate, "arr")]).guesses
  expect guesses[0].speaker == pirate and (guesses[0].share / guesses[1].share).to_fixed(3) == odds
}

const sayings = [
  "Arr!", "The rum, the rum.", "Bless the rum?", "Amen... amen", "", "a b c d e f g.",
]

// Works out how likely a speaker is straight from the lines, with no counts kept or logarithms.
fn plain_likelihood(lines: [Line], speaker: Speaker, said: Str) -> F64 {
  by_all = lines.flat_map(line => habits.counted(line.said))
  by_one = lines.filter(line => line.speaker == speaker).flat_map(line => habits.counted(line.said))
  var likelihood = 1.0
  for habit in Set.of(habits.clues(said).map(clue => clue.habit)) {
    total: Habit = if habit is :word(_) { :any_word } else { :any_sentence }
    uses = by_all.count(each => each == habit)
    if uses == 0 { continue }
    part = F64(by_one.count(each => each == total)) / F64(by_all.count(each => each == total))
    likelihood *= F64(by_one.count(each => each == habit) + 1) / (F64(uses) * part + 1.0)
  }

  likelihood
}

test "the shares are a plain model's, which ignores a character with too few lines" (
  picks: [u8; 22],
  said_picks: (u8, u8),
) {
  // The fourth speaker gets only 4 lines, and the others may have too few with words. Lines with
  // the same saying and number are copies.
  lines = List.filled_by(picks.size, at => {
    saying = sayings[picks[at] % sayings.size]
    number = if saying.is_empty() { "" } else { "{at % 5} " }
    Line { speaker: at / 6, said: number + saying + " ".repeat(at) }
  })

  var corpus = Corpus.new()
  for line in lines { corpus.learn(line) }

  said = "{sayings[said_picks.0 % sayings.size]} rum {sayings[said_picks.1 % sayings.size]}"
  known = lines.filter(line => {
    own = lines.filter(other => other.speaker == line.speaker and not other.said.is_blank())
    Set.of(own.map(other => Text(other.said.trim()))).size >= 5
  })

  cast = Set.of(known.map(line => line.speaker))
  if not cast.has(pirate) or cast.size == 1 {
    expect verdict_on(corpus, pirate, said) is :too_few_lines(_) | :no_rival
    return
  }

  total = cast.keys().map(speaker => plain_likelihood(known, speaker, said)).sum()
  guesses = ranking_of(corpus, pirate, said).guesses
  expect guesses.size == cast.size
  for guess in guesses {
    expect (guess.share - plain_likelihood(known, guess.speaker, said) / total).abs() < 1e-9
  }
}
