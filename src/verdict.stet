// Ranks the likely speakers of a line, from evidence that the caller has gathered.
//
// Each habit in the line is a vote. It's for a character who shows it more often than the cast
// does, given how much they speak, and against one who shows it less often.
import ./corpus { Counts, Speaker }
import ./habits { Clue, Habit }
import ./rules { Mark }

pub const min_lines = 5

// This is added to the uses that are seen and to those that are expected, so that a word that has
// only been said once or twice counts for little.
const smoothing = 1.0

// These are all ratios of likelihood.
const catchphrase_odds = 8.0
const min_sway_odds = 2.0
const suspect_odds_per_rival = 2.0

// Sways are measured between the line's own speaker and their best rival, or any who come this
// close to that rival. A word's pull toward a hopeless guess would explain nothing.
const close_rival_odds = 4.0

// The shares of a ranking add up to 1.
pub data Guess { speaker: Speaker, share: F64 }

// A clue that favors one character over the others, by these odds.
pub data Sway { clue: Clue, toward: Speaker, odds: F64 }

// The likeliest guess is first. `suspect` is who the line sounds clearly more like.
pub data Ranking { guesses: List<Guess>, suspect: Speaker? }

pub type Verdict =
  | too_few_lines(Int)  // The speaker, or the voice that's put on, has only this many others.
  | no_rival            // Nobody else has enough lines.
  | no_words
  | ranked(Ranking)

// Returns the habits that the evidence has to cover, for a line with these clues.
pub fn habits_to_ask(clues: [Clue]) -> List<Habit> {
  claim result.has(:any_line)
  claim every clue in clues { result.has(clue.habit) and result.has(clue.habit.chance()) }

  clues.map(clue => clue.habit) + [:any_line, :any_word, :any_sentence]
}

pub spec fn has_enough_lines(evidence: Counts, speaker: Speaker) -> Bool {
  evidence.get(:any_line, speaker) >= 5
}

pub spec fn names_only_known_voices(ranking: Ranking, evidence: Counts) -> Bool {
  (every guess in ranking.guesses { has_enough_lines(evidence, guess.speaker) })
    and if ranking.suspect is some(other) { has_enough_lines(evidence, other) }
}

pub spec fn is_in_order(guesses: [Guess]) -> Bool {
  every later in 0..guesses.size {
    every earlier in 0..later { not (guesses[earlier].share < guesses[later].share) }
  }
}

// Returns who to judge a line as, when `speaker` says it in this voice. Both need enough lines, so
// it's the speaker if they have too few, and there's then no verdict.
pub fn subject(evidence: Counts, speaker: Speaker, voice: Speaker) -> Speaker {
  claim result == if has_enough_lines(evidence, speaker) { voice } else { speaker }

  if evidence.get(:any_line, speaker) < min_lines { speaker } else { voice }
}

pub fn judge(evidence: Counts, speaker: Speaker, clues: [Clue], marks: [Mark]) -> Verdict {
  // A character gets no verdict exactly when they have too few lines.
  claim (result is :too_few_lines(_)) == not has_enough_lines(evidence, speaker)

  // Nobody with too few lines is ranked, or is said to be who a line sounds like.
  claim if result is :ranked(ranking) { names_only_known_voices(ranking, evidence) }

  // Otherwise a line with words gets a ranking, if there's anyone to compare it with.
  claim every other: Speaker {
    if other != speaker
        and has_enough_lines(evidence, other)
        and has_enough_lines(evidence, speaker) {
      clues.size == 0 or result is :ranked(_)
    }
  }

  // A ranking has each character with enough lines once, including the speaker and a rival.
  claim if result is :ranked(ranking) {
    every other: Speaker {
      ranking.guesses.count(guess => guess.speaker == other)
        == if has_enough_lines(evidence, other) { 1 } else { 0 }
    }
  }

  claim if result is :ranked(ranking) {
    (any guess in ranking.guesses { guess.speaker == speaker })
      and any guess in ranking.guesses { guess.speaker != speaker }
  }

  // The likeliest come first, and a suspect is someone else who is ranked first.
  claim if result is :ranked(ranking) { is_in_order(ranking.guesses) }
  claim if result is :ranked(ranking) and ranking.suspect is some(other) {
    other != speaker and ranking.guesses.first()?.speaker == other
  }

  line_count = evidence.get(:any_line, speaker)
  if line_count < min_lines { return :too_few_lines(line_count) }
  cast = candidates(evidence)
  if not cast.any(other => other != speaker) { return :no_rival }
  if clues.is_empty() { return :no_words }

  guesses = ranked(cast, scores(evidence, cast, clues, marks))
  :ranked(Ranking { guesses, suspect: suspect(guesses, speaker) })
}

// Returns the characters who have enough lines, in the cast's order.
pub fn candidates(evidence: Counts) -> List<Speaker> {
  claim every speaker: Speaker {
    result.count_of(speaker) == if has_enough_lines(evidence, speaker) { 1 } else { 0 }
  }

  line_counts = evidence.by_habit.get(:any_line) else return []
  line_counts.keys().filter(speaker => evidence.get(:any_line, speaker) >= min_lines).sorted()
}

// Returns how many times likelier each of `cast` is to show the habit than they are as a whole.
pub fn lifts(evidence: Counts, cast: [Speaker], habit: Habit) -> List<F64> {
  counts = evidence.of_each(habit, cast)
  total = counts.sum()
  if total == 0 { return List.filled(cast.size, 1.0) }

  chances = evidence.of_each(habit.chance(), cast)
  rate = F64(total) / F64(chances.sum())
  List.filled_by(
    cast.size,
    i => (F64(counts[i]) + smoothing) / (rate * F64(chances[i]) + smoothing),
  )
}

// Returns the logarithm of how likely each of `cast` is.
fn scores(evidence: Counts, cast: [Speaker], clues: [Clue], marks: [Mark]) -> List<F64> {
  var scores = List.filled(cast.size, 0.0)
  for habit in Set.of(clues.map(clue => clue.habit)) {
    for i, lift in lifts(evidence, cast, habit) { scores[i] += lift.ln() }
  }

  for i, speaker in cast {
    if marks.any(mark => mark.rule.kind is :catchphrase and mark.rule.speaker == speaker) {
      scores[i] += catchphrase_odds.ln()
    }
  }

  scores
}

fn ranked(cast: [Speaker], scores: [F64]) -> List<Guess> {
  claim every speaker: Speaker {
    result.count(guess => guess.speaker == speaker) == cast.count_of(speaker)
  }

  claim is_in_order(result)

  best = scores.max_by(score => score) else panic("there are at least two candidates")
  likelihoods = scores.map(score => (score - best).exp())
  total = likelihoods.sum()
  guesses =
    List.filled_by(cast.size, i => Guess { speaker: cast[i], share: likelihoods[i] / total })
  guesses.sorted_by(guess => -guess.share)
}

pub fn share_of(guesses: [Guess], speaker: Speaker) -> F64 {
  guesses.first_where(guess => guess.speaker == speaker)?.share else panic("they're a candidate")
}

// In a larger cast it's likelier that someone fits a line by chance, so the lead has to be larger.
fn suspect(guesses: [Guess], speaker: Speaker) -> Speaker? {
  best = guesses[0]
  needed = share_of(guesses, speaker) * suspect_odds_per_rival * F64(guesses.size - 1)
  if best.speaker != speaker and best.share >= needed { best.speaker } else { none }
}

// Returns the clues that sway a ranking, the strongest first.
pub fn sways(evidence: Counts, speaker: Speaker, clues: [Clue], ranking: Ranking) -> List<Sway> {
  // A word only points to someone who is ranked, and so never to one with too few lines.
  claim every sway in result {
    clues.has(sway.clue) and any guess in ranking.guesses { guess.speaker == sway.toward }
  }

  cast = ranking.guesses.map(guess => guess.speaker)
  own = cast.find(speaker) else panic("a ranking includes the line's own speaker")
  rivals = List.filled_by(cast.size, i => i).filter(i => i != own)
  best_share = ranking.guesses[rivals[0]].share
  contenders = rivals.filter(i => ranking.guesses[i].share * close_rival_odds >= best_share)

  found = clues.filter_map(clue => {
    lift = lifts(evidence, cast, clue.habit)
    rival = contenders.max_by(i => lift[i]) else panic("a ranking includes a rival")
    (winner, loser) = if lift[rival] > lift[own] { (rival, own) } else { (own, rival) }
    odds = lift[winner] / lift[loser]
    if odds < min_sway_odds { return none }
    Sway { clue, toward: cast[winner], odds }
  })

  found.sorted_by(sway => -sway.odds)
}
