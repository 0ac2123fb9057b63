// Those that have the same number are copies.
const sayings = [
  ("Arr!", 1),
  ("ARR?", 1),
  ("arr...", 1),
  ("Arr, the rum. The rum!", 2),
  ("Arr! The rum, the rum", 2),
  ("Bless the rum.", 3),
  ("Amen.", 4),
  ("", 0),
]

type Pick { speaker: Speaker, saying: Size } where speaker < 3 and saying < sayings.size

fn Pick.line(self) -> Line { Line { speaker: @speaker, said: sayings[@saying].0 } }

fn Pick.group(self) -> (Speaker, Int) { (@speaker, sayings[@saying].1) }

test "a line and its copies are left out, but not the same words from someone else" {
  own = Line { speaker: 0, said: "Amen." }
  var corpus = Corpus.new()
  for line in [own, own, Line { speaker: 1, said: "Amen." }] { corpus.learn(line) }

  amen = Habit.word("amen")
  expect corpus.evidence([amen], []).get(amen, 0) == 1
  evidence = corpus.evidence([amen], [own.wording(), own.wording()])
  expect evidence.get(amen, 0) == 0 and evidence.get(amen, 1) == 1
}

test "the evidence is a count of the other lines" (toggles: List<(Bool, Pick)>, picks: List<Pick>) {
  var corpus = Corpus.new(), learned = List<Pick>()
  for (forgets, pick) in toggles {
    if forgets and learned.find(pick) is some(at) {
      corpus.forget(learned.remove(at).line())
    } else {
      corpus.learn(pick.line())
      learned.push(pick)
    }
  }

  left_out = picks.first_items(3)
  others = learned.filter(pick => not left_out.any(own => own.group() == pick.group()))
  asked = sayings.flat_map(((said, _)) => habits.counted(said))
  evidence = corpus.evidence(asked + [:any_line], left_out.map(pick => pick.line().wording()))
  for speaker in 0..3 {
    own = others.filter(pick => pick.speaker == speaker)
    shown = Set.of(own.map(pick => pick.line().said)).keys().flat_map(said => habits.counted(said))
    for habit in asked {
      expect evidence.get(habit, speaker) == shown.count(each => each == habit)
    }

    groups = Set.of(own.map(pick => pick.group().1))
    expect evidence.get(:any_line, speaker) == groups.count(group => group != 0)
  }
}

test "a line counts as one line if it has words" (said: Text) {
  var corpus = Corpus.new()
  corpus.learn(Line { speaker: 0, said })
  counts = corpus.evidence([:any_line], [])
  expect counts.get(:any_line, 0) == if words.split(said).is_empty() { 0 } else { 1 }
}
