const sayings = ["Arr!", "Arr, the rum. The rum!", "Bless the rum.", "Amen.", ""]

type Pick { speaker: Speaker, saying: Size } where speaker < 3 and saying < sayings.size

fn Pick.line(self) -> Line { Line { speaker: @speaker, said: sayings[@saying] } }

test "a line and its copies are left out, but not the same words from someone else" {
  own = Line { speaker: 0, said: "Amen." }
  var corpus = Corpus.new()
  for line in [own, own, Line { speaker: 1, said: "Amen." }] { corpus.learn(line) }

  amen = Habit.word("amen")
  expect corpus.evidence([amen], []).get(amen, 0) == 1
  evidence = corpus.evidence([amen], [own, own])
  expect evidence.get(amen, 0) == 0 and evidence.get(amen, 1) == 1
}

test "the evidence is a count of the other lines" (toggles: List<(Bool, Pick)>, picks: List<Pick>) {
  var corpus = Corpus.new(), lines = List<Line>()
  for (forgets, pick) in toggles {
    if forgets and lines.find(pick.line()) is some(at) {
      corpus.forget(lines.remove(at))
    } else {
      corpus.learn(pick.line())
      lines.push(pick.line())
    }
  }

  left_out = picks.first_items(3).map(pick => pick.line())
  others = Set.of(lines.filter(line => not left_out.has(line))).keys()
  asked = sayings.flat_map(said => habits.counted(said))
  evidence = corpus.evidence(asked, left_out)
  for speaker in 0..3 {
    shown =
      others.filter(line => line.speaker == speaker).flat_map(line => habits.counted(line.said))
    for habit in asked {
      expect evidence.get(habit, speaker) == shown.count(each => each == habit)
    }
  }
}
