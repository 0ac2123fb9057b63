// How often each character has shown each habit. The counts only leave this module as evidence,
// from which the caller's own line can be left out.
import ./habits { Habit }

// A character's position in the cast.
pub type Speaker = Size

pub data Line { speaker: Speaker, said: Text }

pub type Counts { pub readonly by_habit: Map<Habit, Map<Speaker, Int>> = Map() }

pub fn Counts.get(self, habit: Habit, speaker: Speaker) -> Int {
  by_speaker = @by_habit.get(habit) else return 0
  by_speaker.get(speaker) else 0
}

pub fn Counts.of_each(self, habit: Habit, cast: [Speaker]) -> List<Int> {
  by_speaker = @by_habit.get(habit) else return List.filled(cast.size, 0)
  cast.map(speaker => by_speaker.get(speaker) else 0)
}

// Adds the line's habits if `step` is 1, and takes them away if it's -1.
fn Counts.add(edit self, line: Line, step: Int) {
  for habit in habits.counted(line.said) {
    @by_habit.get_or_insert(habit, Map()).get_or_insert(line.speaker, 0) += step
  }
}

// `copies` says how many times each line is in the script. It's counted once, however many that is.
pub type Corpus { copies: Map<Line, Int> = Map(), counts: Counts = Counts {} }

pub fn Corpus.new() -> Corpus { Corpus {} }

pub fn Corpus.learn(edit self, line: Line) {
  if not @copies.has(line) { @counts.add(line, 1) }
  @copies.get_or_insert(line, 0) += 1
}

pub fn Corpus.forget(edit self, line: Line) {
  copies = @copies.get(line) else panic("only a line that was learned is forgotten")
  if copies > 1 {
    @copies[line] = copies - 1
  } else {
    _ = @copies.swap_remove(line)
    @counts.add(line, -1)
  }
}

// Returns the counts of the `asked` habits, as they'd be if the `left_out` lines had never been
// written. It says nothing about other habits.
pub fn Corpus.evidence(self, asked: [Habit], left_out: [Line]) -> Counts {
  var counts = Counts {}
  for habit in asked {
    if @counts.by_habit.get(habit) is some(by_speaker) { counts.by_habit[habit] = by_speaker }
  }

  for index, line in left_out {
    if @copies.has(line) and not left_out[..index].has(line) { counts.add(line, -1) }
  }

  counts
}

// Returns the habits that the speaker has shown in any line.
pub fn Corpus.habits_of(self, speaker: Speaker) -> List<Habit> {
  @counts.by_habit.filter_map((habit, by_speaker) => {
    if (by_speaker.get(speaker) else 0) > 0 { habit } else { none }
  })
}
