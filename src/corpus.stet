// How often each character has shown each habit. The counts only leave this module as evidence,
// from which the caller's own line can be left out.
import ./habits { Habit }

// A character's position in the cast.
pub type Speaker = Size

pub data Line { speaker: Speaker, said: Text }

// How many times this one line shows the speaker to have the habit.
pub spec fn shows(line: Line, habit: Habit, speaker: Speaker) -> Int {
  if line.speaker == speaker { habits.counted(line.said).count_of(habit) } else { 0 }
}

// The same for all of the lines, apart from those that are left out.
pub spec fn shown_by_others(
  lines: [Line],
  left_out: [Line],
  habit: Habit,
  speaker: Speaker,
) -> Int {
  lines.sum(line => if left_out.has(line) { 0 } else { shows(line, habit, speaker) })
}

pub spec fn counts_once_if_it_has_words(line: Line) -> Bool {
  shows(line, :any_line, line.speaker) == if habits.has_words(line.said) { 1 } else { 0 }
}

pub spec fn other_line_count(lines: [Line], left_out: [Line], speaker: Speaker) -> Int {
  lines.count(
    line => line.speaker == speaker and habits.has_words(line.said) and not left_out.has(line)
  )
}

pub proof fn each_line_counts_once(lines: [Line], left_out: [Line], speaker: Speaker) {
  require every line in lines { counts_once_if_it_has_words(line) }
  claim shown_by_others(lines, left_out, :any_line, speaker)
    == other_line_count(lines, left_out, speaker)

  if lines.size > 0 {
    each_line_counts_once(lines[..lines.size - 1], left_out, speaker)
  }
}

proof fn leave_out_one_more(
  lines: [Line],
  left_out: [Line],
  index: Int,
  habit: Habit,
  speaker: Speaker,
) {
  require 0 <= index < left_out.size
  claim shown_by_others(lines, left_out[..index + 1], habit, speaker)
    == shown_by_others(lines, left_out[..index], habit, speaker)
      - if left_out[..index].has(left_out[index]) {
        0
      } else {
        lines.count_of(left_out[index]) * shows(left_out[index], habit, speaker)
      }

  if lines.size > 0 {
    leave_out_one_more(lines[..lines.size - 1], left_out, index, habit, speaker)
  }
}

pub type Counts { pub readonly by_habit: Map<Habit, Map<Speaker, Int>> = Map() }

pub fn Counts.get(self, habit: Habit, speaker: Speaker) -> Int {
  by_speaker = @by_habit.get(habit) else return 0
  by_speaker.get(speaker) else 0
}

pub fn Counts.of_each(self, habit: Habit, cast: [Speaker]) -> List<Int> {
  claim result.size == cast.size
    and every at in 0..cast.size { result[at] == @get(habit, cast[at]) }

  by_speaker = @by_habit.get(habit) else return List.filled(cast.size, 0)
  cast.map(speaker => by_speaker.get(speaker) else 0)
}

// Adds the line's habits if `step` is 1, and takes them away if it's -1.
fn Counts.add(edit self, line: Line, step: Int) {
  claim every habit: Habit, speaker: Speaker {
    @get(habit, speaker) == (old self).get(habit, speaker) + step * shows(line, habit, speaker)
  }

  shown = habits.counted(line.said)
  for at, habit in shown {
    invariant every other: Habit, speaker: Speaker {
      @get(other, speaker)
        == (old self).get(other, speaker)
          + if speaker == line.speaker { step * shown[..at].count_of(other) } else { 0 }
    }

    @by_habit.get_or_insert(habit, Map()).get_or_insert(line.speaker, 0) += step
  }
}

// `copies` says how many times each line is in the script. It's counted once, however many that is.
pub type Corpus { pub readonly copies: Map<Line, Int> = Map(), counts: Counts = Counts {} }
  claim every _, count in @copies { count > 0 }
  claim every line, _ in @copies { counts_once_if_it_has_words(line) }
  claim every habit: Habit, speaker: Speaker {
    @counts.get(habit, speaker) == @copies.keys().sum(line => shows(line, habit, speaker))
  }

pub spec fn Corpus.copies_of(self, line: Line) -> Int { @copies.get(line) else 0 }

pub fn Corpus.new() -> Corpus { Corpus {} }

pub fn Corpus.learn(edit self, line: Line) {
  claim every other: Line {
    @copies_of(other) == (old self).copies_of(other) + if other == line { 1 } else { 0 }
  }

  if not @copies.has(line) { @counts.add(line, 1) }
  @copies.get_or_insert(line, 0) += 1
}

pub fn Corpus.forget(edit self, line: Line) {
  claim every other: Line {
    @copies_of(other) == (old self).copies_of(other) - if other == line { 1 } else { 0 }
  }

  copies = @copies.get(line) else panic("only a line that was learned is forgotten")
  if copies > 1 {
    @copies[line] = copies - 1
  } else {
    _ = @copies.swap_remove(line)
    @counts.add(line, -1)
  }
}

// Returns the counts of the `asked` habits, as they'd be if the `left_out` lines had never been
// written. It says nothing about other habits.
pub fn Corpus.evidence(self, asked: [Habit], left_out: [Line]) -> Counts {
  claim every habit in asked {
    every speaker: Speaker {
      result.get(habit, speaker) == shown_by_others(@copies.keys(), left_out, habit, speaker)
    }
  }

  var counts = Counts {}
  for index, habit in asked {
    invariant every other: Habit {
      counts.by_habit.get(other) is none
        or identical(counts.by_habit.get(other), @counts.by_habit.get(other))
    }

    invariant every done in asked[..index] {
      identical(counts.by_habit.get(done), @counts.by_habit.get(done))
    }

    if @counts.by_habit.get(habit) is some(by_speaker) { counts.by_habit[habit] = by_speaker }
  }

  for index, line in left_out {
    invariant every habit in asked {
      every speaker: Speaker {
        counts.get(habit, speaker)
          == shown_by_others(@copies.keys(), left_out[..index], habit, speaker)
      }
    }

    prove every habit: Habit, speaker: Speaker {
      shown_by_others(@copies.keys(), left_out[..index + 1], habit, speaker)
        == shown_by_others(@copies.keys(), left_out[..index], habit, speaker)
          - if @copies.has(line) and not left_out[..index].has(line) {
            shows(line, habit, speaker)
          } else {
            0
          }
    } by {
      leave_out_one_more(@copies.keys(), left_out, index, habit, speaker)
    }

    if @copies.has(line) and not left_out[..index].has(line) { counts.add(line, -1) }
  }

  counts
}

// Returns the habits that the speaker has shown in any line.
pub fn Corpus.habits_of(self, speaker: Speaker) -> List<Habit> {
  @counts.by_habit.filter_map((habit, by_speaker) => {
    if (by_speaker.get(speaker) else 0) > 0 { habit } else { none }
  })
}
