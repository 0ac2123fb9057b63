// How often each character has shown each habit. The counts only leave this module as evidence,
// from which the caller's own line can be left out.
import ./habits { Habit }
import ./words

// A character's position in the cast.
pub type Speaker = Size

pub data Line { speaker: Speaker, said: Text }

// Lines are copies of each other if they have the same wording.
pub data Wording { speaker: Speaker, words: Text }

pub fn Line.wording(self) -> Wording { Wording { speaker: @speaker, words: words.bare(@said) } }

// How many times this one line shows the speaker to have the habit.
pub spec fn shows(line: Line, habit: Habit, speaker: Speaker) -> Int {
  if line.speaker == speaker { habits.counted(line.said).count_of(habit) } else { 0 }
}

// The same for all of the lines, apart from those with a wording that's left out.
pub spec fn shown_by_others(
  lines: [Line],
  left_out: [Wording],
  habit: Habit,
  speaker: Speaker,
) -> Int {
  lines.sum(line => if left_out.has(line.wording()) { 0 } else { shows(line, habit, speaker) })
}

spec fn shown_as(lines: [Line], wording: Wording, habit: Habit, speaker: Speaker) -> Int {
  lines.sum(line => if line.wording() == wording { shows(line, habit, speaker) } else { 0 })
}

pub spec fn other_line_count(wordings: [Wording], left_out: [Wording], speaker: Speaker) -> Int {
  wordings.count(wording => counts_for(wording, speaker) and not left_out.has(wording))
}

spec fn counts_for(wording: Wording, speaker: Speaker) -> Bool {
  wording.speaker == speaker and not wording.words.is_empty()
}

proof fn leave_out_one_more(
  lines: [Line],
  left_out: [Wording],
  index: Int,
  habit: Habit,
  speaker: Speaker,
) {
  require 0 <= index < left_out.size
  claim shown_by_others(lines, left_out[..index + 1], habit, speaker)
    == shown_by_others(lines, left_out[..index], habit, speaker)
      - if left_out[..index].has(left_out[index]) {
        0
      } else {
        shown_as(lines, left_out[index], habit, speaker)
      }

  if lines.size > 0 {
    leave_out_one_more(lines[..lines.size - 1], left_out, index, habit, speaker)
  }
}

proof fn count_one_fewer(wordings: [Wording], left_out: [Wording], index: Int, speaker: Speaker) {
  require 0 <= index < left_out.size
  claim other_line_count(wordings, left_out[..index + 1], speaker)
    == other_line_count(wordings, left_out[..index], speaker)
      - if left_out[..index].has(left_out[index]) or not counts_for(left_out[index], speaker) {
        0
      } else {
        wordings.count_of(left_out[index])
      }

  if wordings.size > 0 {
    count_one_fewer(wordings[..wordings.size - 1], left_out, index, speaker)
  }
}

pub type Counts { pub readonly by_habit: Map<Habit, Map<Speaker, Int>> = Map() }

pub fn Counts.get(self, habit: Habit, speaker: Speaker) -> Int {
  by_speaker = @by_habit.get(habit) else return 0
  by_speaker.get(speaker) else 0
}

pub fn Counts.of_each(self, habit: Habit, cast: [Speaker]) -> List<Int> {
  claim result.size == cast.size
    and every at in 0..cast.size { result[at] == @get(habit, cast[at]) }

  by_speaker = @by_habit.get(habit) else return List.filled(cast.size, 0)
  cast.map(speaker => by_speaker.get(speaker) else 0)
}

// Adds the line's habits if `step` is 1, and takes them away if it's -1.
fn Counts.add(edit self, line: Line, step: Int) {
  claim every habit: Habit, speaker: Speaker {
    @get(habit, speaker) == (old self).get(habit, speaker) + step * shows(line, habit, speaker)
  }

  claim every speaker: Speaker {
    @get(:any_line, speaker) == (old self).get(:any_line, speaker)
  }

  shown = habits.counted(line.said)
  for at, habit in shown {
    invariant every other: Habit, speaker: Speaker {
      @get(other, speaker)
        == (old self).get(other, speaker)
          + if speaker == line.speaker { step * shown[..at].count_of(other) } else { 0 }
    }

    @by_habit.get_or_insert(habit, Map()).get_or_insert(line.speaker, 0) += step
  }
}

// Counts one line more or fewer for the speaker, if it has words.
fn Counts.add_wording(edit self, wording: Wording, step: Int) {
  claim every habit: Habit, speaker: Speaker {
    @get(habit, speaker)
      == (old self).get(habit, speaker)
        + if habit is :any_line and counts_for(wording, speaker) { step } else { 0 }
  }

  if wording.words.is_empty() { return }
  @by_habit.get_or_insert(:any_line, Map()).get_or_insert(wording.speaker, 0) += step
}

// `repeats` says how many times each exact line is in the script. Its habits are counted once,
// however many that is. `copies` groups those lines by wording, and a group counts as one line.
pub type Corpus {
  pub readonly repeats: Map<Line, Int> = Map(),
  pub readonly copies: Map<Wording, List<Line>> = Map(),
  counts: Counts = Counts {},
}
  claim every _, count in @repeats { count > 0 }
  claim every _, lines in @copies { lines.size > 0 }
  claim every wording: Wording, line: Line {
    copies_with(@copies, wording).count_of(line)
      == if @repeats.has(line) and line.wording() == wording { 1 } else { 0 }
  }

  claim every wording: Wording, habit: Habit, speaker: Speaker {
    copies_with(@copies, wording).sum(line => shows(line, habit, speaker))
      == shown_as(@repeats.keys(), wording, habit, speaker)
  }

  claim every habit: Habit, speaker: Speaker {
    @counts.get(habit, speaker)
      == if habit is :any_line {
        @copies.keys().count(wording => counts_for(wording, speaker))
      } else {
        @repeats.keys().sum(line => shows(line, habit, speaker))
      }
  }

spec fn copies_with(copies: Map<Wording, List<Line>>, wording: Wording) -> [Line] {
  if copies.get(wording) is some(lines) { lines } else { [] }
}

pub spec fn Corpus.repeats_of(self, line: Line) -> Int { @repeats.get(line) else 0 }

// What the count of a habit would be if no line with a `left_out` wording had been written.
pub spec fn Corpus.count_without(self, left_out: [Wording], habit: Habit, speaker: Speaker) -> Int {
  if habit is :any_line {
    other_line_count(@copies.keys(), left_out, speaker)
  } else {
    shown_by_others(@repeats.keys(), left_out, habit, speaker)
  }
}

pub fn Corpus.new() -> Corpus { Corpus {} }

pub fn Corpus.learn(edit self, line: Line) {
  claim every other: Line {
    @repeats_of(other) == (old self).repeats_of(other) + if other == line { 1 } else { 0 }
  }

  if not @repeats.has(line) {
    wording = line.wording()
    if not @copies.has(wording) { @counts.add_wording(wording, 1) }
    @copies.get_or_insert(wording, []).push(line)
    @counts.add(line, 1)
  }

  @repeats.get_or_insert(line, 0) += 1
}

pub fn Corpus.forget(edit self, line: Line) {
  claim every other: Line {
    @repeats_of(other) == (old self).repeats_of(other) - if other == line { 1 } else { 0 }
  }

  count = @repeats.get(line) else panic("only a line that was learned is forgotten")
  if count > 1 {
    @repeats[line] = count - 1
    return
  }

  _ = @repeats.swap_remove(line)
  @counts.add(line, -1)
  wording = line.wording()
  edit copies = @copies.get(wording) else panic("each line is among its copies")
  _ = copies.swap_remove(copies.find(line) else panic("each line is among its copies"))
  if copies.is_empty() {
    _ = @copies.swap_remove(wording)
    @counts.add_wording(wording, -1)
  }
}

// Returns the counts of the `asked` habits, as they'd be if no line with a `left_out` wording had
// ever been written. It says nothing about other habits.
pub fn Corpus.evidence(self, asked: [Habit], left_out: [Wording]) -> Counts {
  claim every habit in asked {
    every speaker: Speaker {
      result.get(habit, speaker) == @count_without(left_out, habit, speaker)
    }
  }

  var counts = Counts {}
  for index, habit in asked {
    invariant every other: Habit {
      counts.by_habit.get(other) is none
        or identical(counts.by_habit.get(other), @counts.by_habit.get(other))
    }

    invariant every done in asked[..index] {
      identical(counts.by_habit.get(done), @counts.by_habit.get(done))
    }

    if @counts.by_habit.get(habit) is some(by_speaker) { counts.by_habit[habit] = by_speaker }
  }

  for index, wording in left_out {
    invariant every habit in asked {
      every speaker: Speaker {
        counts.get(habit, speaker) == @count_without(left_out[..index], habit, speaker)
      }
    }

    prove every habit: Habit, speaker: Speaker {
      @count_without(left_out[..index + 1], habit, speaker)
        == @count_without(left_out[..index], habit, speaker)
          - if @copies.has(wording) and not left_out[..index].has(wording) {
            shown_by_group(wording, copies_with(@copies, wording), habit, speaker)
          } else {
            0
          }
    } by {
      leave_out_one_more(@repeats.keys(), left_out, index, habit, speaker)
      count_one_fewer(@copies.keys(), left_out, index, speaker)
    }

    if @copies.get(wording) is some(copies) and not left_out[..index].has(wording) {
      counts.leave_out(wording, copies)
    }
  }

  counts
}

spec fn shown_by_group(wording: Wording, copies: [Line], habit: Habit, speaker: Speaker) -> Int {
  if habit is :any_line {
    if counts_for(wording, speaker) { 1 } else { 0 }
  } else {
    copies.sum(line => shows(line, habit, speaker))
  }
}

fn Counts.leave_out(edit self, wording: Wording, copies: [Line]) {
  claim every habit: Habit, speaker: Speaker {
    @get(habit, speaker)
      == (old self).get(habit, speaker) - shown_by_group(wording, copies, habit, speaker)
  }

  for at, line in copies {
    invariant every habit: Habit, speaker: Speaker {
      @get(habit, speaker)
        == (old self).get(habit, speaker)
          - if habit is :any_line {
            0
          } else {
            copies[..at].sum(done => shows(done, habit, speaker))
          }
    }

    @add(line, -1)
  }

  @add_wording(wording, -1)
}

// Returns the habits that the speaker has shown in any line.
pub fn Corpus.habits_of(self, speaker: Speaker) -> List<Habit> {
  @counts.by_habit.filter_map((habit, by_speaker) => {
    if (by_speaker.get(speaker) else 0) > 0 { habit } else { none }
  })
}
