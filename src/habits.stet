// The habits of speech that one line shows.
import ./words { Word }

pub table Stop | title: Str {
  period       | "."
  exclamation  | "!"
  question     | "?"
  trailing_off | "…"
  cut_off      | "—"
  unmarked     | "no mark"
}

pub table Length | max_words: Int  | title: Str {
  curt           | 3               | "1-3"
  short          | 6               | "4-6"
  medium         | 10              | "7-10"
  long           | 16              | "11-16"
  very_long      | Int.max_value() | "17+"
}

// The last three are counted only to say how much a character has spoken.
pub type Habit =
  | word(Text)
  | last_word(Text)
  | stop(Stop)
  | length(Length)
  | any_line  // one that has words, together with its copies
  | any_word
  | any_sentence

// Returns what counts the chances that a character has had to show this habit.
pub fn Habit.chance(self) -> Habit {
  match self {
    :word(_) | :any_word => :any_word
    :last_word(_) | :stop(_) | :length(_) | :any_sentence => :any_sentence
    :any_line => :any_line
  }
}

// A habit, and the bytes of the line that show it.
pub data Clue { habit: Habit, start: Size, end: Size }

// A full stop after one of these doesn't end a sentence.
const titles = ["mr", "mrs", "ms", "dr", "st", "capt"]

pub spec fn has_words(said: Str) -> Bool { words.split(said).size > 0 }

pub fn clues(said: Str) -> List<Clue> {
  claim (result.size > 0) == has_words(said)
  claim every clue in result {
    clue.habit is :word(_) | :last_word(_) | :stop(_) | :length(_)
  }

  found = words.split(said)
  var clues = List<Clue>(), first = 0
  for index, word in found {
    clues.push(Clue { habit: :word(word.key), start: word.start, end: word.end })

    next = found.get(index + 1)
    gap = said[word.end..(next?.start else said.size)]
    stop = stop_in(gap)
    if next is not none and not ends_sentence(word, gap, stop) { continue }

    clues.push(Clue { habit: :last_word(word.key), start: word.start, end: word.end })
    stop_end = word.end + words.spaced(gap).trim_end().size
    clues.push(Clue { habit: :stop(stop), start: word.end, end: stop_end })
    length = length_of(index + 1 - first)
    clues.push(Clue { habit: :length(length), start: found[first].start, end: word.end })
    first = index + 1
  }

  clues
}

fn stop_in(gap: Str) -> Stop {
  if gap.has('?') or gap.contains("？") { return :question }
  if gap.has('!') or gap.contains("！") { return :exclamation }
  if gap.contains("..") or gap.contains("…") { return :trailing_off }
  if gap.has('.') or gap.contains("。") { return :period }
  if gap.contains("--") or gap.contains("—") { return :cut_off }
  :unmarked
}

// Says whether a sentence ends at this word, which isn't the line's last.
fn ends_sentence(word: Word, gap: Str, stop: Stop) -> Bool {
  match stop {
    :period => gap != "." and not titles.has(word.key)  // not in "3.5" or "Mr. Gull"
    :exclamation | :question | :trailing_off => true
    :cut_off | :unmarked => false
  }
}

fn length_of(word_count: Int) -> Length {
  Length.all.first_where(length => word_count <= length.max_words) else panic("the last is endless")
}

// Returns what a line adds to its speaker's counts, with a habit once for each time that it counts.
// A word counts once in a line, so that one "ho ho ho ho" doesn't make a favorite. Whether it
// adds to `:any_line` depends on the speaker's other lines, so that's left to the corpus.
pub fn counted(said: Str) -> List<Habit> {
  claim result.count_of(:any_line) == 0

  var habits = List<Habit>(), seen = Set<Text>()
  for clue in take clues(said) {
    if clue.habit is :word(key) {
      if not seen.add(key) { continue }
      habits.push(:any_word)
    }

    if clue.habit is :stop(_) { habits.push(:any_sentence) }
    habits.push(clue.habit)
  }

  habits
}
