// What has been learned about one character, for a writer to read.
import ./corpus { Counts, Speaker }
import ./habits { Habit, Length, Stop }
import ./verdict

// A favorite has been used this often, and this much more than the cast uses it.
const min_uses = 2
const min_lift = 1.25

// The lists of words have the most telling first. The others count sentences.
pub data Portrait {
  words: List<Text>,
  last_words: List<Text>,
  stops: List<(Stop, Int)>,
  lengths: List<(Length, Int)>,
  sentence_count: Int,
}

// `counts` has to cover the totals, and every habit that the speaker has shown. Returns none if
// they have too few lines.
pub fn draw(counts: Counts, speaker: Speaker) -> Portrait? {
  cast = verdict.candidates(counts)
  place = try cast.find(speaker)
  var favorites = List<(F64, Habit)>()
  for habit, _ in counts.by_habit {
    times = counts.get(habit, speaker)
    if times < min_uses { continue }
    lift = verdict.lifts(counts, cast, habit)[place]
    if lift >= min_lift { favorites.push((F64(times) * lift.ln(), habit)) }
  }

  favorites.sort_by(((strength, _)) => -strength)
  Portrait {
    words: favorites.filter_map(((_, habit)) => if habit is :word(key) { key } else { none }),
    last_words: favorites.filter_map(((_, habit)) => {
      if habit is :last_word(key) { key } else { none }
    }),
    stops: Stop.all.map(stop => (stop, counts.get(:stop(stop), speaker))),
    lengths: Length.all.map(length => (length, counts.get(:length(length), speaker))),
    sentence_count: counts.get(:any_sentence, speaker),
  }
}
