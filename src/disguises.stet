// Decides which lines are in disguise, and so aren't learned.
import ./cast { Cast }
import ./corpus { Speaker }
import ./reading { Row }

// How many speeches each character has, in disguise or not.
pub type SpeechCounts = Map<Speaker, Int>

pub spec fn speeches_of(all: [Row], speaker: Speaker) -> Int {
  all.count(row => row.line?.speaker == speaker)
}

pub spec fn is_evidence(row: Row, cast: Cast, speech_counts: SpeechCounts) -> Bool {
  row.line is not none and disguise_of(row, cast, speech_counts) is none
}

pub spec fn disguise_of(row: Row, cast: Cast, speech_counts: SpeechCounts) -> Speaker? {
  if row.pose is some(pose)
      and cast.number_of(pose.name) is some(other)
      and row.line?.speaker != other
      and (speech_counts.get(other) else 0) > 0 {
    other
  } else {
    none
  }
}

pub fn count_speeches(all: [Row]) -> SpeechCounts {
  claim every speaker: Speaker { (result.get(speaker) else 0) == speeches_of(all, speaker) }

  var counts = Map<Speaker, Int>()
  for row in all {
    if row.line is some(line) { counts.increment(line.speaker) }
  }

  counts
}

pub fn can_learn(row: Row, cast: Cast, speech_counts: SpeechCounts) -> Bool {
  claim result == is_evidence(row, cast, speech_counts)

  line = row.line else return false
  pose = row.pose else return true
  disguised_as(line.speaker, pose.name, cast, speech_counts, replaced: []) is none
}

// Returns who the speaker is disguised as, if `name` is another character who speaks. The
// `replaced` rows don't count.
pub fn disguised_as(
  speaker: Speaker,
  name: Str,
  cast: Cast,
  speech_counts: SpeechCounts,
  replaced: [Row],
) -> Speaker? {
  other = try cast.find(name)
  speaks = (speech_counts.get(other) else 0) > replaced.count(row => row.line?.speaker == other)
  if speaks and other != speaker { other } else { none }
}
