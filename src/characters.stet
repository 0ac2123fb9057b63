// What the script says of its characters, for the cast's page and for completing a name.
part of script

pub fn Script.has_lines(self, speaker: Speaker) -> Bool { (@speech_counts.get(speaker) else 0) > 0 }

// Returns everyone who has a line, the most talkative first, with how many lines with words they
// have. Copies count as one, and lines in disguise don't count.
pub fn Script.speaking_cast(self) -> List<(Speaker, Int)> {
  counts = @corpus.evidence([:any_line], [])
  all: List<(Speaker, Int)> =
    List.filled_by(@cast.names.size, at => (at, counts.get(:any_line, at)))
  all.filter(((speaker, _)) => @has_lines(speaker)).sorted_by(((_, count)) => -count)
}

// The cast also remembers names that have since been deleted or corrected.
pub fn Script.names_in_use(self) -> List<Text> {
  in_use =
    Set.of(@speaking_cast().map(((speaker, _)) => speaker) + @rules.map(rule => rule.speaker))
  in_use.keys().map(speaker => @cast.names[speaker])
}

pub fn Script.portrait(self, speaker: Speaker) -> Portrait? {
  portrait.draw(@corpus.evidence(@corpus.habits_of(speaker), []), speaker)
}
