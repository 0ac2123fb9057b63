// Catchphrases and forbidden words. Nothing here knows about the statistics.
import ./corpus { Speaker }
import ./rows { RuleKind }
import ./words { Word }

type Keys = List<Text> where it.size > 0

pub data Rule { kind: RuleKind, speaker: Speaker, phrase: Text, keys: Keys }

// A use of a rule's phrase, between two byte offsets of what's said.
pub data Mark { rule: Rule, start: Size, end: Size }

pub fn Rule.new(kind: RuleKind, speaker: Speaker, phrase: Str) -> Rule {
  Rule { kind, speaker, phrase, keys: words.split_finely(phrase).map(word => word.key) }
}

// Finds the phrases that are forbidden to this speaker, and anyone's catchphrases.
pub fn marks(rules: [Rule], speaker: Speaker, said: Str) -> List<Mark> {
  found = words.split_finely(said)
  var marks = List<Mark>()
  for rule in rules {
    if rule.kind is :forbidden and rule.speaker != speaker { continue }
    for at in 0..found.size {
      if begins_at(rule.keys, found, at) {
        marks.push(Mark { rule, start: found[at].start, end: found[at + rule.keys.size - 1].end })
      }
    }
  }

  marks
}

fn begins_at(keys: [Text], found: [Word], at: Size) -> Bool {
  if keys.size > found.size - at { return false }
  for offset, key in keys {
    if found[at + offset].key != key { return false }
  }

  true
}

// Says whether this is someone else's catchphrase, and not also a part of the speaker's own.
pub fn Mark.is_borrowed(self, speaker: Speaker, all: [Mark]) -> Bool {
  @rule.kind is :catchphrase and not all.any(other => {
    is_own = other.rule.kind is :catchphrase and other.rule.speaker == speaker
    is_own and other.start <= @start and @end <= other.end
  })
}
