// Catchphrases and forbidden words. Nothing here knows about the statistics.
import ./corpus { Speaker }
import ./rows { RuleKind }
import ./words { Word }

type Keys = List<Text> where it.size > 0

pub data Rule { kind: RuleKind, speaker: Speaker, phrase: Text, keys: Keys }

// A use of a rule's phrase, between two byte offsets of what's said.
pub data Mark { rule: Rule, start: Size, end: Size }

pub fn Rule.new(kind: RuleKind, speaker: Speaker, phrase: Str) -> Rule {
  Rule { kind, speaker, phrase, keys: words.split_finely(phrase).map(word => word.key) }
}

// Returns the bytes of `said` that use the phrase, if it begins at word number `at`.
pub spec fn use_at(phrase: Str, said: Str, at: Int) -> (Size, Size)? {
  wanted = words.split_finely(phrase)
  found = words.split_finely(said)
  if wanted.size == 0 or at < 0 or at + wanted.size > found.size { return none }
  if any offset, word in wanted { found[at + offset].key != word.key } { return none }
  (found[at].start, found[at + wanted.size - 1].end)
}

pub spec fn is_used_at(rule: Rule, found: [Word], at: Int) -> Bool {
  0 <= at
    and at + rule.keys.size <= found.size
    and every offset in 0..rule.keys.size { found[at + offset].key == rule.keys[offset] }
}

// Says whether the rule's phrase is marked, from its first word to its last, wherever it's used.
pub spec fn marks_every_use(marks: [Mark], rule: Rule, found: [Word]) -> Bool {
  every at in 0..found.size {
    if is_used_at(rule, found, at) { has_mark(marks, rule, found, at) }
  }
}

spec fn has_mark(marks: [Mark], rule: Rule, found: [Word], at: Int) -> Bool {
  0 <= at and at + rule.keys.size <= found.size and any mark in marks {
    mark.rule == rule
      and mark.start == found[at].start
      and mark.end == found[at + rule.keys.size - 1].end
  }
}

// Finds the phrases that are forbidden to this speaker, and anyone's catchphrases, among the words
// that `words.split_finely` found.
pub fn marks(rules: [Rule], speaker: Speaker, found: [Word]) -> List<Mark> {
  // Every use of a forbidden phrase is marked.
  claim every rule in rules {
    if rule.speaker == speaker { marks_every_use(result, rule, found) }
  }

  // Nobody is blamed for a word that they didn't say, or that's only forbidden to someone else.
  claim every mark in result {
    rules.has(mark.rule)
      and (mark.rule.kind is :catchphrase or mark.rule.speaker == speaker)
      and any at in 0..found.size {
        is_used_at(mark.rule, found, at)
          and mark.start == found[at].start
          and mark.end == found[at + mark.rule.keys.size - 1].end
      }
  }

  var marks = List<Mark>()
  for index, rule in rules {
    if rule.kind is :forbidden and rule.speaker != speaker { continue }
    for at in 0..found.size {
      invariant every done in rules[..index] {
        if done.speaker == speaker { marks_every_use(marks, done, found) }
      }

      invariant every earlier in 0..at {
        if is_used_at(rule, found, earlier) { has_mark(marks, rule, found, earlier) }
      }

      if begins_at(rule, found, at) {
        marks.push(Mark { rule, start: found[at].start, end: found[at + rule.keys.size - 1].end })
      }
    }
  }

  marks
}

fn begins_at(rule: Rule, found: [Word], at: Size) -> Bool {
  claim result == is_used_at(rule, found, at)

  if rule.keys.size > found.size - at { return false }
  for offset, key in rule.keys {
    if found[at + offset].key != key { return false }
  }

  true
}

// Says whether this is someone else's catchphrase, and not also a part of the speaker's own.
pub fn Mark.is_borrowed(self, speaker: Speaker, all: [Mark]) -> Bool {
  @rule.kind is :catchphrase and not all.any(other => {
    is_own = other.rule.kind is :catchphrase and other.rule.speaker == speaker
    is_own and other.start <= @start and @end <= other.end
  })
}
