// The names in a script, numbered in the order in which they first appeared.
import ./corpus { Speaker }
import ./rows

pub type Cast { pub readonly names: List<Text> = [], by_key: Map<Text, Speaker> = Map() }
  // Each number stands for one name, so no two characters share one.
  claim every key, speaker in @by_key {
    speaker < @names.size and rows.name_key(@names[speaker]) == key
  }

// This is none for a name that isn't in the cast yet.
pub spec fn Cast.number_of(self, name: Str) -> Speaker? { @by_key.get(rows.name_key(name)) }

// Says whether everyone in the earlier cast still has their number.
pub spec fn Cast.extends(self, earlier: Cast) -> Bool {
  every key: Text {
    not earlier.by_key.has(key) or @by_key.get(key) == earlier.by_key.get(key)
  }
}

pub fn Cast.new() -> Cast { Cast {} }

pub fn Cast.find(self, name: Str) -> Speaker? {
  claim result == @number_of(name)

  @by_key.get(rows.name_key(name))
}

// A name that's new gets the next number, which nobody has yet.
pub fn Cast.speaker(self, name: Str) -> Speaker {
  @by_key.get(rows.name_key(name)) else @names.size
}

pub fn Cast.add(edit self, name: Str) -> Speaker {
  claim @number_of(name) == result and result == (old self).speaker(name)
  claim @extends(old self)

  speaker = @speaker(name)
  if speaker == @names.size {
    @by_key[rows.name_key(name)] = speaker
    @names.push(name)
  }

  speaker
}
