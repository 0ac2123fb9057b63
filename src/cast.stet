// The names in a script, numbered in the order in which they first appeared.
import ./corpus { Speaker }
import ./rows

pub type Cast { pub readonly names: List<Text> = [], by_key: Map<Text, Speaker> = Map() }

pub fn Cast.new() -> Cast { Cast {} }

// A name that's new gets the next number, which nobody has yet.
pub fn Cast.speaker(self, name: Str) -> Speaker {
  @by_key.get(rows.name_key(name)) else @names.size
}

pub fn Cast.add(edit self, name: Str) -> Speaker {
  speaker = @speaker(name)
  if speaker == @names.size {
    @by_key[rows.name_key(name)] = speaker
    @names.push(name)
  }

  speaker
}
