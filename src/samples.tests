// The sample script, and a short way to write others, for the tests of every subject.
const sample_bytes: [u8] = embed "../samples/saltmarsh.txt"

pub const saltmarsh: Text = sample_bytes.utf8_lossy()

// The sample's row 61 is a stray line, which is one that sounds like someone else. Brine says it.
pub const stray_words = "Let us tread gently here, for there is peace in this place, my child."
pub const stray_approval = "@approve Brine: {stray_words}"

// Speakers by number, for the tests that have no script.
pub const pirate = 0
pub const priest = 1
pub const parrot = 2

// In shorthand, a bar goes between rows, and a star stands for a flag.
pub fn rows_of(shorthand: Str) -> List<Text> {
  if shorthand.is_empty() { return [] }
  shorthand.split('|').map(row => row.replace("*", " #revisit"))
}

pub fn shorthand_for(texts: [Text]) -> Text { texts.join("|").replace(" #revisit", "*") }
