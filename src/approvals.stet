// Approvals, which say that a line is meant to sound as it does.
import ./rows
import ./words

// It covers whoever has this name saying these words. It doesn't hold a speaker's number, since the
// name may not be in the cast.
pub data Approval { name_key: Text, words: Text }

pub fn of_line(name: Str, said: Str) -> Approval {
  Approval { name_key: rows.name_key(name), words: words.bare(said) }
}

// This is none unless the row is an approval.
pub fn in_row(text: Str) -> Approval? {
  :approval(name, said) = rows.meaning(text) else return none
  of_line(name, said)
}
