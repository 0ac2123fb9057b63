// Approvals, which say that a line is meant to sound as it does.
import ./rows
import ./words

// It covers whoever has this name saying these words. It doesn't hold a speaker's number, since the
// name may not be in the cast.
pub data Approval { name_key: Text, words: Text }

pub spec fn Approval.is_of(self, name: Str, said: Str) -> Bool {
  @name_key == rows.name_key(name) and @words == words.bare(said)
}

// Says whether this is just what the row approves, if anything.
pub spec fn is_read_from(approval: Approval?, text: Str) -> Bool {
  if rows.meaning(text) is :approval(name, said) {
    approval is some(found) and found.is_of(name, said)
  } else {
    approval is none
  }
}

pub fn of_line(name: Str, said: Str) -> Approval {
  claim result.is_of(name, said)

  Approval { name_key: rows.name_key(name), words: words.bare(said) }
}

// This is none unless the row is an approval.
pub fn in_row(text: Str) -> Approval? {
  claim is_read_from(result, text)

  :approval(name, said) = rows.meaning(text) else return none
  of_line(name, said)
}

// Returns the row that approves this line. It's none if the name can't be read back from one, which
// takes a bracket that isn't closed.
pub fn row_for(name: Str, said: Str) -> Text? {
  claim if result is some(text) { in_row(text) == of_line(name, said) }

  var text = "{rows.approval_keyword} {name}: {said}"

  // The line's last word mustn't be taken for a flag.
  if rows.has_tag(text) { text.push('.') }
  if in_row(text) == of_line(name, said) { text } else { none }
}
