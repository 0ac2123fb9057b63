// Finds the rows that a merge would give to another speaker than they were written for.
import ./speeches
import ./weave { Strand }

// Says of each strand whether it's such a row. One that was there before may have the speaker that
// either writer left it with, since one of them may have changed its label.
pub fn find(strands: [Strand]) -> List<Bool> {
  claim result.size == strands.size

  var ours: Text? = none, theirs: Text? = none, merged: Text? = none
  var found = List<Bool>()
  for strand in strands {
    if strand.in_ours { ours = speeches.speaker_after(ours, strand.text) }
    if strand.in_theirs { theirs = speeches.speaker_after(theirs, strand.text) }
    if strand.is_deleted() {
      found.push(false)
      continue
    }

    merged = speeches.speaker_after(merged, strand.text)
    found.push(
      if strand.in_base {
        merged != ours and merged != theirs
      } else {
        (strand.in_ours and merged != ours) or (strand.in_theirs and merged != theirs)
      }
    )
  }

  found
}
