// Finds the rows that one writer moved, and that the other rewrote, deleted or moved somewhere
// else.
import ./census { Census }
import ./weave { Strand, is_only_in }

// Says whether only we have the row in this strand's place, and only they have it in another.
pub spec fn is_later_copy(strands: [Strand], strand: Strand) -> Bool {
  is_only_in(strand, :ours)
    and any other in strands { other.text == strand.text and is_only_in(other, :theirs) }
}

// Says of each strand whether it's such a row. If both moved it, the copy that was saved first
// isn't.
pub fn find(strands: [Strand], census: Census) -> List<Bool> {
  claim result.size == strands.size
  claim every at, strand in strands {
    if census.is_taken_out(strand.text) { result[at] == not strand.is_deleted() }
  }

  claim every at, strand in strands {
    if result[at] and not census.is_taken_out(strand.text) { is_later_copy(strands, strand) }
  }

  by_them = Set.of(
    strands
      .filter(strand => strand.has_one_author() and strand.in_theirs)
      .map(strand => strand.text)
  )
  strands.map(strand => if census.is_taken_out(strand.text) {
    not strand.is_deleted()
  } else {
    strand.has_one_author()
      and strand.in_ours
      and census.is_landmark(strand.text)
      and by_them.has(strand.text)
  })
}
