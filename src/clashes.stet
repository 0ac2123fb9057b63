// Finds the new rows in each passage where both writers changed the same row. A passage ends at
// each landmark that both left in its place.
import ./census { Census, has_nothing_in_common }
import ./rows
import ./weave { Strand, is_only_in }

// Says whether the strands at `our` and `their` are each one writer's, and share a passage with the
// one at `row`, which both took out.
pub spec fn is_clash(strands: [Strand], census: Census, row: Int, our: Int, their: Int) -> Bool {
  are_rivals(strands, census, row, our, their) and every at in 0..strands.size {
    if ends_passage(strands[at], census) { (at < our) == (at < row) and (at < their) == (at < row) }
  }
}

spec fn are_rivals(strands: [Strand], census: Census, row: Int, our: Int, their: Int) -> Bool {
  0 <= row < strands.size
    and 0 <= our < strands.size
    and 0 <= their < strands.size
    and is_only_in(strands[row], :base)
    and is_only_in(strands[our], :ours)
    and is_only_in(strands[their], :theirs)
    and not census.is_landmark(strands[our].text)
    and not census.is_landmark(strands[their].text)
}

// Says whether the strand at `at` is one writer's, and shares a passage with the one at `row`,
// which both took out, in a merge where they added nothing in common.
pub spec fn is_lone_rewrite(strands: [Strand], census: Census, row: Int, at: Int) -> Bool {
  0 <= row < strands.size
    and 0 <= at < strands.size
    and is_only_in(strands[row], :base)
    and census.has_lost(strands[row].text)
    and census.is_new_writing(strands[at])
    and has_nothing_in_common(census)
    and every end in 0..strands.size {
      if ends_passage(strands[end], census) { (end < at) == (end < row) }
    }
}

// Says of each strand whether it may be a rewrite that clashes.
pub fn find(strands: [Strand], census: Census) -> List<Bool> {
  claim result.size == strands.size
  claim every at, is_flagged in result {
    if is_flagged { census.is_new_writing(strands[at]) }
  }

  claim every row: Int, our: Int, their: Int {
    if is_clash(strands, census, row, our, their) { result[our] and result[their] }
  }

  claim every row: Int, at: Int {
    if is_lone_rewrite(strands, census, row, at) { result[at] }
  }

  var flags = List<Bool>()
  for end, strand in strands {
    invariant flags.size == 0 or ends_passage(strands[flags.size - 1], census)

    invariant every row: Int, our: Int, their: Int {
      if is_clash(strands, census, row, our, their) and row < flags.size {
        our < flags.size and their < flags.size and flags[our] and flags[their]
      }
    }

    invariant every row: Int, at: Int {
      if is_lone_rewrite(strands, census, row, at) and row < flags.size {
        at < flags.size and flags[at]
      }
    }

    if ends_passage(strand, census) {
      flags.append(passage_flags(strands[flags.size..end], census))
      flags.push(false)
    }
  }

  flags + passage_flags(strands[flags.size..], census)
}

pub fn ends_passage(strand: Strand, census: Census) -> Bool {
  strand.in_base and not strand.is_deleted() and census.is_landmark(strand.text)
}

// The files don't say which new row took the place of which old one, so all of them are flagged.
fn passage_flags(passage: [Strand], census: Census) -> List<Bool> {
  is_disputed = has_clash(passage, census)
  passage.map(strand => is_disputed and census.is_new_writing(strand))
}

fn has_clash(passage: [Strand], census: Census) -> Bool {
  has_rival_changes(passage, census) or has_move_against_change(passage, census)
}

// Says whether both writers took out the same row, and either each wrote a row that the other
// didn't, or one wrote nothing. That one may have put their rewrite in another passage.
fn has_rival_changes(passage: [Strand], census: Census) -> Bool {
  claim if (any strand in passage { is_only_in(strand, :base) })
      and (any strand in passage { is_only_in(strand, :ours) })
      and (any strand in passage { is_only_in(strand, :theirs) }) {
    result
  }

  claim if (any strand in passage { is_only_in(strand, :base) and census.has_lost(strand.text) })
      and (any strand in passage { strand.has_one_author() })
      and has_nothing_in_common(census) {
    result
  }

  has_ours = passage.any(strand => strand.has_one_author() and strand.in_ours)
  has_theirs = passage.any(strand => strand.has_one_author() and strand.in_theirs)
  if not has_ours and not has_theirs { return false }

  ours_lacks = Set.of(
    passage.filter(strand => strand.in_base and not strand.in_ours).map(strand => strand.text)
  )

  // Two copies of a name on its own row belong to different speeches.
  left_by_both = passage.filter(strand => {
    strand.in_base
      and not strand.in_theirs
      and ours_lacks.has(strand.text)
      and not (strand.in_ours and rows.is_only_a_label(strand.text))
  })

  if has_ours and has_theirs { return not left_by_both.is_empty() }

  has_shared_writing = passage.any(strand => {
    not strand.in_base and not strand.has_one_author() and census.is_added_by_both(strand.text)
  })

  not has_shared_writing and left_by_both.any(strand => census.has_lost(strand.text))
}

// Says whether one writer moved a row out of the passage, while the other rewrote or deleted it. It
// has left the passage in both versions, yet one of them still has it.
fn has_move_against_change(passage: [Strand], census: Census) -> Bool {
  passage.any(
    strand => not strand.in_ours and not strand.in_theirs and census.is_taken_out(strand.text)
  )
}
