// Lines up three versions of a script: the one that two writers began with, and what each has made
// of it. A row that was rewritten counts as one row deleted and another written.
import diff

// One row, and the versions that have it.
pub data Strand { text: Text, in_base: Bool, in_ours: Bool, in_theirs: Bool }

// What one writer did at a row of the base. Their rows from `start` to `end` were written just
// before it or in its place. If they kept it, it's their row at `end`.
data Slot { start: Size, end: Size, is_kept: Bool }

fn Slot.is_rewrite(self) -> Bool { not @is_kept and @start < @end }

pub fn weave(base: [Text], ours: [Text], theirs: [Text]) -> List<Strand> {
  our_slots = slots(base, ours)
  their_slots = slots(base, theirs)
  var strands = List<Strand>()
  for at in 0..base.size + 1 {
    (our, their) = (our_slots[at], their_slots[at])

    // A rewrite goes after what the other writer put before that row.
    are_ours_first = their.is_rewrite() or not our.is_rewrite()
    strands.append(
      written(ours[our.start..our.end], theirs[their.start..their.end], are_ours_first)
    )
    if base.get(at) is some(text) {
      strands.push(Strand { text, in_base: true, in_ours: our.is_kept, in_theirs: their.is_kept })
    }
  }

  strands
}

// Rows that are in both appear once, as they should when a save that seemed to fail is tried again.
fn written(ours: [Text], theirs: [Text], are_ours_first: Bool) -> List<Strand> {
  var strands = List<Strand>(), our_start = 0, their_start = 0
  for (our_end, their_end) in common_rows(ours, theirs) {
    strands.append(
      unshared(ours[our_start..our_end], theirs[their_start..their_end], are_ours_first)
    )
    strands.push(Strand { text: ours[our_end], in_base: false, in_ours: true, in_theirs: true })
    (our_start, their_start) = (our_end + 1, their_end + 1)
  }

  strands + unshared(ours[our_start..], theirs[their_start..], are_ours_first)
}

fn unshared(ours: [Text], theirs: [Text], are_ours_first: Bool) -> List<Strand> {
  our = ours.map(text => Strand { text, in_base: false, in_ours: true, in_theirs: false })
  their = theirs.map(text => Strand { text, in_base: false, in_ours: false, in_theirs: true })
  if are_ours_first { our + their } else { their + our }
}

// Returns a slot for each row of the base, and one for what was written at its end. Where a run of
// rows was replaced, the new rows are paired with the old ones in order.
fn slots(base: [Text], changed: [Text]) -> List<Slot> {
  var slots = List<Slot>(), start = 0
  for (before, after) in common_rows(base, changed) + [(base.size, changed.size)] {
    while slots.size < before {
      end = if slots.size == before - 1 { after } else { min(start + 1, after) }
      slots.push(Slot { start, end, is_kept: false })
      start = end
    }

    slots.push(Slot { start, end: after, is_kept: before < base.size })
    start = after + 1
  }

  slots
}

// Returns where each row that's unchanged is in the two versions.
fn common_rows(before: [Text], after: [Text]) -> List<(Size, Size)> {
  if before.is_empty() or after.is_empty() { return [] }
  diff.items(before, after).filter_map(change => match change {
    :same(from, to) => (from, to)
    else => none
  })
}
