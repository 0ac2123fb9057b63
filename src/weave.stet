// Lines up three versions of a script: the one that two writers began with, and what each has made
// of it. A row that was rewritten counts as one row deleted and another written.
import ./alignment { Link }
import ./rows
import ./speeches

// One row, and the versions that have it.
pub data Strand { text: Text, in_base: Bool, in_ours: Bool, in_theirs: Bool }

pub fn Strand.has_one_author(self) -> Bool { not @in_base and @in_ours != @in_theirs }

pub fn Strand.is_deleted(self) -> Bool { @in_base and not (@in_ours and @in_theirs) }

pub type Version = base | ours | theirs

pub fn Strand.is_in(self, version: Version) -> Bool {
  match version {
    :base => @in_base
    :ours => @in_ours
    :theirs => @in_theirs
  }
}

pub spec fn surviving(strands: [Strand]) -> [Text] {
  strands.filter(strand => not strand.is_deleted()).map(strand => strand.text)
}

pub spec fn rows_in(strands: [Strand], version: Version) -> [Text] {
  strands.filter(strand => strand.is_in(version)).map(strand => strand.text)
}

// Says whether the strands hold these three versions, row for row, and nothing else.
pub spec fn is_weave_of(strands: [Strand], base: [Text], ours: [Text], theirs: [Text]) -> Bool {
  rows_in(strands, :base) == base
    and rows_in(strands, :ours) == ours
    and rows_in(strands, :theirs) == theirs
    and every strand in strands { strand.in_base or strand.in_ours or strand.in_theirs }
}

// What one writer did at a row of the base. Their rows from `start` to `end` were written just
// before it or in its place. If they kept it, it's their row at `end`. Otherwise `rewrite` is the
// one that it probably became, if any.
data Slot { start: Size, end: Size, is_kept: Bool, rewrite: Size? = none }

spec fn Slot.next_start(self) -> Int {
  if @is_kept { @end + 1 } else { @end }
}

spec fn start_of(slots: [Slot], at: Int) -> Int {
  if 0 < at <= slots.size { slots[at - 1].next_start() } else { 0 }
}

spec fn are_slots_of(slots: [Slot], base: [Text], changed: [Text]) -> Bool {
  every at, slot in slots {
    slot.start == start_of(slots, at)
      and slot.start <= slot.end <= changed.size
      and if slot.is_kept {
        at < base.size and slot.end < changed.size and changed[slot.end] == base[at]
      }
  }
}

pub fn weave(base: [Text], ours: [Text], theirs: [Text]) -> List<Strand> {
  claim is_weave_of(result, base, ours, theirs)

  (our_links, their_links) = (alignment.links(base, ours), alignment.links(base, theirs))
  our_slots = slots(base, ours, alignment.with_own_names(our_links, their_links, base, ours))
  their_slots = slots(base, theirs, alignment.with_own_names(their_links, our_links, base, theirs))
  var strands = List<Strand>()
  for at in 0..base.size + 1 {
    invariant is_weave_of(
      strands,
      base[..min(at, base.size)],
      ours[..start_of(our_slots, at)],
      theirs[..start_of(their_slots, at)],
    )

    strands.append(around(base.get(at), ours, our_slots[at], theirs, their_slots[at]))
  }

  with_speeches_whole(strands)
}

// Returns the strand of the base's `row`, among those that were written at it.
fn around(row: Text?, ours: [Text], our: Slot, theirs: [Text], their: Slot) -> List<Strand> {
  proved require our.start <= our.end <= ours.size and their.start <= their.end <= theirs.size
  proved require if our.is_kept { our.end < ours.size and row == ours[our.end] }
  proved require if their.is_kept { their.end < theirs.size and row == theirs[their.end] }
  claim is_weave_of(
    result,
    if row is some(text) { [text] } else { [] },
    ours[our.start..our.next_start()],
    theirs[their.start..their.next_start()],
  )

  (our_cut, their_cut) = (our.cut(their), their.cut(our))
  var strands =
    written_at(ours, Slot { ..our, end: our_cut }, theirs, Slot { ..their, end: their_cut })
  if row is some(text) {
    strands.push(Strand { text, in_base: true, in_ours: our.is_kept, in_theirs: their.is_kept })
  }

  strands + unshared(ours[our_cut..our.end], theirs[their_cut..their.end], are_ours_first: true)
}

// Returns where the rows end that go above the base's own row. If the other writer kept that, it
// goes straight below its rewrite, so that what they ran on from it can follow.
fn Slot.cut(self, other: Slot) -> Size {
  if other.is_kept and not @is_kept and @rewrite is some(at) { at + 1 } else { @end }
}

// Holds back what one writer added, from a row that would end a speech, until the other's rows have
// stopped running on.
fn with_speeches_whole(strands: [Strand]) -> List<Strand> {
  claim every version: Version { rows_in(result, version) == rows_in(strands, version) }
  claim every strand in result { strands.has(strand) }

  var ordered = List<Strand>(), held = List<Strand>()
  for at, strand in strands {
    invariant every version: Version {
      rows_in(ordered, version) + rows_in(held, version) == rows_in(strands[..at], version)
    }

    invariant every other in held { other.has_one_author() and other.in_ours == held[0].in_ours }

    if held.first() is some(first) {
      if strand.has_one_author() and strand.in_ours == first.in_ours {
        held.push(strand)
        continue
      }

      if not goes_above(strand, first) { ordered.append(replace(edit held, [])) }
    }

    if strand.has_one_author() and not rows.can_run_on(strand.text) {
      held.push(strand)
    } else {
      ordered.push(strand)
    }
  }

  ordered + held
}

// Says whether a strand can pass one that a single writer `added`, and should.
fn goes_above(strand: Strand, added: Strand) -> Bool {
  (in_same, in_other) = if added.in_ours {
    (strand.in_ours, strand.in_theirs)
  } else {
    (strand.in_theirs, strand.in_ours)
  }

  not in_same and (not in_other or rows.can_run_on(strand.text))
}

fn written_at(ours: [Text], our: Slot, theirs: [Text], their: Slot) -> List<Strand> {
  claim is_weave_of(result, [], ours[our.start..our.end], theirs[their.start..their.end])

  // A rewrite goes after what the other writer put before that row.
  are_ours_first = their.rewrite is not none or our.rewrite is none
  if (our.rewrite, their.rewrite) is (some(our_row), some(their_row))
      and ours[our_row] == theirs[their_row] {
    return written(ours[our.start..our_row], theirs[their.start..their_row], are_ours_first)
      + [by_both(ours[our_row])]
      + written(ours[our_row + 1..our.end], theirs[their_row + 1..their.end], are_ours_first)
  }

  written(ours[our.start..our.end], theirs[their.start..their.end], are_ours_first)
}

fn by_both(text: Text) -> Strand {
  Strand { text, in_base: false, in_ours: true, in_theirs: true }
}

// One piece of writing appears once, as it should when a save that seemed to fail is tried again.
// Two pieces each stay whole.
fn written(ours: [Text], theirs: [Text], are_ours_first: Bool) -> List<Strand> {
  claim is_weave_of(result, [], ours, theirs)

  if ours.is_empty() or theirs.is_empty() { return unshared(ours, theirs, are_ours_first) }
  shared = alignment.common_rows(ours, theirs)
  if not is_one_piece(ours, theirs, shared) { return unshared(ours, theirs, are_ours_first) }

  var strands = List<Strand>(), our_start = 0, their_start = 0
  for (our_end, their_end) in shared {
    invariant is_weave_of(strands, [], ours[..our_start], theirs[..their_start])

    strands.append(
      unshared(ours[our_start..our_end], theirs[their_start..their_end], are_ours_first)
    )
    strands.push(by_both(ours[our_end]))
    (our_start, their_start) = (our_end + 1, their_end + 1)
  }

  strands + unshared(ours[our_start..], theirs[their_start..], are_ours_first)
}

// Says whether one writer's rows are all among the other's, with the same speakers. That can't be
// told of a name on its own row, if what it says isn't among them.
fn is_one_piece(ours: [Text], theirs: [Text], shared: [(Size, Size)]) -> Bool {
  if shared.size < min(ours.size, theirs.size) { return false }
  if ours != theirs and rows.is_only_a_label(ours[shared[shared.size - 1].0]) { return false }
  (our_speakers, their_speakers) = (speeches.speakers(ours), speeches.speakers(theirs))
  shared.all(((our, their)) => our_speakers[our] == their_speakers[their])
}

fn unshared(ours: [Text], theirs: [Text], are_ours_first: Bool) -> List<Strand> {
  claim is_weave_of(result, [], ours, theirs)

  our = ours.map(text => Strand { text, in_base: false, in_ours: true, in_theirs: false })
  their = theirs.map(text => Strand { text, in_base: false, in_ours: false, in_theirs: true })
  if are_ours_first { our + their } else { their + our }
}

// Returns a slot for each row of the base, and one for what was written at its end.
fn slots(base: [Text], changed: [Text], proposed: [Link]) -> List<Slot> {
  claim result.size == base.size + 1 and are_slots_of(result, base, changed)
  claim result[base.size].end == changed.size

  links = alignment.fitting(proposed, base, changed)
  var slots = List<Slot>(), start: Size = 0, passed: Size = 0
  for at in 0..base.size {
    invariant slots.size == at and are_slots_of(slots, base, changed)
    invariant start == start_of(slots, at) and start <= changed.size
    invariant every link in links[passed..] { start <= link.to }

    link = if links.get(passed)?.from == at { links[passed] } else { none }
    if link is not none { passed += 1 }
    if link is some(kept) and kept.is_kept {
      slots.push(Slot { start, end: kept.to, is_kept: true })
      start = kept.to + 1
      continue
    }

    // The last rewrite before a kept row takes all the new rows up to there, so that a scene stays
    // in one piece. Any other slot takes those that run on from the row above.
    next = links.get(passed) else Link { from: base.size, to: changed.size, is_kept: true }
    own_end = if link is some(rewritten) { rewritten.to + 1 } else { start }
    end = if link is not none and next.is_kept {
      next.to
    } else {
      own_end + speeches.running_on(changed[own_end..next.to]).size
    }

    slots.push(Slot { start, end, is_kept: false, rewrite: link?.to })
    start = end
  }

  slots.push(Slot { start, end: changed.size, is_kept: false })
  slots
}
