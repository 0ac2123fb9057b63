// Lines up three versions of a script: the one that two writers began with, and what each has made
// of it. A row that was rewritten counts as one row deleted and another written.
//
// Each writer's version is aligned with the base, and cut into a slot for each of the base's rows.
// The two writers' slots are then woven together, a row of the base at a time.
part slots, whole_speeches

import ./alignment { Link }
import ./rows
import ./speeches

// One row, and the versions that have it.
pub data Strand { text: Text, in_base: Bool, in_ours: Bool, in_theirs: Bool }

pub fn Strand.has_one_author(self) -> Bool { not @in_base and @in_ours != @in_theirs }

pub fn Strand.is_deleted(self) -> Bool { @in_base and not (@in_ours and @in_theirs) }

pub type Version = base | ours | theirs

pub fn Strand.is_in(self, version: Version) -> Bool {
  match version {
    :base => @in_base
    :ours => @in_ours
    :theirs => @in_theirs
  }
}

pub spec fn is_only_in(strand: Strand, version: Version) -> Bool {
  strand.is_in(:base) == (version is :base)
    and strand.is_in(:ours) == (version is :ours)
    and strand.is_in(:theirs) == (version is :theirs)
}

pub spec fn surviving(strands: [Strand]) -> [Text] {
  strands.filter(strand => not strand.is_deleted()).map(strand => strand.text)
}

pub spec fn rows_in(strands: [Strand], version: Version) -> [Text] {
  strands.filter(strand => strand.is_in(version)).map(strand => strand.text)
}

// Says whether the strands hold these three versions, row for row, and nothing else.
pub spec fn is_weave_of(strands: [Strand], base: [Text], ours: [Text], theirs: [Text]) -> Bool {
  rows_in(strands, :base) == base
    and rows_in(strands, :ours) == ours
    and rows_in(strands, :theirs) == theirs
    and every strand in strands { strand.in_base or strand.in_ours or strand.in_theirs }
}

pub fn weave(base: [Text], ours: [Text], theirs: [Text]) -> List<Strand> {
  claim is_weave_of(result, base, ours, theirs)

  (our_links, their_links) = (alignment.links(base, ours), alignment.links(base, theirs))
  our_slots = slots(base, ours, with_own_names(our_links, their_links, base, ours))
  their_slots = slots(base, theirs, with_own_names(their_links, our_links, base, theirs))
  var strands = List<Strand>()
  for at in 0..base.size + 1 {
    invariant is_weave_of(
      strands,
      base[..min(at, base.size)],
      ours[..start_of(our_slots, at)],
      theirs[..start_of(their_slots, at)],
    )

    strands.append(woven_slots(base.get(at), ours, our_slots[at], theirs, their_slots[at]))
  }

  with_additions_held_back(strands)
}

// Returns the strand of the base's `row`, among those of the new rows in the two slots. Only the
// new rows above it can be ones that both writers wrote.
fn woven_slots(row: Text?, ours: [Text], our: Slot, theirs: [Text], their: Slot) -> List<Strand> {
  proved require our.start <= our.end <= ours.size and their.start <= their.end <= theirs.size
  proved require if our.is_kept { our.end < ours.size and row == ours[our.end] }
  proved require if their.is_kept { their.end < theirs.size and row == theirs[their.end] }
  claim is_weave_of(
    result,
    if row is some(text) { [text] } else { [] },
    ours[our.start..our.next_start()],
    theirs[their.start..their.next_start()],
  )

  (our_cut, their_cut) = (our.place_of_base_row(their), their.place_of_base_row(our))
  (our_above, their_above) = (Slot { ..our, end: our_cut }, Slot { ..their, end: their_cut })
  var strands = with_shared_rewrite_once(ours, our_above, theirs, their_above)
  if row is some(text) {
    strands.push(Strand { text, in_base: true, in_ours: our.is_kept, in_theirs: their.is_kept })
  }

  strands + kept_apart(ours[our_cut..our.end], theirs[their_cut..their.end], are_ours_first: true)
}

// Weaves the two slots' new rows. If both writers rewrote the base's row in the same way, that
// rewrite appears once, and the rows above and below it are woven separately.
fn with_shared_rewrite_once(ours: [Text], our: Slot, theirs: [Text], their: Slot) -> List<Strand> {
  claim is_weave_of(result, [], ours[our.start..our.end], theirs[their.start..their.end])

  // A rewrite goes after what the other writer put before that row.
  are_ours_first = their.rewrite is not none or our.rewrite is none
  if (our.rewrite, their.rewrite) is (some(our_row), some(their_row))
      and ours[our_row] == theirs[their_row] {
    (our_above, their_above) = (ours[our.start..our_row], theirs[their.start..their_row])
    (our_below, their_below) = (ours[our_row + 1..our.end], theirs[their_row + 1..their.end])
    return with_shared_rows_once(our_above, their_above, are_ours_first)
      + [by_both(ours[our_row])]
      + with_shared_rows_once(our_below, their_below, are_ours_first)
  }

  with_shared_rows_once(ours[our.start..our.end], theirs[their.start..their.end], are_ours_first)
}

// Weaves two runs of new rows. If they're one piece of writing, the rows that they share appear
// once, as they should when a save that seemed to fail is tried again. Two pieces each stay whole.
fn with_shared_rows_once(ours: [Text], theirs: [Text], are_ours_first: Bool) -> List<Strand> {
  claim is_weave_of(result, [], ours, theirs)

  if ours.is_empty() or theirs.is_empty() { return kept_apart(ours, theirs, are_ours_first) }
  shared = alignment.common_rows(ours, theirs)
  if not is_one_piece(ours, theirs, shared) { return kept_apart(ours, theirs, are_ours_first) }

  var strands = List<Strand>(), our_start = 0, their_start = 0
  for (our_end, their_end) in shared {
    invariant is_weave_of(strands, [], ours[..our_start], theirs[..their_start])

    strands.append(
      kept_apart(ours[our_start..our_end], theirs[their_start..their_end], are_ours_first)
    )
    strands.push(by_both(ours[our_end]))
    (our_start, their_start) = (our_end + 1, their_end + 1)
  }

  strands + kept_apart(ours[our_start..], theirs[their_start..], are_ours_first)
}

// Says whether one writer's rows are all among the other's, with the same speakers. That can't be
// told of a name on its own row, if what it says isn't among them.
fn is_one_piece(ours: [Text], theirs: [Text], shared: [(Size, Size)]) -> Bool {
  if shared.size < min(ours.size, theirs.size) { return false }
  if ours != theirs and rows.is_only_a_label(ours[shared[shared.size - 1].0]) { return false }
  (our_speakers, their_speakers) =
    (speeches.speakers_by_row(ours), speeches.speakers_by_row(theirs))
  shared.all(((our, their)) => our_speakers[our] == their_speakers[their])
}

// Puts one run of new rows after the other, even if they have rows in common.
fn kept_apart(ours: [Text], theirs: [Text], are_ours_first: Bool) -> List<Strand> {
  claim is_weave_of(result, [], ours, theirs)

  our = ours.map(text => Strand { text, in_base: false, in_ours: true, in_theirs: false })
  their = theirs.map(text => Strand { text, in_base: false, in_ours: false, in_theirs: true })
  if are_ours_first { our + their } else { their + our }
}

fn by_both(text: Text) -> Strand {
  Strand { text, in_base: false, in_ours: true, in_theirs: true }
}
