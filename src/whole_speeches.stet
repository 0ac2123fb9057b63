// A weave works a row at a time, and a speech can come apart at four of its steps. These are the
// choices that keep it whole, in the order in which the weave makes them.
part of weave

// 1. Which rows a writer kept. One who kept nothing of a speech but its name may have written
// another in its place. If the `other` writer kept none of it, the name counts as rewritten, so
// that the new words still have it.
fn with_own_names(links: [Link], other: [Link], base: [Text], changed: [Text]) -> List<Link> {
  (is_kept, is_kept_by_other) = (kept_rows(links, base.size), kept_rows(other, base.size))
  bare_names = Set.of(speeches.spans(base).filter_map(span => {
    is_bare = span.size() > 1
      and not span.of(is_kept)[1..].has(true)
      and not span.of(is_kept_by_other).has(true)
    if is_bare and rows.is_only_a_label(base[span.start]) { span.start } else { none }
  }))

  links.map(link => {
    is_own = bare_names.has(link.from)
      and changed.get(link.to + 1) is some(below)
      and rows.can_run_on(below)
    Link { ..link, is_kept: link.is_kept and not is_own }
  })
}

fn kept_rows(links: [Link], count: Size) -> List<Bool> {
  var is_kept = List.filled(count, false)
  for link in links { is_kept[link.from] = link.is_kept }
  is_kept
}

// 2. Where a slot ends, if the writer didn't keep its row. It takes the rows that run on from its
// `rewrite`, or else from the row above. But the last rewrite before a kept row takes all the new
// rows up to there, so that a scene stays in one piece. `next` is the link of a later row.
fn slot_end(changed: [Text], start: Size, rewrite: Size?, next: Link) -> Size {
  if rewrite is not none and next.is_kept { return next.to }
  own_end = if rewrite is some(at) { at + 1 } else { start }
  own_end + speeches.running_on(changed[own_end..next.to]).size
}

// 3. Where the base's own row goes among a slot's rows. That's at the end, unless only the `other`
// writer kept it. It then goes straight below its rewrite, so that what they ran on from it can
// follow.
fn Slot.place_of_base_row(self, other: Slot) -> Size {
  if other.is_kept and not @is_kept and @rewrite is some(at) { at + 1 } else { @end }
}

// 4. Whose rows come first. What one writer added is held back, from a row that would end a speech,
// until the other's rows have stopped running on.
fn with_additions_held_back(strands: [Strand]) -> List<Strand> {
  claim every version: Version { rows_in(result, version) == rows_in(strands, version) }
  claim every strand in result { strands.has(strand) }

  var ordered = List<Strand>(), held = List<Strand>()
  for at, strand in strands {
    invariant every version: Version {
      rows_in(ordered, version) + rows_in(held, version) == rows_in(strands[..at], version)
    }

    invariant every other in held { other.has_one_author() and other.in_ours == held[0].in_ours }

    if held.first() is some(first) {
      if strand.has_one_author() and strand.in_ours == first.in_ours {
        held.push(strand)
        continue
      }

      if not goes_above(strand, first) { ordered.append(replace(edit held, [])) }
    }

    if strand.has_one_author() and not rows.can_run_on(strand.text) {
      held.push(strand)
    } else {
      ordered.push(strand)
    }
  }

  ordered + held
}

// Says whether a strand can pass one that a single writer `added`, and should.
fn goes_above(strand: Strand, added: Strand) -> Bool {
  (in_same, in_other) = if added.in_ours {
    (strand.in_ours, strand.in_theirs)
  } else {
    (strand.in_theirs, strand.in_ours)
  }

  not in_same and (not in_other or rows.can_run_on(strand.text))
}
