// Shares out one writer's rows among the rows of the base.
part of weave

// What one writer did at a row of the base. Their rows from `start` to `end` were written just
// before it or in its place. If they kept it, it's their row at `end`. Otherwise `rewrite` is the
// one that it probably became, if any.
data Slot { start: Size, end: Size, is_kept: Bool, rewrite: Size? = none }

spec fn Slot.next_start(self) -> Int {
  if @is_kept { @end + 1 } else { @end }
}

spec fn start_of(slots: [Slot], at: Int) -> Int {
  if 0 < at <= slots.size { slots[at - 1].next_start() } else { 0 }
}

spec fn are_slots_of(slots: [Slot], base: [Text], changed: [Text]) -> Bool {
  every at, slot in slots {
    slot.start == start_of(slots, at)
      and slot.start <= slot.end <= changed.size
      and if slot.is_kept {
        at < base.size and slot.end < changed.size and changed[slot.end] == base[at]
      }
  }
}

// Returns a slot for each row of the base, and one for what was written at its end.
fn slots(base: [Text], changed: [Text], proposed: [Link]) -> List<Slot> {
  claim result.size == base.size + 1 and are_slots_of(result, base, changed)
  claim result[base.size].end == changed.size

  links = alignment.fitting(proposed, base, changed)
  var slots = List<Slot>(), start: Size = 0, passed: Size = 0
  for at in 0..base.size {
    invariant slots.size == at and are_slots_of(slots, base, changed)
    invariant start == start_of(slots, at) and start <= changed.size
    invariant every link in links[passed..] { start <= link.to }

    link = if links.get(passed)?.from == at { links[passed] } else { none }
    if link is not none { passed += 1 }
    if link is some(kept) and kept.is_kept {
      slots.push(Slot { start, end: kept.to, is_kept: true })
      start = kept.to + 1
      continue
    }

    next = links.get(passed) else Link { from: base.size, to: changed.size, is_kept: true }
    end = slot_end(changed, start, rewrite: link?.to, next)
    slots.push(Slot { start, end, is_kept: false, rewrite: link?.to })
    start = end
  }

  slots.push(Slot { start, end: changed.size, is_kept: false })
  slots
}
