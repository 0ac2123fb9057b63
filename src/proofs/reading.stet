// Shows that a row's depth leads to its speech's label, and that an edit only has to read the
// speeches around it again.
part of reading

pub proof fn depth_leads_to_the_first_row(all: [Row], at: Int) {
  require are_joined(all), 0 <= at < all.size
  claim if is_in_a_speech(all[at]) { reaches(all, at - all[at].depth, at) }
  claim every first in 0..at + 1 {
    if reaches(all, first, at) { is_in_a_speech(all[at]) and first == at - all[at].depth }
  }

  if at > 0 { depth_leads_to_the_first_row(all, at - 1) }
}

proof fn joined_above(all: [Row], end: Int) {
  require are_joined(all), 0 <= end <= all.size
  require end == all.size or all[end].depth == 0
  claim are_joined(all[..end])

  if end < all.size {
    depth_leads_to_the_first_row(all, end)
    prove every at in 0..end {
      if all[at].line is not none { at + all[at].below.size < end }
    }
  }
}

proof fn joined_below(all: [Row], start: Int) {
  require are_joined(all), 0 <= start <= all.size
  require start == all.size or not rows.can_run_on(all[start].text)
  claim are_joined(all[start..])

  prove every at in 0..all.size - start {
    has_its_rows(all[start + at], all[start..].map(row => row.text), at)
  }
}

proof fn joined_together(above: [Row], below: [Row]) {
  require are_joined(above), are_joined(below)
  require above.size == 0
    or below.size == 0
    or not is_in_a_speech(above[above.size - 1])
    or below[0].line is not none
    or not rows.can_run_on(below[0].text)
  claim are_joined(above + below)

  spec all = above + below
  if below.size > 0 { prove has_its_rows(below[0], below.map(row => row.text), 0) }
  if above.size > 0 { depth_leads_to_the_first_row(above, above.size - 1) }
  prove every at in 0..above.size { has_its_depth(all, at) } by { prove has_its_depth(above, at) }

  // The rows below keep their depths too, since the first of them begins anew.
  prove every at in above.size..all.size { has_its_depth(all, at) }

  prove every at in 0..above.size { has_its_rows(all[at], all.map(row => row.text), at) } by {
    prove has_its_rows(above[at], above.map(row => row.text), at)
    prove if above[at].line is not none and at + 1 + above[at].below.size == above.size {
      reaches(above, at, above.size - 1)
    }
  }

  prove every at in above.size..all.size {
    has_its_rows(all[at], all.map(row => row.text), at)
  } by {
    prove has_its_rows(below[at - above.size], below.map(row => row.text), at - above.size)
  }
}

pub proof fn joined_when_replaced(all: [Row], start: Int, end: Int, added: [Row]) {
  require are_joined(all), are_joined(added), 0 <= start <= end <= all.size
  require end == all.size or not rows.can_run_on(all[end].text)
  require start == 0
    or not is_in_a_speech(all[start - 1])
    or (start < end
      and all[start].line is not none
      and added.size > 0
      and added[0].line is not none)
  claim are_joined(all[..start] + added + all[end..])

  joined_above(all, start)
  joined_below(all, end)

  // No speech crosses either edge of what was added.
  joined_together(all[..start], added)

  // The prover finds this one by itself, but it's the other half of the reason.
  joined_together(all[..start] + added, all[end..])
}

pub proof fn joined_whatever_is_learned(before: [Row], after: [Row]) {
  require are_joined(before), before.size == after.size
  require every at, row in before { after[at] == Row { ..row, is_learned: after[at].is_learned } }
  claim are_joined(after) and after.map(row => row.text) == before.map(row => row.text)

  prove after.map(row => row.text) == before.map(row => row.text)
}
