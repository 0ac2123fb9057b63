// Combines two writers' changes to a script. Unlike git's merge, it always has an answer, so that a
// save is never refused: it keeps every row that either of them wrote.
import diff
import ./rows

// `clash_count` is how many rows were put on the list to revisit, because the two writers had
// rewritten the same row in different ways.
pub data Merged { texts: List<Text>, clash_count: Int }

// What one writer did to the rows that both began with. `added[i]` is what they wrote just before
// row i, which includes a rewrite of it, and the last is what they wrote at the end.
type Edits { kept: List<Bool>, added: List<List<Text>> }

pub fn merge(base: [Text], ours: [Text], theirs: [Text]) -> Merged {
  if theirs == base or theirs == ours { return Merged { texts: ours, clash_count: 0 } }
  if ours == base { return Merged { texts: theirs, clash_count: 0 } }

  our = edits(base, ours)
  their = edits(base, theirs)
  var texts = List<Text>(), clash_count = 0
  for at in 0..=base.size {
    // A rewrite goes after what the other writer put before that row.
    our_rows = our.added[at]
    their_rows = their.added[at]
    both = if our.rewrote(at) and not their.rewrote(at) {
      union(their_rows, our_rows)
    } else {
      union(our_rows, their_rows)
    }

    if our.rewrote(at) and their.rewrote(at) and both.size > max(our_rows.size, their_rows.size) {
      texts.append(both.map(text => rows.with_tag(text)))
      clash_count += both.size
    } else {
      texts.append(both)
    }

    if at < base.size and our.kept[at] and their.kept[at] { texts.push(base[at]) }
  }

  Merged { texts, clash_count }
}

fn Edits.rewrote(self, at: Size) -> Bool {
  at < @kept.size and not @kept[at] and not @added[at].is_empty()
}

// Rows that are in both appear once, as they should when a save that seemed to fail is tried again.
fn union(first: [Text], second: [Text]) -> List<Text> {
  if first.is_empty() or second.is_empty() { return first + second }
  diff.items(first, second).map(change => match change {
    :same(at, _) | :removed(at) => first[at]
    :added(at) => second[at]
  })
}

// Where a run of rows was replaced, the new rows are paired with the old ones in order.
fn edits(base: [Text], changed: [Text]) -> Edits {
  var kept = List.filled(base.size, false), added = List.filled(base.size + 1, List<Text>())
  var from = 0, changed_from = 0
  anchors = diff.items(base, changed).filter_map(change => match change {
    :same(before, after) => (before, after)
    else => none
  })

  for (before, after) in anchors + [(base.size, changed.size)] {
    last_place = max(before - 1, from)
    for offset, text in changed[changed_from..after] {
      added[min(from + offset, last_place)].push(text)
    }

    if before < base.size { kept[before] = true }
    (from, changed_from) = (before + 1, after + 1)
  }

  Edits { kept, added }
}
