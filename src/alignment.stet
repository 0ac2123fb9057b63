// Works out which rows of one version of a script became which rows of another. The plan is:
//
// 1. Cut both versions into units, which are whole speeches wherever they can be (units.stet).
// 2. Match the units that are the same.
// 3. Pair the rows of those units, and pair the rows between them by how alike they are.
// 4. Say of each pair whether the row was kept or rewritten.
import ./pairing { Pair, add_at, by_diff, from_both_ends, most_alike, with_gaps_filled }
import ./rows
import ./spans { Span }
import ./speeches
import ./units { Identity, Unit }

// The row at `from` became the one at `to`, either by being left as it was or by being rewritten.
pub data Link { from: Size, to: Size, is_kept: Bool }

// Returns the links in order. They aren't proved to be right, so pass them through `fitting`.
pub fn links(before: [Text], after: [Text]) -> List<Link> {
  (old_units, new_units) = units.cut(before, after)
  matches = matching_units(before, old_units, after, new_units)
  pairs = paired_rows(before, old_units, after, new_units, matches)

  // A speech that was moved shares no row with one whose place it happens to take.
  old_intact = units.intact_by_row(old_units, before.size)
  new_intact = units.intact_by_row(new_units, after.size)
  pairs.map(((from, to)) => {
    Link { from, to, is_kept: before[from] == after[to] and old_intact[from] == new_intact[to] }
  })
}

// Returns where each row that's unchanged is in the two versions.
pub fn common_rows(before: [Text], after: [Text]) -> List<(Size, Size)> {
  claim every (from, to) in result {
    from < before.size and to < after.size and before[from] == after[to]
  }

  claim every at in 1..result.size {
    result[at - 1].0 < result[at].0 and result[at - 1].1 < result[at].1
  }

  kept = links(before, after).filter(link => link.is_kept)
  fitting(kept, before, after).map(link => (link.from, link.to))
}

// `links` isn't proved, so we only take those that fit. A bug there could make a row look
// rewritten, but not lose it.
pub fn fitting(proposed: [Link], before: [Text], after: [Text]) -> List<Link> {
  claim every link in result {
    proposed.has(link)
      and link.from < before.size
      and link.to < after.size
      and if link.is_kept { before[link.from] == after[link.to] }
  }

  claim every at, link in result {
    every earlier in result[..at] { earlier.from < link.from and earlier.to < link.to }
  }

  var taken = List<Link>()
  for link in proposed {
    if taken.last() is some(last) and (link.from <= last.from or link.to <= last.to) { continue }
    if (before[link.from] == after[link.to]) or not link.is_kept { taken.push(link) }
  }

  taken
}

// The diff may match an old blank row with one inside a new scene, and so cut the scene in two. Or
// it may match the last rows of two speeches that only end alike. So we take its word for openings
// that don't repeat, and work outward from those.
fn matching_units(
  before: [Text],
  old_units: [Unit],
  after: [Text],
  new_units: [Unit],
) -> List<Pair> {
  (old_places, old_openings) = openings(old_units, before)
  (new_places, new_openings) = openings(new_units, after)
  (old_repeats, new_repeats) = (repeated(old_openings), repeated(new_openings))
  anchors = by_diff(old_openings, new_openings).filter_map(((from, to)) => {
    repeats = old_repeats.has(old_openings[from]) or new_repeats.has(old_openings[from])
    if repeats { none } else { (old_places[from], new_places[to]) }
  })

  (was, now) = (old_units.map(unit => unit.identity), new_units.map(unit => unit.identity))
  with_gaps_filled(was, now, anchors, from_both_ends)
}

// A speech's opening is its first unit, along with any name on a row above that. Returns where
// those units are, and each one's name and identity.
fn openings(all: [Unit], texts: [Text]) -> (List<Size>, List<(Text, Identity)>) {
  everywhere: List<Size> = List.filled_by(all.size, at => at)
  places = everywhere.filter(at => at == 0 or all[at - 1].speech_start != all[at].speech_start)
  found = places.map(at => {
    (texts[all[at].speech_start..all[at].span.start].join(""), all[at].identity)
  })

  (places, found)
}

fn repeated<T: Key + Copy>(items: [T]) -> Set<T> {
  var seen = Set<T>(), repeated = Set<T>()
  for item in items {
    if not seen.add(item) { _ = repeated.add(item) }
  }

  repeated
}

// Turns the `matches` between units into pairs of rows, and fills the gaps between them.
fn paired_rows(
  before: [Text],
  old_units: [Unit],
  after: [Text],
  new_units: [Unit],
  matches: [Pair],
) -> List<Pair> {
  var pairs = List<Pair>(), done: Pair = (0, 0)
  for (from, to) in matches {
    (was, now) = (old_units[from], new_units[to])

    // If two speeches match from some later row on, their first rows go together too.
    first = (was.speech_start, now.speech_start)
    if done.0 <= first.0 < was.span.start and done.1 <= first.1 < now.span.start {
      add_at(edit pairs, done, by_speech(before[done.0..first.0], after[done.1..first.1]))
      pairs.push(first)
      done = (first.0 + 1, first.1 + 1)
    }

    start = (was.span.start, now.span.start)
    add_at(edit pairs, done, by_speech(before[done.0..start.0], after[done.1..start.1]))
    add_at(edit pairs, start, by_row(was.span.of(before), now.span.of(after)))
    done = (was.span.end, now.span.end)
  }

  add_at(edit pairs, done, by_speech(before[done.0..], after[done.1..]))
  pairs
}

// Lines up a run of rows with the one that replaced it, by pairing the speeches that are most
// alike. Rows that go on from a speech above the run can only be paired with each other.
fn by_speech(removed: [Text], added: [Text]) -> List<Pair> {
  if removed.is_empty() or added.is_empty() { return [] }
  start: Pair = (speeches.running_on(removed).size, speeches.running_on(added).size)
  var pairs = by_row(removed[..start.0], added[..start.1])
  (before, after) = (removed[start.0..], added[start.1..])
  (was, now) = (speeches.spans(before), speeches.spans(after))
  for (from, to) in most_alike(joined(was, before), joined(now, after)) {
    offset = (start.0 + was[from].start, start.1 + now[to].start)
    add_at(edit pairs, offset, by_row(was[from].of(before), now[to].of(after)))
  }

  pairs
}

fn joined(spans: [Span], texts: [Text]) -> List<Text> {
  spans.map(span => span.of(texts).join(" "))
}

// Lines up two versions of one speech, or of a part of it.
fn by_row(before: [Text], after: [Text]) -> List<Pair> {
  if before == after { return List.filled_by(before.size, at => (at, at)) }
  if before.is_empty() or after.is_empty() { return [] }
  if rows.can_run_on(before[0]) {
    return with_gaps_filled(before, after, from_both_ends(before, after), most_alike)
  }

  var pairs: List<Pair> = [(0, 0)]
  add_at(edit pairs, (1, 1), by_row(before[1..], after[1..]))
  pairs
}
