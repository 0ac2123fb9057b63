// Guesses which rows of one version of a script became which rows of another. None of this is
// proved, so weave checks the answers before it uses them.
import diff

// Returns where each row that's unchanged is in the two versions, in order.
//
// The diff may match an old blank row with one inside a new scene, and so cut the scene in two. So
// we take its word for the rows that don't repeat, and work outward from those.
pub fn unchanged(before: [Text], after: [Text]) -> List<(Size, Size)> {
  (before_repeats, after_repeats) = (repeated(before), repeated(after))
  anchors = same_rows(before, after).filter(
    ((from, _)) => not before_repeats.has(before[from]) and not after_repeats.has(before[from])
  )

  var pairs = List<(Size, Size)>(), start: (Size, Size) = (0, 0)
  for end in anchors + [(before.size, after.size)] {
    for (from, to) in from_both_ends(before[start.0..end.0], after[start.1..end.1]) {
      pairs.push((start.0 + from, start.1 + to))
    }

    if end.0 < before.size { pairs.push(end) }
    start = (end.0 + 1, end.1 + 1)
  }

  pairs
}

// Says which of the `added` rows each of the `removed` ones became, by their positions.
pub fn rewritten(removed: [Text], added: [Text]) -> Map<Size, Size> {
  Map.of_pairs(diff.pair_lines(removed, added, text => text.bytes))
}

fn repeated(texts: [Text]) -> Set<Text> {
  var seen = Set<Text>(), repeated = Set<Text>()
  for text in texts {
    if not seen.add(text) { _ = repeated.add(text) }
  }

  repeated
}

// Matches the rows that the two begin and end with, and only leaves the middle to the diff.
fn from_both_ends(before: [Text], after: [Text]) -> List<(Size, Size)> {
  limit = min(before.size, after.size)
  var head: Size = 0, tail: Size = 0
  while head < limit and before[head] == after[head] { head += 1 }
  while head + tail < limit and before[before.size - 1 - tail] == after[after.size - 1 - tail] {
    tail += 1
  }

  (from_end, to_end) = (before.size - tail, after.size - tail)
  var pairs = List<(Size, Size)>()
  for at in 0..head { pairs.push((at, at)) }
  for (from, to) in same_rows(before[head..from_end], after[head..to_end]) {
    pairs.push((head + from, head + to))
  }

  for at in 0..tail { pairs.push((from_end + at, to_end + at)) }
  pairs
}

fn same_rows(before: [Text], after: [Text]) -> List<(Size, Size)> {
  if before.is_empty() or after.is_empty() { return [] }
  diff.items(before, after).filter_map(change => {
    if change is :same(from, to) { (from, to) } else { none }
  })
}
