// Ways to pair the items of two lists, in order. Nothing here knows about scripts.
import diff

// A position in each of the two lists.
pub type Pair = (Size, Size)

// Pairs equal items.
pub fn by_diff<T: Key>(before: [T], after: [T]) -> List<Pair> {
  if before.is_empty() or after.is_empty() { return [] }
  diff.items(before, after).filter_map(change => {
    if change is :same(from, to) { (from, to) } else { none }
  })
}

// Pairs the equal items that the two begin and end with, and only leaves the middle to the diff.
pub fn from_both_ends<T: Key>(before: [T], after: [T]) -> List<Pair> {
  limit = min(before.size, after.size)
  var head: Size = 0, tail: Size = 0
  while head < limit and before[head] == after[head] { head += 1 }
  while head + tail < limit and before[before.size - 1 - tail] == after[after.size - 1 - tail] {
    tail += 1
  }

  (from_end, to_end) = (before.size - tail, after.size - tail)
  var pairs = List<Pair>()
  for at in 0..head { pairs.push((at, at)) }
  add_at(edit pairs, (head, head), by_diff(before[head..from_end], after[head..to_end]))
  for at in 0..tail { pairs.push((from_end + at, to_end + at)) }
  pairs
}

// Pairs texts that needn't be equal.
pub fn most_alike(removed: [Text], added: [Text]) -> List<Pair> {
  diff.pair_lines(removed, added, text => text.bytes)
}

// Returns the anchors, and the pairs that `fill` finds between them.
pub fn with_gaps_filled<T>(
  before: [T],
  after: [T],
  anchors: [Pair],
  fill: fn([T], [T]) -> List<Pair>,
) -> List<Pair> {
  var pairs = List<Pair>(), start: Pair = (0, 0)
  for end in anchors {
    add_at(edit pairs, start, fill(before[start.0..end.0], after[start.1..end.1]))
    pairs.push(end)
    start = (end.0 + 1, end.1 + 1)
  }

  add_at(edit pairs, start, fill(before[start.0..], after[start.1..]))
  pairs
}

// The `added` pairs count from `start`.
pub fn add_at(edit pairs: List<Pair>, start: Pair, added: [Pair]) {
  for (from, to) in added { pairs.push((start.0 + from, start.1 + to)) }
}
