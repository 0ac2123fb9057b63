// Guesses which rows of one version of a script became which rows of another. None of this is
// proved, so weave checks the answers before it uses them.
import diff
import ./rows
import ./speeches { Span }

// The row at `from` became the one at `to`, either by being left as it was or by being rewritten.
pub data Link { from: Size, to: Size, is_kept: Bool }

// Positions in the two versions.
type Pair = (Size, Size)

// Some rows that are compared together, by their `key`. Their speech begins in the row `first`.
data Part { span: Span, first: Size, key: Text }

// Returns the links in order. A name on its own row looks like any other of that character's, so
// it's never matched for itself, but goes by the rest of its speech.
pub fn links(before: [Text], after: [Text]) -> List<Link> {
  settled = settled_speeches(before, after)
  (old_parts, new_parts) = parts(before, after, settled)
  var pairs = List<Pair>(), done: Pair = (0, 0)
  for (from, to) in same_parts(before, old_parts, after, new_parts) {
    (was, now) = (old_parts[from], new_parts[to])
    if done.0 <= was.first < was.span.start and done.1 <= now.first < now.span.start {
      add_at(
        edit pairs,
        done,
        by_speech(before[done.0..was.first], after[done.1..now.first], settled),
      )
      pairs.push((was.first, now.first))
      done = (was.first + 1, now.first + 1)
    }

    start = (was.span.start, now.span.start)
    add_at(edit pairs, done, by_speech(before[done.0..start.0], after[done.1..start.1], settled))
    add_at(edit pairs, start, by_row(was.span.of(before), now.span.of(after)))
    done = (was.span.end, now.span.end)
  }

  add_at(edit pairs, done, by_speech(before[done.0..], after[done.1..], settled))
  pairs.map(((from, to)) => Link { from, to, is_kept: before[from] == after[to] })
}

// A writer who kept nothing of a speech but its name may have written another in its place. If the
// `other` writer kept none of it, the name counts as rewritten, so that the new words still have
// it.
pub fn with_own_names(links: [Link], other: [Link], base: [Text], changed: [Text]) -> List<Link> {
  (is_kept, is_kept_by_other) = (kept_rows(links, base.size), kept_rows(other, base.size))
  bare_names = Set.of(speeches.spans(base).filter_map(span => {
    is_bare = span.end > span.start + 1
      and not span.of(is_kept)[1..].has(true)
      and not span.of(is_kept_by_other).has(true)
    if is_bare and rows.is_only_a_label(base[span.start]) { span.start } else { none }
  }))

  links.map(link => {
    is_own = bare_names.has(link.from)
      and changed.get(link.to + 1) is some(below)
      and rows.can_run_on(below)
    Link { ..link, is_kept: link.is_kept and not is_own }
  })
}

fn kept_rows(links: [Link], count: Size) -> List<Bool> {
  var is_kept = List.filled(count, false)
  for link in links { is_kept[link.from] = link.is_kept }
  is_kept
}

// Returns the unbroken text of each speech that neither version has more copies of.
fn settled_speeches(before: [Text], after: [Text]) -> Set<Text> {
  new_counts = speeches.tally(after)
  Set.of(speeches.tally(before).filter_map((key, count) => {
    if new_counts.get(key) == count { Text(key) } else { none }
  }))
}

// A speech that both versions have is one part. Any other is taken a row at a time.
fn parts(before: [Text], after: [Text], settled: Set<Text>) -> (List<Part>, List<Part>) {
  (was, now) = (whole_speeches(before, settled), whole_speeches(after, settled))
  (split_up(was, before, Set.of(keys_of(now))), split_up(now, after, Set.of(keys_of(was))))
}

// The `settled` speeches are known however they're broken into rows. Among the others, that may be
// all that shows which copy was added or deleted.
fn whole_speeches(texts: [Text], settled: Set<Text>) -> List<Part> {
  speeches.spans(texts).map(span => {
    unbroken = speeches.unbroken(span.of(texts))
    key = if settled.has(unbroken) { "\n{unbroken}" } else { span.of(texts).join("\n") }
    Part { span, first: span.start, key }
  })
}

fn split_up(whole: [Part], texts: [Text], in_other: Set<Text>) -> List<Part> {
  var parts = List<Part>()
  for speech in whole {
    (first, end) = (speech.span.start, speech.span.end)
    if end == first + 1 or in_other.has(speech.key) {
      parts.push(speech)
      continue
    }

    for at in first..end {
      if not rows.is_only_a_label(texts[at]) {
        parts.push(Part { span: Span { start: at, end: at + 1 }, first, key: texts[at] })
      }
    }
  }

  parts
}

// The diff may match an old blank row with one inside a new scene, and so cut the scene in two. Or
// it may match the last rows of two speeches that only end alike. So we take its word for openings
// that don't repeat, and work outward from those.
fn same_parts(before: [Text], old_parts: [Part], after: [Text], new_parts: [Part]) -> List<Pair> {
  (old_places, old_openings) = openings(old_parts, before)
  (new_places, new_openings) = openings(new_parts, after)
  (old_repeats, new_repeats) = (repeated(old_openings), repeated(new_openings))
  anchors = same_rows(old_openings, new_openings).filter_map(((from, to)) => {
    repeats = old_repeats.has(old_openings[from]) or new_repeats.has(old_openings[from])
    if repeats { none } else { (old_places[from], new_places[to]) }
  })

  with_gaps_filled(keys_of(old_parts), keys_of(new_parts), anchors, from_both_ends)
}

// Returns where each speech's first part is, and its key along with any name above it.
fn openings(parts: [Part], texts: [Text]) -> (List<Size>, List<Text>) {
  all: List<Size> = List.filled_by(parts.size, at => at)
  places = all.filter(at => at == 0 or parts[at - 1].first != parts[at].first)
  (places, places.map(at => texts[parts[at].first..parts[at].span.start].join("") + parts[at].key))
}

fn keys_of(parts: [Part]) -> List<Text> { parts.map(part => part.key) }

// Lines up a run of rows with the one that replaced it, by pairing the speeches that are most
// alike. Rows that go on from a speech above the run can only be paired with each other.
fn by_speech(removed: [Text], added: [Text], settled: Set<Text>) -> List<Pair> {
  if removed.is_empty() or added.is_empty() { return [] }
  start: Pair = (speeches.running_on(removed).size, speeches.running_on(added).size)
  var pairs = by_row(removed[..start.0], added[..start.1])
  (before, after) = (removed[start.0..], added[start.1..])
  (was, now) = (speeches.spans(before), speeches.spans(after))
  for (from, to) in most_alike(joined(was, before), joined(now, after)) {
    (old_rows, new_rows) = (was[from].of(before), now[to].of(after))
    var found = by_row(old_rows, new_rows)

    // A speech that was moved shares no row with one whose place it happens to trade with.
    if [old_rows, new_rows].any(texts => texts.size > 1 and settled.has(speeches.unbroken(texts))) {
      found.retain(((old_at, new_at)) => old_rows[old_at] != new_rows[new_at])
    }

    add_at(edit pairs, (start.0 + was[from].start, start.1 + now[to].start), found)
  }

  pairs
}

fn joined(spans: [Span], texts: [Text]) -> List<Text> {
  spans.map(span => span.of(texts).join(" "))
}

// Lines up two versions of one speech, or of a part of it.
fn by_row(before: [Text], after: [Text]) -> List<Pair> {
  if before == after { return List.filled_by(before.size, at => (at, at)) }
  if before.is_empty() or after.is_empty() { return [] }
  if rows.can_run_on(before[0]) {
    return with_gaps_filled(before, after, from_both_ends(before, after), most_alike)
  }

  var pairs: List<Pair> = [(0, 0)]
  add_at(edit pairs, (1, 1), by_row(before[1..], after[1..]))
  pairs
}

fn most_alike(removed: [Text], added: [Text]) -> List<Pair> {
  diff.pair_lines(removed, added, text => text.bytes)
}

// Returns the anchors, and the pairs that `fill` finds between them.
fn with_gaps_filled(
  before: [Text],
  after: [Text],
  anchors: [Pair],
  fill: fn([Text], [Text]) -> List<Pair>,
) -> List<Pair> {
  var pairs = List<Pair>(), start: Pair = (0, 0)
  for end in anchors {
    add_at(edit pairs, start, fill(before[start.0..end.0], after[start.1..end.1]))
    pairs.push(end)
    start = (end.0 + 1, end.1 + 1)
  }

  add_at(edit pairs, start, fill(before[start.0..], after[start.1..]))
  pairs
}

// The `added` pairs count from `start`.
fn add_at(edit pairs: List<Pair>, start: Pair, added: [Pair]) {
  for (from, to) in added { pairs.push((start.0 + from, start.1 + to)) }
}

fn repeated(texts: [Text]) -> Set<Text> {
  var seen = Set<Text>(), repeated = Set<Text>()
  for text in texts {
    if not seen.add(text) { _ = repeated.add(text) }
  }

  repeated
}

// Matches the rows that the two begin and end with, and only leaves the middle to the diff.
fn from_both_ends(before: [Text], after: [Text]) -> List<Pair> {
  limit = min(before.size, after.size)
  var head: Size = 0, tail: Size = 0
  while head < limit and before[head] == after[head] { head += 1 }
  while head + tail < limit and before[before.size - 1 - tail] == after[after.size - 1 - tail] {
    tail += 1
  }

  (from_end, to_end) = (before.size - tail, after.size - tail)
  var pairs = List<Pair>()
  for at in 0..head { pairs.push((at, at)) }
  add_at(edit pairs, (head, head), same_rows(before[head..from_end], after[head..to_end]))
  for at in 0..tail { pairs.push((from_end + at, to_end + at)) }
  pairs
}

fn same_rows(before: [Text], after: [Text]) -> List<Pair> {
  if before.is_empty() or after.is_empty() { return [] }
  diff.items(before, after).filter_map(change => {
    if change is :same(from, to) { (from, to) } else { none }
  })
}
