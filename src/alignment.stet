// Works out which rows of one version of a script became which rows of another.
import ./pairing { Pair, add_at, by_diff, from_both_ends, most_alike, with_gaps_filled }
import ./rows
import ./speeches { Span }

// The row at `from` became the one at `to`, either by being left as it was or by being rewritten.
pub data Link { from: Size, to: Size, is_kept: Bool }

// Stands for a text, and is quicker to compare.
type Number = Size

// Some rows that are compared together, by their `key`. Their speech begins in the row `first`.
data Part { span: Span, first: Size, key: Number }

// Returns the links in order. A name on its own row looks like any other of that character's, so
// it's never matched for itself, but goes by the rest of its speech.
pub fn links(before: [Text], after: [Text]) -> List<Link> {
  var numbers = Map<Text, Number>()
  (old_settled, new_settled) = settled(before, after, edit numbers)
  old_whole = whole_speeches(before, old_settled, edit numbers)
  new_whole = whole_speeches(after, new_settled, edit numbers)
  old_parts = split_up(old_whole, before, other: new_whole, edit numbers)
  new_parts = split_up(new_whole, after, other: old_whole, edit numbers)

  var pairs = List<Pair>(), done: Pair = (0, 0)
  for (from, to) in same_parts(before, old_parts, after, new_parts) {
    (was, now) = (old_parts[from], new_parts[to])
    if done.0 <= was.first < was.span.start and done.1 <= now.first < now.span.start {
      add_at(edit pairs, done, by_speech(before[done.0..was.first], after[done.1..now.first]))
      pairs.push((was.first, now.first))
      done = (was.first + 1, now.first + 1)
    }

    start = (was.span.start, now.span.start)
    add_at(edit pairs, done, by_speech(before[done.0..start.0], after[done.1..start.1]))
    add_at(edit pairs, start, by_row(was.span.of(before), now.span.of(after)))
    done = (was.span.end, now.span.end)
  }

  add_at(edit pairs, done, by_speech(before[done.0..], after[done.1..]))

  // A speech that was moved shares no row with one whose place it happens to take.
  pairs.map(((from, to)) => {
    Link { from, to, is_kept: before[from] == after[to] and old_settled[from] == new_settled[to] }
  })
}

// Returns where each row that's unchanged is in the two versions.
pub fn common_rows(before: [Text], after: [Text]) -> List<(Size, Size)> {
  claim every (from, to) in result {
    from < before.size and to < after.size and before[from] == after[to]
  }

  claim every at in 1..result.size {
    result[at - 1].0 < result[at].0 and result[at - 1].1 < result[at].1
  }

  kept = links(before, after).filter(link => link.is_kept)
  fitting(kept, before, after).map(link => (link.from, link.to))
}

// `links` isn't proved, so we only take those that fit. A bug there could make a row look
// rewritten, but not lose it.
pub fn fitting(proposed: [Link], before: [Text], after: [Text]) -> List<Link> {
  claim every link in result {
    proposed.has(link)
      and link.from < before.size
      and link.to < after.size
      and if link.is_kept { before[link.from] == after[link.to] }
  }

  claim every at, link in result {
    every earlier in result[..at] { earlier.from < link.from and earlier.to < link.to }
  }

  var taken = List<Link>()
  for link in proposed {
    if taken.last() is some(last) and (link.from <= last.from or link.to <= last.to) { continue }
    if (before[link.from] == after[link.to]) or not link.is_kept { taken.push(link) }
  }

  taken
}

// A writer who kept nothing of a speech but its name may have written another in its place. If the
// `other` writer kept none of it, the name counts as rewritten, so that the new words still have
// it.
pub fn with_own_names(links: [Link], other: [Link], base: [Text], changed: [Text]) -> List<Link> {
  (is_kept, is_kept_by_other) = (kept_rows(links, base.size), kept_rows(other, base.size))
  bare_names = Set.of(speeches.spans(base).filter_map(span => {
    is_bare = span.end > span.start + 1
      and not span.of(is_kept)[1..].has(true)
      and not span.of(is_kept_by_other).has(true)
    if is_bare and rows.is_only_a_label(base[span.start]) { span.start } else { none }
  }))

  links.map(link => {
    is_own = bare_names.has(link.from)
      and changed.get(link.to + 1) is some(below)
      and rows.can_run_on(below)
    Link { ..link, is_kept: link.is_kept and not is_own }
  })
}

fn kept_rows(links: [Link], count: Size) -> List<Bool> {
  var is_kept = List.filled(count, false)
  for link in links { is_kept[link.from] = link.is_kept }
  is_kept
}

fn number_of(text: Str, edit numbers: Map<Text, Number>) -> Number {
  numbers.get_or_insert(text, numbers.size)
}

// Returns, for each row of each version, the number of its speech's unbroken text. That's none if
// one version has more copies of the speech, since its rows may then be all that shows which copy
// was added or deleted.
fn settled(
  before: [Text],
  after: [Text],
  edit numbers: Map<Text, Number>,
) -> (List<Number?>, List<Number?>) {
  (was, now) = (unbroken_speeches(before, edit numbers), unbroken_speeches(after, edit numbers))
  var surplus = List.filled(numbers.size, 0)
  for speech in was { surplus[speech.key] += 1 }
  for speech in now { surplus[speech.key] -= 1 }
  (keys_by_row(was, surplus), keys_by_row(now, surplus))
}

fn unbroken_speeches(texts: [Text], edit numbers: Map<Text, Number>) -> List<Part> {
  speeches.spans(texts).map(span => {
    // The line break keeps this apart from the text of any row.
    key = number_of(speeches.unbroken(span.of(texts)) + "\n", edit numbers)
    Part { span, first: span.start, key }
  })
}

fn keys_by_row(whole: [Part], surplus: [Int]) -> List<Number?> {
  var keys = List<Number?>()
  for speech in whole {
    keys.grow_to(speech.span.end, if surplus[speech.key] == 0 { speech.key } else { none })
  }

  keys
}

fn whole_speeches(
  texts: [Text],
  settled: [Number?],
  edit numbers: Map<Text, Number>,
) -> List<Part> {
  speeches.spans(texts).map(span => {
    key = settled[span.start] else number_of(span.of(texts).join("\n"), edit numbers)
    Part { span, first: span.start, key }
  })
}

// A speech that the `other` version has too is one part. Any other is taken a row at a time.
fn split_up(
  whole: [Part],
  texts: [Text],
  other: [Part],
  edit numbers: Map<Text, Number>,
) -> List<Part> {
  in_other = Set.of(keys_of(other))
  var parts = List<Part>()
  for speech in whole {
    (first, end) = (speech.span.start, speech.span.end)
    if end == first + 1 or in_other.has(speech.key) {
      parts.push(speech)
      continue
    }

    for at in first..end {
      if not rows.is_only_a_label(texts[at]) {
        key = number_of(texts[at], edit numbers)
        parts.push(Part { span: Span { start: at, end: at + 1 }, first, key })
      }
    }
  }

  parts
}

// The diff may match an old blank row with one inside a new scene, and so cut the scene in two. Or
// it may match the last rows of two speeches that only end alike. So we take its word for openings
// that don't repeat, and work outward from those.
fn same_parts(before: [Text], old_parts: [Part], after: [Text], new_parts: [Part]) -> List<Pair> {
  (old_places, old_openings) = openings(old_parts, before)
  (new_places, new_openings) = openings(new_parts, after)
  (old_repeats, new_repeats) = (repeated(old_openings), repeated(new_openings))
  anchors = by_diff(old_openings, new_openings).filter_map(((from, to)) => {
    repeats = old_repeats.has(old_openings[from]) or new_repeats.has(old_openings[from])
    if repeats { none } else { (old_places[from], new_places[to]) }
  })

  with_gaps_filled(keys_of(old_parts), keys_of(new_parts), anchors, from_both_ends)
}

// Returns where each speech's first part is, and its key along with any name above it.
fn openings(parts: [Part], texts: [Text]) -> (List<Size>, List<(Text, Number)>) {
  all: List<Size> = List.filled_by(parts.size, at => at)
  places = all.filter(at => at == 0 or parts[at - 1].first != parts[at].first)
  (places, places.map(at => (texts[parts[at].first..parts[at].span.start].join(""), parts[at].key)))
}

fn keys_of(parts: [Part]) -> List<Number> { parts.map(part => part.key) }

// Lines up a run of rows with the one that replaced it, by pairing the speeches that are most
// alike. Rows that go on from a speech above the run can only be paired with each other.
fn by_speech(removed: [Text], added: [Text]) -> List<Pair> {
  if removed.is_empty() or added.is_empty() { return [] }
  start: Pair = (speeches.running_on(removed).size, speeches.running_on(added).size)
  var pairs = by_row(removed[..start.0], added[..start.1])
  (before, after) = (removed[start.0..], added[start.1..])
  (was, now) = (speeches.spans(before), speeches.spans(after))
  for (from, to) in most_alike(joined(was, before), joined(now, after)) {
    offset = (start.0 + was[from].start, start.1 + now[to].start)
    add_at(edit pairs, offset, by_row(was[from].of(before), now[to].of(after)))
  }

  pairs
}

fn joined(spans: [Span], texts: [Text]) -> List<Text> {
  spans.map(span => span.of(texts).join(" "))
}

// Lines up two versions of one speech, or of a part of it.
fn by_row(before: [Text], after: [Text]) -> List<Pair> {
  if before == after { return List.filled_by(before.size, at => (at, at)) }
  if before.is_empty() or after.is_empty() { return [] }
  if rows.can_run_on(before[0]) {
    return with_gaps_filled(before, after, from_both_ends(before, after), most_alike)
  }

  var pairs: List<Pair> = [(0, 0)]
  add_at(edit pairs, (1, 1), by_row(before[1..], after[1..]))
  pairs
}

fn repeated<T: Key + Copy>(items: [T]) -> Set<T> {
  var seen = Set<T>(), repeated = Set<T>()
  for item in items {
    if not seen.add(item) { _ = repeated.add(item) }
  }

  repeated
}
