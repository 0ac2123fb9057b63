// Cuts two versions of a script into the units that alignment compares. A unit is as large as it
// can be, since a speech is less often mistaken for another than a row is.
//
// - A speech is *intact* if both versions have as many copies of it, however they're broken into
//   rows. It's one unit, and is known by its unbroken text.
// - Any other speech is known by its exact rows, since they may be all that shows which copy was
//   added or deleted. It's one unit if the other version has those rows too.
// - Failing that, each of its rows is a unit. But a name on its own row looks like any other of
//   that character's, so it's in none, and goes by the rest of its speech.
//
// A row that's in no speech counts as one here, along with any indented notes below it.
import ./rows
import ./spans { Span }
import ./speeches

// Units match if they have the same identity. It holds the number of a text, and not the text, so
// that it's quick to compare.
pub type Identity = intact(Size) | exact(Size)

// `speech_start` is the first row of the speech that the unit is, or is a row of.
pub data Unit { span: Span, speech_start: Size, identity: Identity }

// Numbers texts from 0, in the order in which they're first seen.
type Numbering { numbers: Map<Text, Size> = Map() }

fn Numbering.of(edit self, text: Str) -> Size { @numbers.get_or_insert(text, @numbers.size) }

pub fn cut(before: [Text], after: [Text]) -> (List<Unit>, List<Unit>) {
  var exact = Numbering {}
  (was, now) = whole_speeches(before, after, edit exact)
  (
    with_changed_speeches_split(was, before, other: now, edit exact),
    with_changed_speeches_split(now, after, other: was, edit exact),
  )
}

// Returns, for each of a version's rows, the number of the intact speech that it's in, if any.
pub fn intact_by_row(all: [Unit], row_count: Size) -> List<Size?> {
  var numbers: List<Size?> = List.filled(row_count, none)
  for unit in all {
    :intact(number) = unit.identity else continue
    for at in unit.span.start..unit.span.end { numbers[at] = number }
  }

  numbers
}

// Returns a unit for each speech of each version.
fn whole_speeches(
  before: [Text],
  after: [Text],
  edit exact: Numbering,
) -> (List<Unit>, List<Unit>) {
  var unbroken = Numbering {}
  (was, now) = (numbered_speeches(before, edit unbroken), numbered_speeches(after, edit unbroken))
  var surplus = List.filled(unbroken.numbers.size, 0)
  for (_, number) in was { surplus[number] += 1 }
  for (_, number) in now { surplus[number] -= 1 }
  (identified(was, before, surplus, edit exact), identified(now, after, surplus, edit exact))
}

// Returns each speech, with the number of its unbroken text.
fn numbered_speeches(texts: [Text], edit unbroken: Numbering) -> List<(Span, Size)> {
  speeches.spans(texts).map(span => (span, unbroken.of(speeches.unbroken(span.of(texts)))))
}

// `surplus` says how many more copies of each unbroken text the earlier version has.
fn identified(
  numbered: [(Span, Size)],
  texts: [Text],
  surplus: [Int],
  edit exact: Numbering,
) -> List<Unit> {
  numbered.map(((span, number)) => {
    identity: Identity = if surplus[number] == 0 {
      :intact(number)
    } else {
      :exact(exact.of(span.of(texts).join("\n")))
    }

    Unit { span, speech_start: span.start, identity }
  })
}

// Takes each speech that the `other` version lacks a row at a time.
fn with_changed_speeches_split(
  whole: [Unit],
  texts: [Text],
  other: [Unit],
  edit exact: Numbering,
) -> List<Unit> {
  in_other = Set.of(other.filter_map(unit => {
    if unit.identity is :exact(number) { number } else { none }
  }))

  var split = List<Unit>()
  for speech in whole {
    is_changed = speech.identity is :exact(number) and not in_other.has(number)
    if speech.span.size() == 1 or not is_changed {
      split.push(speech)
      continue
    }

    for at in speech.span.start..speech.span.end {
      if rows.is_only_a_label(texts[at]) { continue }
      split.push(Unit { ..speech, span: Span.one_row(at), identity: :exact(exact.of(texts[at])) })
    }
  }

  split
}
