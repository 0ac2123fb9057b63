// Finds the new lines whose place in a merge is unsure, because the other writer reworded the
// lines on both sides of them.
import ./census { Census }
import ./rows
import ./spans { Span }
import ./speeches
import ./tallies { tally }
import ./weave { Strand, Version }

// A speech, or another row, as one version has it. `places` are those of its rows' strands.
data Item { places: List<Size>, unbroken: Text, is_line: Bool }

// One version's items, and how many copies it has of each.
data Reading { version: Version, items: List<Item>, counts: Map<Text, Int> }

fn Reading.new(strands: [Strand], version: Version) -> Reading {
  all: List<Size> = List.filled_by(strands.size, at => at)
  places = all.filter(at => strands[at].is_in(version))
  texts = places.map(at => strands[at].text)
  items = speeches.spans(texts).map(span => Item {
    places: span.of(places),
    unbroken: speeches.unbroken(span.of(texts)),
    is_line: rows.meaning(texts[span.start]) is :speech(_),
  })

  Reading { version, items, counts: tally(items.map(item => item.unbroken)) }
}

fn Reading.count_of(self, item: Item) -> Int { @counts.get(item.unbroken) else 0 }

// Says of each strand whether it's a row of such a line. A new note counts too, but not a blank
// row, or one that was only moved.
pub fn find(strands: [Strand], census: Census) -> List<Bool> {
  claim result.size == strands.size
  claim every at, strand in strands {
    if result[at] { census.is_new_writing(strand) }
  }

  found = added_among_rewordings(strands)
  List.filled_by(strands.size, at => found.has(at) and census.is_new_writing(strands[at]))
}

fn added_among_rewordings(strands: [Strand]) -> Set<Size> {
  if strands.count(strand => strand.is_deleted()) < 2 { return Set() }
  (base, ours, theirs) =
    (Reading(strands, :base), Reading(strands, :ours), Reading(strands, :theirs))
  Set.of(
    added_by(ours, strands, base, other: theirs) + added_by(theirs, strands, base, other: ours)
  )
}

fn added_by(own: Reading, strands: [Strand], base: Reading, other: Reading) -> List<Size> {
  spans = reworded_spans(strands, base, own, other)
  own.items.flat_map(item => {
    first = item.places[0]
    is_new = item.places.all(at => strands[at].has_one_author()) and not item.unbroken.is_empty()
    is_inside = spans.get(spans.partition_point(span => span.end <= first)) is some(span)
      and span.start < first
    if is_new and is_inside { item.places } else { [] }
  })
}

// Returns the strands from the first to the last line of each passage that the other writer
// reworded. The files can't show which of its old lines were only deleted, so it's any passage in
// which they lost two lines or more, and gained two or more.
fn reworded_spans(strands: [Strand], base: Reading, own: Reading, other: Reading) -> List<Span> {
  gained = other.items.filter_map(item => {
    has_own_row = item.places.any(at => strands[at].has_one_author())
    is_gained = item.is_line and has_own_row and other.count_of(item) > base.count_of(item)
    if is_gained { item.places[0] } else { none }
  })

  var spans = List<Span>(), lost = List<Size>(), start: Size = 0
  for item in base.items {
    first = item.places[0]
    has_lost_row =
      item.places.any(at => strands[at].is_in(own.version) and strands[at].is_deleted())
    if item.is_line and has_lost_row and other.count_of(item) < base.count_of(item) {
      lost.push(first)
    } else if item.is_line or is_fixed_note(item, strands[first], base) {
      spans.extend(span_of(lost, gained, start, end: first))
      (lost, start) = ([], first + 1)
    }
  }

  spans + span_of(lost, gained, start, end: strands.size)
}

// A note that repeats, like a blank row, may be lined up with the wrong copy.
fn is_fixed_note(item: Item, first: Strand, base: Reading) -> Bool {
  not item.unbroken.is_empty() and base.count_of(item) == 1 and not first.is_deleted()
}

// The passage runs from `start` to `end`, and has all of the `lost` lines.
fn span_of(lost: [Size], gained: [Size], start: Size, end: Size) -> List<Span> {
  [first, .., last] = lost else return []
  gained_count = gained.partition_point(at => at < end) - gained.partition_point(at => at < start)
  if gained_count >= 2 { [Span { start: first, end: last }] } else { [] }
}
