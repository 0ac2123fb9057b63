// Looks for each of my rows among those that a save left. A trace is only evidence, and recovery
// decides from it which rows were taken out.
import ./alignment
import ./rows
import ./speeches
import ./tallies { tally }

// What there is to show that one of my rows is among the saved ones. The surest come first.
pub type Trace =
  | in_place
  | moved_with_speech
  | moved_with_neighbor
  | same_text
  | nothing
  | gone_with_speech  // Any saved copy is a part of another speech.

// My row number `at`. If it's in place, it's saved row number `saved_at`.
pub data Traced { text: Text, at: Size, trace: Trace, saved_at: Size? }

pub spec fn are_traces_of(all: [Traced], mine: [Text]) -> Bool {
  all.size == mine.size and every at, row in all {
    row.text == mine[at] and if row.trace is :gone_with_speech { speeches.has_company(mine, at) }
  }
}

pub spec fn times_traced(all: [Traced], unflagged: Text) -> Int {
  all.count(row => rows.without_tag(row.text) == unflagged)
}

// A row that has left its place goes by its speech if that has left too, and otherwise by itself.
pub fn find(mine: [Text], saved: [Text]) -> List<Traced> {
  claim are_traces_of(result, mine)

  comparison = Comparison.new(mine, saved)
  saved_at = List.filled_by(mine.size, at => comparison.place_kept(mine, at))
  by_speech = speech_traces(mine, saved, saved_at)
  List.filled_by(mine.size, at => {
    trace: Trace = if saved_at[at] is not none {
      :in_place
    } else {
      by_speech[at] else comparison.row_trace(at)
    }

    Traced { text: mine[at], at, trace, saved_at: saved_at[at] }
  })
}

// Returns a trace for the rows of each longer speech whose first row has left its place. It was
// moved if all of its rows that left turn up elsewhere with the same speaker. Otherwise it's gone.
fn speech_traces(mine: [Text], saved: [Text], saved_at: [Size?]) -> List<Trace?> {
  claim result.size == mine.size
  claim every at, trace in result { trace is none or speeches.has_company(mine, at) }

  in_place = Set.of(saved_at.filter_map(place => place))
  var arrived = Map<(Text, Text?), Int>()
  for at, speaker in speeches.speakers_by_row(saved) {
    if not in_place.has(at) { arrived.increment((rows.without_tag(saved[at]), speaker)) }
  }

  var found: List<Trace?> = List.filled(mine.size, none)
  for span in speeches.spans(mine) {
    if span.size() == 1 or saved_at[span.start] is not none { continue }
    speaker = speeches.speaker_after(none, mine[span.start])
    var departed = List<Text>()
    for at in span.start..span.end {
      if saved_at[at] is none { departed.push(rows.without_tag(mine[at])) }
    }

    // A name on its own row doesn't move without its words.
    needed = tally(departed)
    has_moved = needed.all((text, count) => (arrived.get((text, speaker)) else 0) >= count)
      and not (departed.size == 1 and rows.is_only_a_label(mine[span.start]))
    if has_moved {
      for text, count in needed { arrived.get_or_insert((text, speaker), 0) -= count }
    }

    trace: Trace = if has_moved { :moved_with_speech } else { :gone_with_speech }
    for at in span.start..span.end { found[at] = trace }
  }

  found
}

// My rows and the saved ones, lined up.
data Comparison {
  before: List<Text>,
  after: List<Text>,
  paired: Map<Size, Size>,   // from the place of a row of mine to that of a saved one
  arrived: Set<Text>,        // the saved rows that aren't paired
  moved: Set<(Text, Text)>,  // two rows that left one place together, and arrived in another
}

fn Comparison.new(mine: [Text], saved: [Text]) -> Comparison {
  (before, after) = comparable(mine, saved)
  pairs = after_deletions(before, after) else alignment.common_rows(before, after)
  departures = unpaired(before.size, pairs.map(pair => pair.0))
  arrivals = unpaired(after.size, pairs.map(pair => pair.1))
  arrived = Set.of(arrivals.map(at => after[at]))
  moved = Set.of(departures.flat_map(at => with_neighbors(before, at)))
    .intersection(Set.of(arrivals.flat_map(at => with_neighbors(after, at))))
  Comparison { before, after, paired: Map.of_pairs(pairs), arrived, moved }
}

// Returns the saved row that mine is, if it stayed in place. The diff may pair a deleted scene's
// blank row with one in a scene that was moved there, so that pair doesn't count. A row of a longer
// speech goes by that speech, and not by its neighbors.
fn Comparison.place_kept(self, mine: [Text], at: Size) -> Size? {
  to = try @paired.get(at)
  is_mistaken = is_among(@after, to, @moved)
    and not is_among(@before, at, @moved)
    and not speeches.has_company(mine, at)
  if is_mistaken { none } else { to }
}

// Returns the trace of a row that has left its place, whatever its speech did.
fn Comparison.row_trace(self, at: Size) -> Trace {
  if is_among(@before, at, @moved) { return :moved_with_neighbor }
  if @arrived.has(@before[at]) { :same_text } else { :nothing }
}

// Pairs the rows if some were deleted and nothing else happened. The diff isn't exact for hundreds
// of changes among rows that repeat.
fn after_deletions(before: [Text], after: [Text]) -> List<(Size, Size)>? {
  var pairs = List<(Size, Size)>()
  for at, text in before {
    if after.get(pairs.size) == text { pairs.push((at, pairs.size)) }
  }

  if pairs.size == after.size { pairs } else { none }
}

fn unpaired(count: Size, paired: [Size]) -> List<Int> {
  taken = Set.of(paired)
  List.filled_by(count, at => at).filter(at => not taken.has(at))
}

// Takes the flags off, except where only a flag tells two of my rows apart.
fn comparable(mine: [Text], saved: [Text]) -> (List<Text>, List<Text>) {
  spellings = tally(Set.of(mine).keys().map(text => Text(rows.without_tag(text))))
  (mine.map(text => compared_as(text, spellings)), saved.map(text => compared_as(text, spellings)))
}

fn compared_as(text: Text, spellings: Map<Text, Int>) -> Text {
  unflagged = rows.without_tag(text)
  if spellings.get(unflagged) == 1 { unflagged } else { text }
}

// Returns the row with the one above it, and with the one below, as far as there are any.
fn with_neighbors(texts: [Text], at: Int) -> List<(Text, Text)> {
  [at - 1, at].filter_map(upper => (try texts.get(upper), try texts.get(upper + 1)))
}

fn is_among(texts: [Text], at: Int, neighbors: Set<(Text, Text)>) -> Bool {
  not neighbors.is_empty() and with_neighbors(texts, at).any(pair => neighbors.has(pair))
}
