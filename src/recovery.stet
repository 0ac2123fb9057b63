// Works out which of a writer's rows a save took out of their editor, and where they'd go back.
part proofs/recovery

import ./alignment
import ./entries { Entry, copies, copies_taken_out, keeps_speakers, restores, staying }
import ./homes
import ./rows
import ./speeches
import ./tallies { tally }
import ./wrong_speakers

// What there is to show that one of my rows is among the saved ones. The surest come first.
type Trace =
  | in_place
  | moved_with_speech
  | moved_with_neighbor
  | same_text
  | nothing
  | gone_with_speech  // Any saved copy is a part of another speech.

// My row number `at`. If it's in place, it's saved row number `saved_at`.
data Traced { text: Text, at: Size, trace: Trace, saved_at: Size? }

spec fn are_traces_of(all: [Traced], mine: [Text]) -> Bool {
  all.size == mine.size and every at, row in all {
    row.text == mine[at] and if row.trace is :gone_with_speech { speeches.has_company(mine, at) }
  }
}

spec fn traced_copies(all: [Traced], unflagged: Text) -> Int {
  all.count(row => rows.without_tag(row.text) == unflagged)
}

pub fn find(mine: [Text], saved: [Text]) -> List<Entry> {
  claim restores(result, mine, saved) and keeps_speakers(result, mine)

  wrong_speakers.in_recovery(placed(mine, saved), mine)
}

fn placed(mine: [Text], saved: [Text]) -> List<Entry> {
  claim restores(result, mine, saved)

  all = with_speeches(traced(mine, saved), mine, saved)
  proof traces_are_the_rows(all, mine)
  unsorted = missing(all, saved)
  found = homes.find(mine, saved, all.map(row => row.saved_at), unsorted.map(row => row.at))
  gone = unsorted.sorted_by(row => (found[row.at].place, not found[row.at].runs_on, row.at))
  var entries = List<Entry>(), done: Size = 0
  for index, row in gone {
    invariant done <= saved.size and staying(entries) == saved[..done]
    invariant every entry in entries { not entry.is_taken_out or mine.has(entry.text) }
    invariant every unflagged: Text {
      copies_taken_out(entries, unflagged) == traced_copies(gone[..index], unflagged)
    }

    place = found[row.at].place
    entries.append(as_staying(saved[done..place]))
    entries.push(Entry { text: row.text, is_taken_out: true })
    done = place
  }

  entries + as_staying(saved[done..])
}

fn as_staying(texts: [Text]) -> List<Entry> {
  claim staying(result) == texts and every entry in result { not entry.is_taken_out }
  claim every unflagged: Text { copies_taken_out(result, unflagged) == 0 }

  texts.map(text => Entry { text, is_taken_out: false })
}

spec fn gone_copies(all: [Traced], unflagged: Text) -> Int {
  all.count(row => row.trace is :gone_with_speech and rows.without_tag(row.text) == unflagged)
}

// Each saved row accounts for one of mine, unless that's gone with its speech. The other traces
// only decide which, among rows that repeat.
fn missing(mine: [Traced], saved: [Text]) -> List<Traced> {
  claim every row in result { mine.has(row) }
  claim every unflagged: Text {
    traced_copies(result, unflagged) == max(
      traced_copies(mine, unflagged) - copies(saved, unflagged),
      gone_copies(mine, unflagged),
    )
  }

  surest_first = mine.sorted_by(row => Int(row.trace))
  var unclaimed = tally(saved.map(text => Text(rows.without_tag(text))))
  var missing = List<Traced>()
  for index, row in surest_first {
    invariant every unflagged: Text {
      gone = gone_copies(surest_first[..index], unflagged)
      surplus = traced_copies(surest_first[..index], unflagged) - gone - copies(saved, unflagged)
      traced_copies(missing, unflagged) == gone + max(surplus, 0)
        and (unclaimed.get(unflagged) else 0) == max(-surplus, 0)
    }

    edit count = unclaimed.get_or_insert(rows.without_tag(row.text), 0)
    if count > 0 and row.trace is not :gone_with_speech { count -= 1 } else { missing.push(row) }
  }

  missing
}

// A speech of several rows whose first has left its place was moved if all of them turn up
// elsewhere with the same speaker. Otherwise it's gone.
fn with_speeches(take all: List<Traced>, mine: [Text], saved: [Text]) -> List<Traced> {
  proved require are_traces_of(all, mine)
  claim are_traces_of(result, mine)

  in_place = Set.of(all.filter_map(row => row.saved_at))
  var arrived = Map<(Text, Text?), Int>()
  for at, speaker in speeches.speakers(saved) {
    if not in_place.has(at) { arrived.increment((rows.without_tag(saved[at]), speaker)) }
  }

  for span in speeches.spans(mine) {
    if span.end == span.start + 1 or all[span.start].trace is :in_place { continue }
    speaker = speeches.speaker_after(none, mine[span.start])
    departed = span.of(all).filter(row => row.trace is not :in_place)
    needed = tally(departed.map(row => Text(rows.without_tag(row.text))))

    // A name on its own row doesn't move without its words.
    has_moved = needed.all((text, count) => (arrived.get((text, speaker)) else 0) >= count)
      and not (departed.size == 1 and rows.is_only_a_label(mine[span.start]))
    if has_moved {
      for text, count in needed { arrived.get_or_insert((text, speaker), 0) -= count }
    }

    for at in span.start..span.end {
      if all[at].trace is :in_place { continue }
      all[at].trace = if has_moved { :moved_with_speech } else { :gone_with_speech }
    }
  }

  all
}

fn traced(mine: [Text], saved: [Text]) -> List<Traced> {
  claim are_traces_of(result, mine)

  (before, after) = comparable(mine, saved)
  pairs = after_deletions(before, after) else alignment.common_rows(before, after)
  in_place = Map.of_pairs(pairs)
  departed = unpaired(before.size, pairs.map(pair => pair.0))
  arrived = unpaired(after.size, pairs.map(pair => pair.1))
  arrived_texts = Set.of(arrived.map(at => after[at]))
  moved = Set.of(departed.flat_map(at => with_neighbors(before, at)))
    .intersection(Set.of(arrived.flat_map(at => with_neighbors(after, at))))

  var traced = List<Traced>()
  for at, text in mine {
    invariant traced.size == at

    // The diff may pair a deleted scene's blank row with one in a scene that was moved there. A
    // row of a longer speech goes by that speech, and not by its neighbors.
    has_moved = is_among(before, at, moved)
    trace: Trace = if in_place.get(at) is some(to)
        and (has_moved or not is_among(after, to, moved) or speeches.has_company(mine, at)) {
      :in_place
    } else if has_moved {
      :moved_with_neighbor
    } else if arrived_texts.has(before[at]) {
      :same_text
    } else {
      :nothing
    }

    saved_at = if trace is :in_place { in_place.get(at) } else { none }
    traced.push(Traced { text, at, trace, saved_at })
  }

  traced
}

// Pairs the rows if some were deleted and nothing else happened. The diff isn't exact for hundreds
// of changes among rows that repeat.
fn after_deletions(before: [Text], after: [Text]) -> List<(Size, Size)>? {
  var pairs = List<(Size, Size)>()
  for at, text in before {
    if after.get(pairs.size) == text { pairs.push((at, pairs.size)) }
  }

  if pairs.size == after.size { pairs } else { none }
}

fn unpaired(count: Size, paired: [Size]) -> List<Int> {
  taken = Set.of(paired)
  List.filled_by(count, at => at).filter(at => not taken.has(at))
}

// Takes the flags off, except where only a flag tells two of my rows apart.
fn comparable(mine: [Text], saved: [Text]) -> (List<Text>, List<Text>) {
  spellings = tally(Set.of(mine).keys().map(text => Text(rows.without_tag(text))))
  (mine.map(text => compared_as(text, spellings)), saved.map(text => compared_as(text, spellings)))
}

fn compared_as(text: Text, spellings: Map<Text, Int>) -> Text {
  unflagged = rows.without_tag(text)
  if spellings.get(unflagged) == 1 { unflagged } else { text }
}

// Returns the row with the one above it, and with the one below, as far as there are any.
fn with_neighbors(texts: [Text], at: Int) -> List<(Text, Text)> {
  [at - 1, at].filter_map(upper => (try texts.get(upper), try texts.get(upper + 1)))
}

fn is_among(texts: [Text], at: Int, neighbors: Set<(Text, Text)>) -> Bool {
  not neighbors.is_empty() and with_neighbors(texts, at).any(pair => neighbors.has(pair))
}
