// Works out which of a writer's rows a save took out of their editor, and where they'd go back.
part proofs/recovery

import ./alignment
import ./homes
import ./rows
import ./speeches
import ./tallies { tally }

// A row of the script as it would be with everything brought back.
// It's a stray if it would then have the wrong speaker.
pub data Entry { text: Text, is_taken_out: Bool, is_stray: Bool = false }

pub fn Entry.is_changed(self) -> Bool { @is_taken_out or @is_stray }

pub fn Entry.restored(self) -> Text {
  if @is_stray { rows.with_tag(@text) } else { @text }
}

pub spec fn staying(entries: [Entry]) -> [Text] {
  entries.filter(entry => not entry.is_taken_out).map(entry => entry.text)
}

// Counts the copies of a row, with a flag or without.
pub spec fn copies(texts: [Text], unflagged: Text) -> Int {
  texts.count(text => rows.without_tag(text) == unflagged)
}

pub spec fn copies_taken_out(entries: [Entry], unflagged: Text) -> Int {
  entries.count(entry => entry.is_taken_out and rows.without_tag(entry.text) == unflagged)
}

// Says whether the row is one of several that run on together.
pub fn has_company(texts: [Text], at: Int) -> Bool {
  0 <= at < texts.size
    and (rows.can_run_on(texts[at]) or (at + 1 < texts.size and rows.can_run_on(texts[at + 1])))
}

// Says whether the entries are the `saved` rows in order, and those of `mine` that they lack. The
// only others are rows of a longer speech, which comes back whole.
pub spec fn restores(entries: [Entry], mine: [Text], saved: [Text]) -> Bool {
  staying(entries) == saved
    and (every entry in entries { not entry.is_taken_out or mine.has(entry.text) })
    and every unflagged: Text {
      lacking = max(copies(mine, unflagged) - copies(saved, unflagged), 0)
      lacking <= copies_taken_out(entries, unflagged) <= copies(mine, unflagged)
        and (copies_taken_out(entries, unflagged) == lacking or any at, text in mine {
          rows.without_tag(text) == unflagged and has_company(mine, at)
        })
    }
}

// Says whether each entry but the strays has a speaker that I had for that row, or is a saved row
// with the speaker that it was saved with.
pub spec fn keeps_speakers(entries: [Entry], mine: [Text]) -> Bool {
  every at, entry in entries {
    speaker = speeches.last_speaker(entries[..at + 1].map(above => above.text))
    entry.is_stray
      or had_said_by(mine, rows.without_tag(entry.text), speaker)
      or (not entry.is_taken_out and speaker == speeches.last_speaker(staying(entries[..at + 1])))
  }
}

spec fn had_said_by(mine: [Text], unflagged: Text, speaker: Text?) -> Bool {
  any at, text in mine {
    rows.without_tag(text) == unflagged and speeches.last_speaker(mine[..at + 1]) == speaker
  }
}

// What there is to show that one of my rows is among the saved ones. The surest come first.
type Trace =
  | in_place
  | moved_with_speech
  | moved_with_neighbor
  | same_text
  | nothing
  | gone_with_speech  // Any saved copy is a part of another speech.

// My row number `at`. If it's in place, it's saved row number `saved_at`.
data Traced { text: Text, at: Size, trace: Trace, saved_at: Size? }

spec fn are_traces_of(all: [Traced], mine: [Text]) -> Bool {
  all.size == mine.size and every at, row in all {
    row.text == mine[at] and if row.trace is :gone_with_speech { has_company(mine, at) }
  }
}

spec fn traced_copies(all: [Traced], unflagged: Text) -> Int {
  all.count(row => rows.without_tag(row.text) == unflagged)
}

pub fn entries(mine: [Text], saved: [Text]) -> List<Entry> {
  claim restores(result, mine, saved) and keeps_speakers(result, mine)

  with_strays(placed(mine, saved), mine)
}

// The places aren't proved to be right, so this checks who would say each row.
fn with_strays(entries: [Entry], mine: [Text]) -> List<Entry> {
  claim keeps_speakers(result, mine)
  claim staying(result) == staying(entries)
  claim every unflagged: Text {
    copies_taken_out(result, unflagged) == copies_taken_out(entries, unflagged)
  }

  claim every entry in result {
    entries.has(Entry { ..entry, is_stray: false })
      or entries.has(Entry { ..entry, is_stray: true })
  }

  var as_mine = Set<(Text, Text?)>()
  for at, speaker in speeches.speakers(mine) {
    invariant every said in as_mine { had_said_by(mine, said.0, said.1) }

    _ = as_mine.add((rows.without_tag(mine[at]), speaker))
  }

  var checked = List<Entry>(), restored: Text? = none, saved: Text? = none
  for at, entry in entries {
    invariant staying(checked) == staying(entries[..at])
    invariant restored == speeches.last_speaker(checked.map(above => above.text))
    invariant saved == speeches.last_speaker(staying(checked))
    invariant every unflagged: Text {
      copies_taken_out(checked, unflagged) == copies_taken_out(entries[..at], unflagged)
    }

    restored = speeches.speaker_after(restored, entry.text)
    if not entry.is_taken_out { saved = speeches.speaker_after(saved, entry.text) }
    is_stray = (entry.is_taken_out or restored != saved)
      and not as_mine.has((rows.without_tag(entry.text), restored))
    proof one_more_entry(checked, Entry { ..entry, is_stray })
    proof one_more_entry(entries[..at], entry)
    checked.push(Entry { ..entry, is_stray })
  }

  checked
}

fn placed(mine: [Text], saved: [Text]) -> List<Entry> {
  claim restores(result, mine, saved)

  all = with_speeches(traced(mine, saved), mine, saved)
  proof traces_are_the_rows(all, mine)
  unsorted = missing(all, saved)
  found = homes.find(mine, saved, all.map(row => row.saved_at), unsorted.map(row => row.at))
  gone = unsorted.sorted_by(row => (found[row.at].place, not found[row.at].runs_on, row.at))
  var entries = List<Entry>(), done: Size = 0
  for index, row in gone {
    invariant done <= saved.size and staying(entries) == saved[..done]
    invariant every entry in entries { not entry.is_taken_out or mine.has(entry.text) }
    invariant every unflagged: Text {
      copies_taken_out(entries, unflagged) == traced_copies(gone[..index], unflagged)
    }

    place = found[row.at].place
    entries.append(as_staying(saved[done..place]))
    entries.push(Entry { text: row.text, is_taken_out: true })
    done = place
  }

  entries + as_staying(saved[done..])
}

fn as_staying(texts: [Text]) -> List<Entry> {
  claim staying(result) == texts and every entry in result { not entry.is_taken_out }
  claim every unflagged: Text { copies_taken_out(result, unflagged) == 0 }

  texts.map(text => Entry { text, is_taken_out: false })
}

spec fn gone_copies(all: [Traced], unflagged: Text) -> Int {
  all.count(row => row.trace is :gone_with_speech and rows.without_tag(row.text) == unflagged)
}

// Each saved row accounts for one of mine, unless that's gone with its speech. The other traces
// only decide which, among rows that repeat.
fn missing(mine: [Traced], saved: [Text]) -> List<Traced> {
  claim every row in result { mine.has(row) }
  claim every unflagged: Text {
    traced_copies(result, unflagged) == max(
      traced_copies(mine, unflagged) - copies(saved, unflagged),
      gone_copies(mine, unflagged),
    )
  }

  surest_first = mine.sorted_by(row => Int(row.trace))
  var unclaimed = tally(saved.map(text => Text(rows.without_tag(text))))
  var missing = List<Traced>()
  for index, row in surest_first {
    invariant every unflagged: Text {
      gone = gone_copies(surest_first[..index], unflagged)
      surplus = traced_copies(surest_first[..index], unflagged) - gone - copies(saved, unflagged)
      traced_copies(missing, unflagged) == gone + max(surplus, 0)
        and (unclaimed.get(unflagged) else 0) == max(-surplus, 0)
    }

    edit count = unclaimed.get_or_insert(rows.without_tag(row.text), 0)
    if count > 0 and row.trace is not :gone_with_speech { count -= 1 } else { missing.push(row) }
  }

  missing
}

// A speech of several rows whose first has left its place was moved if all of them turn up
// elsewhere with the same speaker. Otherwise it's gone.
fn with_speeches(take all: List<Traced>, mine: [Text], saved: [Text]) -> List<Traced> {
  proved require are_traces_of(all, mine)
  claim are_traces_of(result, mine)

  in_place = Set.of(all.filter_map(row => row.saved_at))
  var arrived = Map<(Text, Text?), Int>()
  for at, speaker in speeches.speakers(saved) {
    if not in_place.has(at) { arrived.increment((rows.without_tag(saved[at]), speaker)) }
  }

  for span in speeches.spans(mine) {
    if span.end == span.start + 1 or all[span.start].trace is :in_place { continue }
    speaker = speeches.speaker_after(none, mine[span.start])
    departed = span.of(all).filter(row => row.trace is not :in_place)
    needed = tally(departed.map(row => Text(rows.without_tag(row.text))))

    // A name on its own row doesn't move without its words.
    has_moved = needed.all((text, count) => (arrived.get((text, speaker)) else 0) >= count)
      and not (departed.size == 1 and rows.is_only_a_label(mine[span.start]))
    if has_moved {
      for text, count in needed { arrived.get_or_insert((text, speaker), 0) -= count }
    }

    for at in span.start..span.end {
      if all[at].trace is :in_place { continue }
      all[at].trace = if has_moved { :moved_with_speech } else { :gone_with_speech }
    }
  }

  all
}

fn traced(mine: [Text], saved: [Text]) -> List<Traced> {
  claim are_traces_of(result, mine)

  (before, after) = comparable(mine, saved)
  pairs = after_deletions(before, after) else alignment.common_rows(before, after)
  in_place = Map.of_pairs(pairs)
  departed = unpaired(before.size, pairs.map(pair => pair.0))
  arrived = unpaired(after.size, pairs.map(pair => pair.1))
  arrived_texts = Set.of(arrived.map(at => after[at]))
  moved = Set.of(departed.flat_map(at => with_neighbors(before, at)))
    .intersection(Set.of(arrived.flat_map(at => with_neighbors(after, at))))

  var traced = List<Traced>()
  for at, text in mine {
    invariant traced.size == at

    // The diff may pair a deleted scene's blank row with one in a scene that was moved there. A
    // row of a longer speech goes by that speech, and not by its neighbors.
    has_moved = is_among(before, at, moved)
    trace: Trace = if in_place.get(at) is some(to)
        and (has_moved or not is_among(after, to, moved) or has_company(mine, at)) {
      :in_place
    } else if has_moved {
      :moved_with_neighbor
    } else if arrived_texts.has(before[at]) {
      :same_text
    } else {
      :nothing
    }

    saved_at = if trace is :in_place { in_place.get(at) } else { none }
    traced.push(Traced { text, at, trace, saved_at })
  }

  traced
}

// Pairs the rows if some were deleted and nothing else happened. The diff isn't exact for hundreds
// of changes among rows that repeat.
fn after_deletions(before: [Text], after: [Text]) -> List<(Size, Size)>? {
  var pairs = List<(Size, Size)>()
  for at, text in before {
    if after.get(pairs.size) == text { pairs.push((at, pairs.size)) }
  }

  if pairs.size == after.size { pairs } else { none }
}

fn unpaired(count: Size, paired: [Size]) -> List<Int> {
  taken = Set.of(paired)
  List.filled_by(count, at => at).filter(at => not taken.has(at))
}

// Takes the flags off, except where only a flag tells two of my rows apart.
fn comparable(mine: [Text], saved: [Text]) -> (List<Text>, List<Text>) {
  spellings = tally(Set.of(mine).keys().map(text => Text(rows.without_tag(text))))
  (mine.map(text => compared_as(text, spellings)), saved.map(text => compared_as(text, spellings)))
}

fn compared_as(text: Text, spellings: Map<Text, Int>) -> Text {
  unflagged = rows.without_tag(text)
  if spellings.get(unflagged) == 1 { unflagged } else { text }
}

// Returns the row with the one above it, and with the one below, as far as there are any.
fn with_neighbors(texts: [Text], at: Int) -> List<(Text, Text)> {
  [at - 1, at].filter_map(upper => (try texts.get(upper), try texts.get(upper + 1)))
}

fn is_among(texts: [Text], at: Int, neighbors: Set<(Text, Text)>) -> Bool {
  not neighbors.is_empty() and with_neighbors(texts, at).any(pair => neighbors.has(pair))
}
