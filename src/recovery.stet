// Works out which of a writer's rows a save took out of their editor, and where they'd go back.
part proofs/recovery

import ./entries { Entry, copies, copies_taken_out, keeps_speakers, restores, staying }
import ./homes
import ./rows
import ./speeches
import ./tallies { tally }
import ./traces { Traced, are_traces_of }
import ./wrong_speakers

spec fn traced_copies(all: [Traced], unflagged: Text) -> Int {
  all.count(row => rows.without_tag(row.text) == unflagged)
}

pub fn find(mine: [Text], saved: [Text]) -> List<Entry> {
  claim restores(result, mine, saved) and keeps_speakers(result, mine)

  wrong_speakers.in_recovery(placed(mine, saved), mine)
}

fn placed(mine: [Text], saved: [Text]) -> List<Entry> {
  claim restores(result, mine, saved)

  all = traces.find(mine, saved)
  proof traces_are_the_rows(all, mine)
  unsorted = missing(all, saved)
  found = homes.find(mine, saved, all.map(row => row.saved_at), unsorted.map(row => row.at))
  gone = unsorted.sorted_by(row => (found[row.at].place, not found[row.at].runs_on, row.at))
  var entries = List<Entry>(), done: Size = 0
  for index, row in gone {
    invariant done <= saved.size and staying(entries) == saved[..done]
    invariant every entry in entries { not entry.is_taken_out or mine.has(entry.text) }
    invariant every unflagged: Text {
      copies_taken_out(entries, unflagged) == traced_copies(gone[..index], unflagged)
    }

    place = found[row.at].place
    entries.append(as_staying(saved[done..place]))
    entries.push(Entry { text: row.text, is_taken_out: true })
    done = place
  }

  entries + as_staying(saved[done..])
}

fn as_staying(texts: [Text]) -> List<Entry> {
  claim staying(result) == texts and every entry in result { not entry.is_taken_out }
  claim every unflagged: Text { copies_taken_out(result, unflagged) == 0 }

  texts.map(text => Entry { text, is_taken_out: false })
}

spec fn gone_copies(all: [Traced], unflagged: Text) -> Int {
  all.count(row => row.trace is :gone_with_speech and rows.without_tag(row.text) == unflagged)
}

// Each saved row accounts for one of mine, unless that's gone with its speech. The other traces
// only decide which, among rows that repeat.
fn missing(mine: [Traced], saved: [Text]) -> List<Traced> {
  claim every row in result { mine.has(row) }
  claim every unflagged: Text {
    traced_copies(result, unflagged) == max(
      traced_copies(mine, unflagged) - copies(saved, unflagged),
      gone_copies(mine, unflagged),
    )
  }

  surest_first = mine.sorted_by(row => Int(row.trace))
  var unclaimed = tally(saved.map(text => Text(rows.without_tag(text))))
  var missing = List<Traced>()
  for index, row in surest_first {
    invariant every unflagged: Text {
      gone = gone_copies(surest_first[..index], unflagged)
      surplus = traced_copies(surest_first[..index], unflagged) - gone - copies(saved, unflagged)
      traced_copies(missing, unflagged) == gone + max(surplus, 0)
        and (unclaimed.get(unflagged) else 0) == max(-surplus, 0)
    }

    edit count = unclaimed.get_or_insert(rows.without_tag(row.text), 0)
    if count > 0 and row.trace is not :gone_with_speech { count -= 1 } else { missing.push(row) }
  }

  missing
}
