// Works out which of a writer's rows a save took out of their editor, and where they'd go back.
part proofs/recovery

import ./entries { Entry, keeps_speakers, restores, staying, times_in, times_taken_out }
import ./homes { Home, times_placed }
import ./rows
import ./speeches
import ./tallies { tally }
import ./traces { Traced, are_traces_of, times_traced }
import ./wrong_speakers

// 1. Look for each of my rows among the saved ones.
// 2. Decide from those traces which rows were taken out.
// 3. Find a place for each of them.
// 4. Put them there.
// 5. Check who would then say each row.
pub fn find(mine: [Text], saved: [Text]) -> List<Entry> {
  claim restores(result, mine, saved) and keeps_speakers(result, mine)

  traced = traces.find(mine, saved)
  proof traces_are_the_rows(traced, mine)
  lost = unaccounted_for(traced, saved)
  placed = homes.find(lost, traced, mine, saved)
  restored = put_back(placed, saved)
  wrong_speakers.in_recovery(restored, mine)
}

spec fn times_gone(all: [Traced], unflagged: Text) -> Int {
  all.count(row => row.trace is :gone_with_speech and rows.without_tag(row.text) == unflagged)
}

// Returns the rows that were taken out. Each saved row accounts for one of mine, unless that's gone
// with its speech. The other traces only decide which, among rows that repeat.
fn unaccounted_for(mine: [Traced], saved: [Text]) -> List<Traced> {
  claim every row in result { mine.has(row) }
  claim every unflagged: Text {
    times_traced(result, unflagged) == max(
      times_traced(mine, unflagged) - times_in(saved, unflagged),
      times_gone(mine, unflagged),
    )
  }

  surest_first = mine.sorted_by(row => Int(row.trace))
  var unclaimed = tally(saved.map(text => Text(rows.without_tag(text))))
  var lost = List<Traced>()
  for index, row in surest_first {
    invariant every unflagged: Text {
      gone = times_gone(surest_first[..index], unflagged)
      surplus = times_traced(surest_first[..index], unflagged) - gone - times_in(saved, unflagged)
      times_traced(lost, unflagged) == gone + max(surplus, 0)
        and (unclaimed.get(unflagged) else 0) == max(-surplus, 0)
    }

    edit count = unclaimed.get_or_insert(rows.without_tag(row.text), 0)
    if count > 0 and row.trace is not :gone_with_speech { count -= 1 } else { lost.push(row) }
  }

  lost
}

// Returns the saved rows, with each of the `placed` ones among them.
fn put_back(placed: [Home], saved: [Text]) -> List<Entry> {
  claim staying(result) == saved
  claim every entry in result {
    not entry.is_taken_out or any home in placed { home.text == entry.text }
  }

  claim every unflagged: Text {
    times_taken_out(result, unflagged) == times_placed(placed, unflagged)
  }

  var restored = List<Entry>(), done: Size = 0
  for index, home in placed {
    invariant done <= saved.size and staying(restored) == saved[..done]
    invariant every entry in restored {
      not entry.is_taken_out or any other in placed { other.text == entry.text }
    }

    invariant every unflagged: Text {
      times_taken_out(restored, unflagged) == times_placed(placed[..index], unflagged)
    }

    restored.append(as_staying(saved[done..home.place]))
    restored.push(Entry { text: home.text, is_taken_out: true })
    done = home.place
  }

  restored + as_staying(saved[done..])
}

fn as_staying(texts: [Text]) -> List<Entry> {
  claim staying(result) == texts and every entry in result { not entry.is_taken_out }
  claim every unflagged: Text { times_taken_out(result, unflagged) == 0 }

  texts.map(text => Entry { text, is_taken_out: false })
}
