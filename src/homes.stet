// Works out where the rows that a save took out go back, so that each has the speaker that it had,
// and no row of the other writer's gets another.
import ./rows
import ./speeches
import ./traces { Traced, times_traced }

// A row that goes back above the saved row number `place`.
pub data Home { text: Text, place: Size }

pub spec fn times_placed(all: [Home], unflagged: Text) -> Int {
  all.count(home => rows.without_tag(home.text) == unflagged)
}

// Where a row would go if it were lost. Rows that run on from the saved row above that place have
// to come before any others that go there.
data Spot { place: Size, runs_on: Bool }

// Returns a home for each of the `lost` rows, from the top of the script down. `traced` has all of
// my rows.
pub fn find(take lost: List<Traced>, traced: [Traced], mine: [Text], saved: [Text]) -> List<Home> {
  claim every home in result {
    any row in old lost { row.text == home.text }
  }

  claim every unflagged: Text {
    times_placed(result, unflagged) == times_traced(old lost, unflagged)
  }

  spots = spot_of_each_row(lost, traced, mine, saved)
  lost.sort_by(row => (spots[row.at].place, not spots[row.at].runs_on, row.at))
  lost.map(row => Home { text: row.text, place: spots[row.at].place })
}

fn spot_of_each_row(lost: [Traced], traced: [Traced], mine: [Text], saved: [Text]) -> List<Spot> {
  is_lost = Set.of(lost.map(row => row.at))
  spans = speeches.spans(mine)
  orphans = Set.of(
    spans
      .filter(span => is_lost.has(span.start))
      .flat_map(span => span.of(traced).filter_map(row => row.saved_at))
  )

  free = free_places(saved, orphans)
  saved_speakers = speeches.speakers_by_row(saved)
  var spots = List<Spot>(), below_last: Size = 0
  for span in spans {
    speaker = speeches.speaker_after(none, mine[span.start])
    var spot = Spot { place: free[below_last], runs_on: false }
    for row in span.of(traced) {
      if row.saved_at is some(at) {
        below_last = at + 1
        if at == spot.place or saved_speakers[at] == speaker {
          spot = Spot { place: at + 1, runs_on: true }
        }
      }

      spots.push(spot)
    }
  }

  spots
}

// Returns, for each place, the first one from there on where a row can end the speech above it.
// Only `orphans` may be cut off, since they're about to get their own first rows back.
fn free_places(saved: [Text], orphans: Set<Size>) -> List<Size> {
  var free: List<Size> = List.filled_by(saved.size + 1, at => at)
  for at, text in reverse saved {
    if rows.can_run_on(text) and not (orphans.has(at) and free[at + 1] == at + 1) {
      free[at] = free[at + 1]
    }
  }

  free
}
