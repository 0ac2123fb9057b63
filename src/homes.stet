// Works out where the rows that a save took out go back, so that each has the speaker that it had,
// and no row of the other writer's gets another.
import ./rows
import ./speeches

// Above the saved row number `place`. Rows that run on from the saved row above that place have to
// come before any others that go there.
pub data Home { place: Size, runs_on: Bool }

// Returns a home for each of my rows, which only matters for those that are `missing`. `saved_at`
// says where each one is, if it stayed in place.
pub fn find(mine: [Text], saved: [Text], saved_at: [Size?], missing: [Size]) -> List<Home> {
  is_missing = Set.of(missing)
  spans = speeches.spans(mine)
  orphans = Set.of(
    spans
      .filter(span => is_missing.has(span.start))
      .flat_map(span => span.of(saved_at).filter_map(found => found))
  )

  free = free_places(saved, orphans)
  saved_speakers = speeches.speakers(saved)
  var homes = List<Home>(), below_last: Size = 0
  for span in spans {
    speaker = speeches.speaker_after(none, mine[span.start])
    var home = Home { place: free[below_last], runs_on: false }
    for found in span.of(saved_at) {
      if found is some(at) {
        below_last = at + 1
        if at == home.place or saved_speakers[at] == speaker {
          home = Home { place: at + 1, runs_on: true }
        }
      }

      homes.push(home)
    }
  }

  homes
}

// Returns, for each place, the first one from there on where a row can end the speech above it.
// Only `orphans` may be cut off, since they're about to get their own first rows back.
fn free_places(saved: [Text], orphans: Set<Size>) -> List<Size> {
  var free: List<Size> = List.filled_by(saved.size + 1, at => at)
  for at, text in reverse saved {
    if rows.can_run_on(text) and not (orphans.has(at) and free[at + 1] == at + 1) {
      free[at] = free[at + 1]
    }
  }

  free
}
