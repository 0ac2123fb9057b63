// A script as it would be if the rows that a save took out were brought back.
part proofs/entries

import ./rows
import ./speeches

// It's one of the saved rows, or else one of mine that the save took out.
pub data Entry { text: Text, is_taken_out: Bool, has_wrong_speaker: Bool = false }

pub fn Entry.is_changed(self) -> Bool { @is_taken_out or @has_wrong_speaker }

pub fn Entry.restored(self) -> Text {
  if @has_wrong_speaker { rows.with_tag(@text) } else { @text }
}

pub spec fn staying(entries: [Entry]) -> [Text] {
  entries.filter(entry => not entry.is_taken_out).map(entry => entry.text)
}

// Counts the copies of a row, with a flag or without.
pub spec fn times_in(texts: [Text], unflagged: Text) -> Int {
  texts.count(text => rows.without_tag(text) == unflagged)
}

pub spec fn times_taken_out(entries: [Entry], unflagged: Text) -> Int {
  entries.count(entry => entry.is_taken_out and rows.without_tag(entry.text) == unflagged)
}

// Says whether the entries are the `saved` rows in order, and those of `mine` that they lack. The
// only others are rows of a longer speech, which comes back whole.
pub spec fn restores(entries: [Entry], mine: [Text], saved: [Text]) -> Bool {
  staying(entries) == saved
    and (every entry in entries { not entry.is_taken_out or mine.has(entry.text) })
    and every unflagged: Text {
      lacking = max(times_in(mine, unflagged) - times_in(saved, unflagged), 0)
      lacking <= times_taken_out(entries, unflagged) <= times_in(mine, unflagged)
        and (times_taken_out(entries, unflagged) == lacking or any at, text in mine {
          rows.without_tag(text) == unflagged and speeches.has_company(mine, at)
        })
    }
}

// Says whether each entry that's said to have the right speaker has one that I had for that row,
// or is a saved row with the speaker that it was saved with.
pub spec fn keeps_speakers(entries: [Entry], mine: [Text]) -> Bool {
  every at, entry in entries {
    speaker = speeches.last_speaker(entries[..at + 1].map(above => above.text))
    entry.has_wrong_speaker
      or had_said_by(mine, rows.without_tag(entry.text), speaker)
      or (not entry.is_taken_out and speaker == speeches.last_speaker(staying(entries[..at + 1])))
  }
}

pub spec fn had_said_by(mine: [Text], unflagged: Text, speaker: Text?) -> Bool {
  any at, text in mine {
    rows.without_tag(text) == unflagged and speeches.last_speaker(mine[..at + 1]) == speaker
  }
}
