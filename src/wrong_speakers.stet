// Finds the rows that a merge, or bringing rows back, would give to another speaker than they were
// written for.
import ./entries { Entry, had_said_by, keeps_speakers, one_more_entry, staying, times_taken_out }
import ./rows
import ./speeches
import ./weave { Strand, Version }

// Returns who says the strand at `at` in a version that has it.
pub spec fn speaker_in(strands: [Strand], at: Int, version: Version) -> Text? {
  speeches.last_speaker(weave.rows_in(strands.first_items(at + 1), version))
}

pub spec fn merged_speaker(strands: [Strand], at: Int) -> Text? {
  speeches.last_speaker(weave.surviving(strands.first_items(at + 1)))
}

// Says whether it's right to say that the strand has the wrong speaker, or that it hasn't.
pub spec fn is_judged(strands: [Strand], at: Int, is_wrong: Bool) -> Bool {
  strand = strands.get(at) else return false
  is_ours = strand.in_ours and merged_speaker(strands, at) == speaker_in(strands, at, :ours)
  is_theirs = strand.in_theirs and merged_speaker(strands, at) == speaker_in(strands, at, :theirs)
  if strand.is_deleted() {
    not is_wrong
  } else if is_wrong {
    (strand.in_ours and not is_ours) or (strand.in_theirs and not is_theirs)
  } else {
    is_ours or is_theirs or not (strand.in_ours or strand.in_theirs)
  }
}

// Says of each strand whether it's such a row. One that was there before may have the speaker that
// either writer left it with, since one of them may have changed its label.
pub fn in_merge(strands: [Strand]) -> List<Bool> {
  claim result.size == strands.size
  claim every at, is_wrong in result { is_judged(strands, at, is_wrong) }

  var ours: Text? = none, theirs: Text? = none, merged: Text? = none
  var found = List<Bool>()
  for at, strand in strands {
    invariant ours == speeches.last_speaker(weave.rows_in(strands[..at], :ours))
    invariant theirs == speeches.last_speaker(weave.rows_in(strands[..at], :theirs))
    invariant merged == speeches.last_speaker(weave.surviving(strands[..at]))
    invariant found.size == at
      and every done, is_wrong in found { is_judged(strands, done, is_wrong) }

    if strand.in_ours { ours = speeches.speaker_after(ours, strand.text) }
    if strand.in_theirs { theirs = speeches.speaker_after(theirs, strand.text) }
    prove ours == speaker_in(strands, at, :ours) and theirs == speaker_in(strands, at, :theirs)
    if strand.is_deleted() {
      found.push(false)
      continue
    }

    merged = speeches.speaker_after(merged, strand.text)
    found.push(
      if strand.in_base {
        merged != ours and merged != theirs
      } else {
        (strand.in_ours and merged != ours) or (strand.in_theirs and merged != theirs)
      }
    )
  }

  found
}

// Marks such rows among the entries. Their places aren't proved to be right, so this checks who
// would say each one.
pub fn in_recovery(entries: [Entry], mine: [Text]) -> List<Entry> {
  claim keeps_speakers(result, mine)
  claim staying(result) == staying(entries)
  claim every unflagged: Text {
    times_taken_out(result, unflagged) == times_taken_out(entries, unflagged)
  }

  claim every entry in result {
    entries.has(Entry { ..entry, has_wrong_speaker: false })
      or entries.has(Entry { ..entry, has_wrong_speaker: true })
  }

  var as_mine = Set<(Text, Text?)>()
  for at, speaker in speeches.speakers_by_row(mine) {
    invariant every said in as_mine { had_said_by(mine, said.0, said.1) }

    _ = as_mine.add((rows.without_tag(mine[at]), speaker))
  }

  var checked = List<Entry>(), restored: Text? = none, saved: Text? = none
  for at, entry in entries {
    invariant staying(checked) == staying(entries[..at])
    invariant restored == speeches.last_speaker(checked.map(above => above.text))
    invariant saved == speeches.last_speaker(staying(checked))
    invariant every unflagged: Text {
      times_taken_out(checked, unflagged) == times_taken_out(entries[..at], unflagged)
    }

    restored = speeches.speaker_after(restored, entry.text)
    if not entry.is_taken_out { saved = speeches.speaker_after(saved, entry.text) }
    has_wrong_speaker = (entry.is_taken_out or restored != saved)
      and not as_mine.has((rows.without_tag(entry.text), restored))
    proof one_more_entry(checked, Entry { ..entry, has_wrong_speaker })
    proof one_more_entry(entries[..at], entry)
    checked.push(Entry { ..entry, has_wrong_speaker })
  }

  checked
}
