// Combines two writers' changes to a script. Unlike git's merge, it always has an answer, so that a
// save is never refused: it keeps every row that either of them wrote. It weaves the three versions
// together, flags the rows that are in doubt, and leaves out those that were deleted.
part proofs/merge

import ./census { Census, is_census_of }
import ./clashes { ends_passage, is_clash, is_lone_rewrite }
import ./flags
import ./rows
import ./speeches
import ./weave { Strand, is_only_in }
import ./wrong_speakers

// `flagged_count` is how many rows the merge put on the list to revisit.
pub data Merged { texts: List<Text>, flagged_count: Int }

pub spec fn is_kept_as(text: Text, saved: Text) -> Bool {
  saved == text or saved.bytes == text.bytes + " #revisit".bytes
}

pub spec fn has_flagged(texts: [Text], text: Text) -> Bool {
  any saved in texts { is_kept_as(text, saved) and rows.has_tag(saved) }
}

// Says whether the row is flagged, and has another speaker than it has for one of the writers.
pub spec fn is_flagged_for_speaker(
  texts: [Text],
  text: Text,
  ours: [Text],
  theirs: [Text],
) -> Bool {
  any at, saved in texts {
    speaker = speeches.last_speaker(texts[..at + 1])
    is_kept_as(text, saved)
      and rows.has_tag(saved)
      and not (speeches.has_said_by(ours, text, speaker)
        and speeches.has_said_by(theirs, text, speaker))
  }
}

// Says whether `texts` are the strands that nobody deleted, each once and in order.
pub spec fn keeps_the_rest(texts: [Text], strands: [Strand]) -> Bool {
  kept = strands.filter(strand => not strand.is_deleted())
  texts.size == kept.size and every at in 0..kept.size { is_kept_as(kept[at].text, texts[at]) }
}

// Says whether a row is there too often for the two writers' deletions to account for it. That's
// true of any row that either one made up.
pub spec fn has_surplus(text: Text, base: [Text], ours: [Text], theirs: [Text]) -> Bool {
  ours.count_of(text) + theirs.count_of(text) > base.count_of(text)
}

pub spec fn is_landmark(text: Text, base: [Text], ours: [Text], theirs: [Text]) -> Bool {
  base.count_of(text) == 1 and ours.count_of(text) == 1 and theirs.count_of(text) == 1
}

// Says whether one writer rewrote or deleted a row of which the other has the only copy.
pub spec fn is_taken_out(text: Text, base: [Text], ours: [Text], theirs: [Text]) -> Bool {
  base.count_of(text) == 1 and ours.count_of(text) + theirs.count_of(text) == 1
}

// Says whether `base[row]` is gone from both versions, and `ours[our]` and `theirs[their]` are new,
// different, and between the same landmarks as it was.
pub spec fn are_two_rewrites(
  base: [Text],
  ours: [Text],
  theirs: [Text],
  row: Int,
  our: Int,
  their: Int,
) -> Bool {
  0 <= row < base.size
    and 0 <= our < ours.size
    and 0 <= their < theirs.size
    and not (ours.has(base[row]) or theirs.has(base[row]))
    and not (base.has(ours[our]) or theirs.has(ours[our]))
    and not (base.has(theirs[their]) or ours.has(theirs[their]))
    and every text: Text {
      if is_landmark(text, base, ours, theirs) {
        ours[..our].has(text) == base[..row].has(text)
          and theirs[..their].has(text) == base[..row].has(text)
      }
    }
}

// Says whether `base[row]` is gone from both versions, and `changed[at]` is new, isn't in `other`,
// and is between the same landmarks as it was.
pub spec fn is_rewrite(base: [Text], changed: [Text], other: [Text], row: Int, at: Int) -> Bool {
  0 <= row < base.size
    and 0 <= at < changed.size
    and not (changed.has(base[row]) or other.has(base[row]))
    and not (base.has(changed[at]) or other.has(changed[at]))
    and every text: Text {
      if is_landmark(text, base, changed, other) {
        changed[..at].has(text) == base[..row].has(text)
      }
    }
}

// Says whether there's no row that both writers added.
pub spec fn wrote_apart(base: [Text], ours: [Text], theirs: [Text]) -> Bool {
  every text: Text {
    min(ours.count_of(text), theirs.count_of(text)) <= base.count_of(text)
  }
}

pub fn merge(base: [Text], ours: [Text], theirs: [Text]) -> Merged {
  // If only one writer changed anything, the result is exactly their version.
  claim if theirs == base { result.texts == ours and result.flagged_count == 0 }
  claim if ours == base { result.texts == theirs and result.flagged_count == 0 }

  // Otherwise a row is only left out if it's lined up with one that a writer deleted.
  claim if theirs == ours {
    result.texts == ours
  } else if theirs != base and ours != base {
    keeps_the_rest(result.texts, weave.weave(base, ours, theirs))
  }

  // Nothing that either writer wrote is lost.
  claim every text: Text {
    if has_surplus(text, base, ours, theirs) {
      any saved in result.texts { is_kept_as(text, saved) }
    }
  }

  // Nothing is made up, and nothing that both deleted comes back.
  claim every saved in result.texts {
    any text: Text {
      (ours.has(text) or theirs.has(text)) and is_kept_as(text, saved)
    }
  }

  // What one writer rewrote or deleted never comes back without a flag.
  claim every saved in result.texts {
    if is_taken_out(saved, base, ours, theirs) { rows.has_tag(saved) }
  }

  // A row that neither touched is there as it was, with no flag, unless it has lost its speaker.
  // That's only tested of one that repeats.
  claim every text: Text {
    if is_landmark(text, base, ours, theirs) {
      result.texts.has(text) or is_flagged_for_speaker(result.texts, text, ours, theirs)
    }
  }

  // A row that isn't flagged has the speaker that it has for one of the writers.
  claim every at, saved in result.texts {
    speaker = speeches.last_speaker(result.texts[..at + 1])
    rows.has_tag(saved)
      or speeches.has_said_by(ours, saved, speaker)
      or speeches.has_said_by(theirs, saved, speaker)
  }

  // Two rewrites of one row are both flagged, and counted so that the user is told.
  claim every row: Int, our: Int, their: Int {
    if are_two_rewrites(base, ours, theirs, row, our, their) {
      has_flagged(result.texts, ours[our])
        and has_flagged(result.texts, theirs[their])
        and result.flagged_count > 0
    }
  }

  // So is one rewrite, wherever the other writer put theirs, or if they wrote none.
  claim every row: Int, at: Int {
    if wrote_apart(base, ours, theirs) and is_rewrite(base, ours, theirs, row, at) {
      has_flagged(result.texts, ours[at]) and result.flagged_count > 0
    }
  }

  claim every row: Int, at: Int {
    if wrote_apart(base, ours, theirs) and is_rewrite(base, theirs, ours, row, at) {
      has_flagged(result.texts, theirs[at]) and result.flagged_count > 0
    }
  }

  if theirs == base or theirs == ours { return Merged { texts: ours, flagged_count: 0 } }
  if ours == base { return Merged { texts: theirs, flagged_count: 0 } }

  strands = weave.weave(base, ours, theirs)
  census = Census.new(base, ours, theirs)
  flagged = flags.find(strands, census)
  merged = settle(strands, flagged)

  proof new_rows_survive(strands)
  proof rewrites_are_found(strands, census)
  proof unflagged_rows_are_said(strands, flagged, merged.texts)
  proof landmarks_are_kept(strands, census, flagged, merged.texts)
  merged
}

// Says whether the row at `place` is the strand at `at`, with the speaker that the merge gives it.
spec fn is_settled(
  texts: [Text],
  place: Int,
  strands: [Strand],
  at: Int,
  is_flagged: Bool,
) -> Bool {
  0 <= place < texts.size
    and 0 <= at < strands.size
    and not strands[at].is_deleted()
    and is_kept_as(strands[at].text, texts[place])
    and (if is_flagged { rows.has_tag(texts[place]) } else { texts[place] == strands[at].text })
    and speeches.last_speaker(texts[..place + 1]) == wrong_speakers.merged_speaker(strands, at)
}

// Returns the rows that nobody deleted, with a flag on those that are `flagged`.
fn settle(strands: [Strand], flagged: [Bool]) -> Merged {
  require flagged.size == strands.size
  proved require every at, strand in strands { not (flagged[at] and strand.is_deleted()) }
  claim keeps_the_rest(result.texts, strands)
  claim every at, strand in strands {
    if flagged[at] {
      has_flagged(result.texts, strand.text) and result.flagged_count > 0
    } else {
      strand.is_deleted() or result.texts.has(strand.text)
    }
  }

  claim every saved in result.texts {
    any at, strand in strands {
      not strand.is_deleted()
        and is_kept_as(strand.text, saved)
        and if flagged[at] { rows.has_tag(saved) } else { saved == strand.text }
    }
  }

  // Flags make no difference to who says a row.
  claim every at in 0..strands.size {
    if flagged[at] {
      any place in 0..result.texts.size { is_settled(result.texts, place, strands, at, true) }
    }
  }

  claim every place in 0..result.texts.size {
    any at in 0..strands.size { is_settled(result.texts, place, strands, at, flagged[at]) }
  }

  var texts = List<Text>(), flagged_count = 0
  for at, strand in strands {
    // The rows so far are the undeleted strands so far.
    invariant keeps_the_rest(texts, strands[..at])
    invariant speeches.last_speaker(texts) == speeches.last_speaker(weave.surviving(strands[..at]))
    invariant every done in 0..at {
      if flagged[done] {
        any place in 0..texts.size { is_settled(texts, place, strands, done, true) }
      }
    }

    invariant every place in 0..texts.size {
      any done in 0..at { is_settled(texts, place, strands, done, flagged[done]) }
    }

    if flagged[at] {
      texts.push(rows.with_tag(strand.text))
      flagged_count += 1
    } else if not strand.is_deleted() {
      texts.push(strand.text)
    }

    prove strand.is_deleted() or is_settled(texts, texts.size - 1, strands, at, flagged[at])
  }

  Merged { texts, flagged_count }
}
