// Decides which rows a merge flags to revisit. There are four reasons, each with its own module:
//
// - clashes: both writers changed the same row, and this may be a rewrite of it.
// - disputed_moves: one writer moved the row, and the other changed or moved it too.
// - unsure_places: it's a new line, and the other writer reworded those on both sides of it.
// - wrong_speakers: it would have another speaker than it was written for.
import ./census { Census }
import ./clashes
import ./disputed_moves
import ./unsure_places
import ./weave { Strand }
import ./wrong_speakers

// Says of each strand whether it's flagged.
pub fn find(strands: [Strand], census: Census) -> List<Bool> {
  claim result.size == strands.size
  claim every at, strand in strands { not (result[at] and strand.is_deleted()) }

  // Rewrites that clash are flagged.
  claim every row: Int, our: Int, their: Int {
    if clashes.is_clash(strands, census, row, our, their) { result[our] and result[their] }
  }

  claim every row: Int, at: Int {
    if clashes.is_lone_rewrite(strands, census, row, at) { result[at] }
  }

  // So is a row that one writer took out, and one that has the wrong speaker.
  claim every at, strand in strands {
    if census.is_taken_out(strand.text) { result[at] or strand.is_deleted() }
  }

  claim keeps_speakers(result, strands)
  claim spares_landmarks(result, strands, census)

  clashing = clashes.find(strands, census)
  moved = disputed_moves.find(strands, census)
  unsure = unsure_places.find(strands, census)
  wrong = wrong_speakers.in_merge(strands)
  List.filled_by(strands.size, at => clashing[at] or moved[at] or unsure[at] or wrong[at])
}

// Says whether each strand without a flag has a speaker that a writer gave it.
pub spec fn keeps_speakers(flagged: [Bool], strands: [Strand]) -> Bool {
  every at, is_flagged in flagged { is_flagged or wrong_speakers.is_judged(strands, at, false) }
}

// Says whether a landmark is only flagged for its speaker, or because both writers moved it.
pub spec fn spares_landmarks(flagged: [Bool], strands: [Strand], census: Census) -> Bool {
  flagged.size == strands.size and every at, strand in strands {
    if flagged[at] and census.is_landmark(strand.text) {
      wrong_speakers.is_judged(strands, at, true) or disputed_moves.is_later_copy(strands, strand)
    }
  }
}
