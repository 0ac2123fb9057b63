// Combines two writers' changes to a script. Unlike git's merge, it always has an answer, so that a
// save is never refused: it keeps every row that either of them wrote.
import ./rows
import ./weave { Strand }

// `clash_count` is how many rows were put on the list to revisit, because the two writers may have
// rewritten the same row in different ways.
pub data Merged { texts: List<Text>, clash_count: Int }

pub fn merge(base: [Text], ours: [Text], theirs: [Text]) -> Merged {
  if theirs == base or theirs == ours { return Merged { texts: ours, clash_count: 0 } }
  if ours == base { return Merged { texts: theirs, clash_count: 0 } }

  strands = weave.weave(base, ours, theirs)
  settle(strands, flags(strands, landmarks(base, ours, theirs)))
}

// Returns the rows that each version has exactly once. A row that repeats, such as a blank one,
// may be lined up with the wrong copy, so it can't show that two changes are in different places.
fn landmarks(base: [Text], ours: [Text], theirs: [Text]) -> Set<Text> {
  counts = [tally(base), tally(ours), tally(theirs)]
  Set.of(base.filter(text => counts.all(count => count.get(text) == 1)))
}

fn tally(texts: [Text]) -> Map<Text, Int> {
  var counts = Map<Text, Int>()
  for text in texts { counts.get_or_insert(text, 0) += 1 }
  counts
}

// Says of each strand whether to flag it. They're taken in passages, which end at each landmark
// that both writers left in its place.
fn flags(strands: [Strand], landmarks: Set<Text>) -> List<Bool> {
  var flags = List<Bool>()
  for end, strand in strands {
    if ends_passage(strand, landmarks) {
      flags.append(passage_flags(strands[flags.size..end], landmarks))
      flags.push(false)
    }
  }

  flags + passage_flags(strands[flags.size..], landmarks)
}

fn ends_passage(strand: Strand, landmarks: Set<Text>) -> Bool {
  strand.in_base and not is_deleted(strand) and landmarks.has(strand.text)
}

// The files don't say which new row took the place of which old one, so all of them are flagged.
fn passage_flags(passage: [Strand], landmarks: Set<Text>) -> List<Bool> {
  clashes = has_clash(passage)
  passage.map(strand => clashes and has_one_author(strand) and not landmarks.has(strand.text))
}

// Says whether both writers took out the same row, and each wrote a row that the other didn't.
fn has_clash(passage: [Strand]) -> Bool {
  if not passage.any(strand => has_one_author(strand) and strand.in_ours) { return false }
  if not passage.any(strand => has_one_author(strand) and strand.in_theirs) { return false }

  ours_lacks = Set.of(
    passage.filter(strand => strand.in_base and not strand.in_ours).map(strand => strand.text)
  )
  passage.any(strand => strand.in_base and not strand.in_theirs and ours_lacks.has(strand.text))
}

fn has_one_author(strand: Strand) -> Bool {
  not strand.in_base and strand.in_ours != strand.in_theirs
}

fn is_deleted(strand: Strand) -> Bool {
  strand.in_base and not (strand.in_ours and strand.in_theirs)
}

fn settle(strands: [Strand], flags: [Bool]) -> Merged {
  var texts = List<Text>(), clash_count = 0
  for at, strand in strands {
    if flags[at] {
      texts.push(rows.with_tag(strand.text))
      clash_count += 1
    } else if not is_deleted(strand) {
      texts.push(strand.text)
    }
  }

  Merged { texts, clash_count }
}
