// How many copies of each row the three versions of a merge have.
import ./tallies { tally }
import ./weave { Strand }

pub type Census { base: Map<Text, Int>, ours: Map<Text, Int>, theirs: Map<Text, Int> }

pub spec fn is_census_of(census: Census, base: [Text], ours: [Text], theirs: [Text]) -> Bool {
  every text: Text {
    census.counts(text) == (base.count_of(text), ours.count_of(text), theirs.count_of(text))
  }
}

pub fn Census.new(base: [Text], ours: [Text], theirs: [Text]) -> Census {
  claim is_census_of(result, base, ours, theirs)

  Census { base: tally(base), ours: tally(ours), theirs: tally(theirs) }
}

fn Census.counts(self, text: Text) -> (Int, Int, Int) {
  (@base.get(text) else 0, @ours.get(text) else 0, @theirs.get(text) else 0)
}

// A landmark is a row that each version has once. One that repeats, such as a blank row, may be
// lined up with the wrong copy, so it can't show that two changes are in different places.
pub fn Census.is_landmark(self, text: Text) -> Bool { @counts(text) == (1, 1, 1) }

// Says whether one writer alone put the row here, and it isn't a landmark that they only moved.
pub fn Census.is_new_writing(self, strand: Strand) -> Bool {
  strand.has_one_author() and not @is_landmark(strand.text)
}

// Says whether one writer rewrote or deleted a row of which the other has the only copy.
pub fn Census.is_taken_out(self, text: Text) -> Bool { @counts(text) is (1, 1, 0) | (1, 0, 1) }

// Says whether a writer has fewer copies of the row than before, and so didn't just move it.
pub fn Census.has_lost(self, text: Text) -> Bool {
  (base, ours, theirs) = @counts(text)
  min(ours, theirs) < base
}

pub fn Census.is_added_by_both(self, text: Text) -> Bool {
  (base, ours, theirs) = @counts(text)
  min(ours, theirs) > base
}

pub spec fn has_nothing_in_common(census: Census) -> Bool {
  every text: Text { not census.is_added_by_both(text) }
}
