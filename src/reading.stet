// Reads a script's rows, and joins those that run on into speeches.
part proofs/reading

import ./approvals { Approval }
import ./cast { Cast }
import ./corpus { Line, Wording }
import ./rows
import ./speeches

// `text` is exactly what the file holds. `line` is none unless a speech begins in it, and is then
// all that the speech says.
// Few rows have an `approval` or a `pose`, so those are kept behind pointers.
pub data Row {
  text: Text,
  line: Line? = none,
  below: List<Text> = [],  // the rows that run on from its label
  depth: Size = 0,         // if it runs on, how many of its speech's rows are above it
  approval: Frozen<Approval>? = none,
  pose: Frozen<Pose>? = none,
  is_learned: Bool = false,
}

pub fn Row.is_spoken(self) -> Bool { @line is not none or @depth > 0 }

// A line that's said "as" this name. Whether that's a disguise depends on who speaks in other rows.
pub data Pose { name: Text, wording: Wording }

pub spec fn has_its_line(row: Row, cast: Cast) -> Bool {
  if rows.meaning(row.text) is :speech(first_row) {
    row.line is some(line)
      and cast.number_of(first_row.name) == line.speaker
      and line.said == speeches.join(row.text, first_row, row.below).said
      and row.pose?.name == first_row.poses_as
      and (row.pose is none or row.pose?.wording == line.wording())
  } else {
    row.line is none and row.pose is none
  }
}

pub spec fn are_joined(all: [Row]) -> Bool {
  every at in 0..all.size {
    has_its_depth(all, at) and has_its_rows(all[at], all.map(row => row.text), at)
  }
}

spec fn has_its_depth(all: [Row], at: Int) -> Bool {
  0 <= at < all.size
    and all[at].depth
      == if at > 0 and is_in_a_speech(all[at - 1]) and rows.can_run_on(all[at].text) {
        all[at - 1].depth + 1
      } else {
        0
      }
}

pub spec fn is_in_a_speech(row: Row) -> Bool { row.line is not none or row.depth > 0 }

spec fn has_its_rows(row: Row, texts: [Text], at: Int) -> Bool {
  if row.line is none {
    row.below.size == 0
  } else {
    not rows.can_run_on(row.text) and speeches.are_running_on(row.below, texts, at + 1)
  }
}

// Says whether a speech begins in the row `first`, and no row up to `at` ends it.
pub spec fn reaches(all: [Row], first: Int, at: Int) -> Bool {
  0 <= first <= at < all.size
    and all[first].line is not none
    and every between in first + 1..at + 1 { rows.can_run_on(all[between].text) }
}

pub fn read_rows(edit cast: Cast, texts: [Text]) -> List<Row> {
  claim result.map(row => row.text) == texts and are_joined(result) and cast.extends(old cast)
  claim every row in result { is_read(row, cast) }

  var found = List<Row>()
  for at, text in texts {
    invariant found.size == at and cast.extends(old cast)
    invariant every row in found { is_read(row, cast) }
    invariant every done in 0..at { found[done].text == texts[done] }
    invariant every done in 0..at { has_its_depth(found, done) }
    invariant every done in 0..at { has_its_rows(found[done], texts, done) }

    if found.last() is some(above) and above.is_spoken() and rows.can_run_on(text) {
      found.push(Row { text, depth: above.depth + 1 })
    } else {
      found.push(read_row(edit cast, text, texts[at + 1..]))
    }
  }

  prove found.map(row => row.text) == texts
  found
}

spec fn is_read(row: Row, cast: Cast) -> Bool {
  has_its_line(row, cast)
    and approvals.is_read_from(row.approval?.value, row.text)
    and not row.is_learned
}

fn read_row(edit cast: Cast, text: Str, after: [Text]) -> Row {
  claim result.text == text and is_read(result, cast) and cast.extends(old cast)
  claim result.depth == 0 and has_its_rows(result, after, -1)

  :speech(first_row) = rows.meaning(text)
    else return Row { text, approval: approvals.in_row(text).map(found => Frozen.of(found)) }

  below = speeches.running_on(after)
  line = Line {
    speaker: cast.add(first_row.name),
    said: speeches.join(text, first_row, below).said,
  }

  pose = first_row.poses_as.map(name => Frozen.of(Pose { name, wording: line.wording() }))
  Row { text, line, below, pose }
}
