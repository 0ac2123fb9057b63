// The flag on a row that a save or b leaves with the wrong speaker.
import ./merge { merge }
import ./samples { rows_of }
import ./writers { Edit, Shape, merged }

test "whatever the writers do, a row that isn't flagged has a speaker that one of them gave it" (
  shapes: List<Shape>,
  our_edits: List<Edit>,
  their_edits: List<Edit>,
) {
  base = writers.script_of(shapes.first_items(5))
  ours = writers.with_edits(base, our_edits, "ours")
  theirs = writers.with_edits(base, their_edits, "theirs")
  result = merge(base, ours, theirs)
  as_written = writers.who_says(ours) + writers.who_says(theirs)
  for said in writers.who_says(result.texts) { expect rows.has_tag(said.0) or as_written.has(said) }

  expect result.flagged_count == result.texts.count(text => rows.has_tag(text))
}

test "a new row is flagged if the other writer changed who says its speech, but not how" {
  (ours, theirs) = each(("B:| a| b", "P:| a"), ("P:| a", "B:| a| b"))
  expect merged("B:| a", ours, theirs) == "P:| a| b*"
  expect merged("B:| a", "B:| a| b", "b (softly):| a") == "b (softly):| a| b"
}

test "a row that neither touched is flagged just if it's left with a speaker that neither gave it" {
  base = "P: a|B: b|B: c| d"
  expect merged(base, "P: a|B: c| d", "P: a|B: b| d") == "P: a| d*"
  expect merged(base, "P: a| d", "P: A|B: b|B: c| d") == "P: A| d"
}

test "rows that were put in the wrong place are found to have the wrong speaker, whoever wrote them" {
  misplaced = [("P: a", false), (" c", true), ("B: b", true), (" theirs", false), (" d", false)]
  checked = in_recovery(
    misplaced.map(((text, is_taken_out)) => Entry { text, is_taken_out }),
    mine: rows_of("P: a|B: b| c| d"),
  )
  expect checked.map(entry => entry.restored())
    == rows_of("P: a| c #revisit|B: b| theirs #revisit| d")
}
