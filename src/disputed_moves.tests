// What a merge flags when a writer moved a row.
import ./merge { Merged, merge }
import ./rows
import ./samples { rows_of }
import ./writers { Fate, merged, with_fates, with_move }

test "a row that one writer moved and the other rewrote or deleted is flagged" {
  (moved, rewritten) = ("b|c|d|a", "A|b|c|d")
  (ours, theirs) = each((moved, rewritten), (rewritten, moved))
  expect merged("a|b|c|d", ours, theirs) == "A*|b|c|d|a*"
  expect merged("a|b|c|d", moved, "b|c|d") == "b|c|d|a*"
}

test "a row that the two writers moved to different places has our copy flagged" {
  expect merged("a|b|c|d", "b|c|a|d", "b|c|d|a") == "b|c|a*|d|a"
}

test "whatever is moved, no row is doubled or brought back without a flag" (
  fates: List<(Fate, Fate)>,
  our_move: (u8, u8, u8),
  their_move: (u8, u8, u8),
) {
  base = List.filled_by(fates.size, at => "row {at}")
  ours = with_move(with_fates(base, fates.map(pair => pair.0), "ours"), our_move)
  theirs = with_move(with_fates(base, fates.map(pair => pair.1), "theirs"), their_move)
  result = merge(base, ours, theirs)
  expect result.flagged_count == result.texts.count(text => rows.has_tag(text))
  for text in base {
    expected = if ours.has(text) and theirs.has(text) { 1 } else { 0 }
    expect result.texts.count(saved => saved == text) == expected
  }
}

test "a move flags nothing if the other writer only changed rows that it doesn't pass" (
  picks: (u8, u8, u8),
  fates: [Fate; 3],
) {
  (top, bottom) = (rows_of("a|b|c|d|e|f"), rows_of("x|y|z"))
  (moved, changed) = (with_move(top, picks), with_fates(bottom, fates, "new"))
  expect merge(top + ["-"] + bottom, moved + ["-"] + bottom, top + ["-"] + changed)
    == Merged { texts: moved + ["-"] + changed, flagged_count: 0 }
}
