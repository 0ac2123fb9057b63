// What a merge flags when both writers changed the same row.
import ./merge { Merged, merge }
import ./rows
import ./samples { rows_of }
import ./writers { Fate, merged, with_fates }

// Two rewrites of a row

fn expect_rewrites_flagged(base: [Text], fates: [(Fate, Fate)]) {
  ours = with_fates(base, fates.map(pair => pair.0), "ours")
  theirs = with_fates(base, fates.map(pair => pair.1), "theirs")
  result = merge(base, ours, theirs)
  expect result.flagged_count == result.texts.count(text => text.ends_with(" #revisit"))
  for at, pair in fates {
    if pair is (:rewrite, :rewrite) {
      expect result.texts.has("ours {at} #revisit") and result.texts.has("theirs {at} #revisit")
    }
  }
}

test "two rewrites of one row are both kept, to be revisited" {
  expect merge(rows_of("a|b|c|d"), rows_of("A|b|x|d"), rows_of("a|b|y|d"))
    == Merged { texts: ["A", "b", "x #revisit", "y #revisit", "d"], flagged_count: 2 }
}

test "two rewrites are flagged though one writer deleted the row above" {
  base: List<Text> = ["A: a", "B: b", "C: c"]
  mine: List<Text> = ["A: a", "B: b1", "C: c"]
  other: List<Text> = ["B: b2", "C: c"]
  expect merge(base, mine, other)
    == Merged { texts: ["B: b1 #revisit", "B: b2 #revisit", "C: c"], flagged_count: 2 }
  expect merge(base, other, mine)
    == Merged { texts: ["B: b2 #revisit", "B: b1 #revisit", "C: c"], flagged_count: 2 }
}

test "two rewrites are flagged whatever happens beside them, even among repeated rows" {
  base = rows_of(each("a|b|c|d", "-|b|-|d", "a|-|c|-", "-|-|-|-"))
  pairs = Fate.all.flat_map(ours => Fate.all.map(theirs => (ours, theirs)))
  for first in pairs {
    for second in pairs {
      for third in pairs {
        expect_rewrites_flagged(base, [first, (:rewrite, :rewrite), second, third])
        expect_rewrites_flagged(base, [first, second, (:rewrite, :rewrite), third])
      }
    }
  }
}

test "two rewrites are flagged in any script with blank rows" (plan: List<(Bool, (Fate, Fate))>) {
  base = List.filled_by(plan.size, at => if plan[at].0 { "" } else { "row {at}" })
  expect_rewrites_flagged(base, plan.map(row => row.1))
}

// A rewrite of a row that the other writer took out

test "a rewrite outlasts a deletion, and is flagged" {
  expect merged("a|b", "a", "a|B") == "a|B*" and merged("a|b", "a|B", "a") == "a|B*"
}

test "a rewrite is flagged wherever the other writer put theirs, in any script with blank rows" (
  plan: List<(Bool, Fate)>,
  picks: (u8, u8),
) {
  texts = List.filled_by(plan.size, at => if plan[at].0 { "" } else { "row {at}" })
  at = Int(picks.0) % (texts.size + 1)
  (above, below) = (texts[..at], texts[at..])
  rest = with_fates(texts, plan.map(row => row.1), "other")
  place = Int(picks.1) % (rest.size + 1)
  rewritten = above + [Text("rewritten")] + below
  moved = rest[..place] + [Text("moved")] + rest[place..]
  (ours, theirs) = each((rewritten, moved), (moved, rewritten))
  result = merge(above + [Text("line")] + below, ours, theirs)
  expect result.texts.has("rewritten #revisit") and result.flagged_count > 0
}

test "a row that both writers moved into a passage doesn't hide a rewrite there" {
  expect merged("a|b|c|d|m", "m|A|b|c|d", "m|b|c|d") == "m|A*|b|c|d"
}

// The rest of the passage

test "each new row beside a clash is flagged, since it may be the rewrite" {
  // We may have deleted a, rewritten b as A, and added x.
  expect merge(rows_of("a|b|c"), rows_of("A|x|c"), rows_of("a|y|c"))
    == Merged { texts: ["A #revisit", "x #revisit", "y #revisit", "c"], flagged_count: 3 }
  expect merged("a|b|c", "A|x|c", "A|y|c") == "A|x*|y*|c"
}

test "the new rows of a passage are flagged just if both writers took out one of its rows" (
  fates: List<(Fate, Fate)>,
) {
  base = List.filled_by(fates.size, at => "row {at}")
  ours = with_fates(base, fates.map(pair => pair.0), "ours")
  theirs = with_fates(base, fates.map(pair => pair.1), "theirs")
  var expected = List<Text>(), written = List<Text>(), is_disputed = false
  for at, (our, their) in fates {
    if our is :rewrite | :add_before { written.push("ours {at}") }
    if their is :rewrite | :add_before { written.push("theirs {at}") }
    if (our, their) is (:rewrite | :delete, :rewrite | :delete) { is_disputed = true }
    if (our, their) is (:keep | :add_before, :keep | :add_before) or at == fates.size - 1 {
      if is_disputed { expected.extend(written) }
      (written, is_disputed) = ([], false)
    }
  }

  result = merge(base, ours, theirs)
  flagged = result.texts.filter(text => rows.has_tag(text))
  expect flagged.sorted() == expected.map(text => "{text} #revisit").sorted()
  expect result.flagged_count == expected.size
}

test "a row that was only moved isn't flagged, even beside a clash" {
  expect merged("m|a|b|c|d", "a|b|c|m|x", "m|a|b|c|y") == "a|b|c|m|x*|y*"
  expect merged("m|a|b|c|d", "a|b|c|x|m", "m|a|b|c|y") == "a|b|c|x*|m|y*"
}

// What isn't a clash

test "a new row isn't flagged where both writers made the same rewrite or the same move" {
  expect merged("a|b|c", "A|x|b|c", "A|b|c") == "A|x|b|c"
  expect merged("a|b|c|d", "x|b|c|d|a", "b|c|d|a") == "x|b|c|d|a"
}

test "deleting different speeches of one character isn't a clash" {
  expect merged("B:| a|B:| b", "B:| b", "B:| a|P: c") == "P: c"
}
