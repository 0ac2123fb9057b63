// A new line keeps its place in a merge, or else is flagged.
import ./merge { Merged, merge }
import ./rows
import ./samples { rows_of }
import ./writers { Shape, merged }

fn night_watch(count: Size) -> List<Text> {
  List.filled_by(count, at => "Brine: This is line {at + 1} of the long night watch.")
}

fn broken(texts: [Text]) -> List<Text> {
  texts.flat_map(text => rows_of(text.replace(" watch", "|  watch")))
}

fn with_row(texts: [Text], at: Size, text: Text) -> List<Text> {
  texts[..at] + [text] + texts[at..]
}

// Makes a passage that's too long to be paired by likeness, in which some lines may be the same.
fn long_passage(shapes: [Shape], kinds: Size) -> List<List<Text>> {
  List.filled_by(if shapes.is_empty() { 0 } else { 45 }, at => {
    shapes[at % kinds % shapes.size].rows("old {at % kinds}")
  })
}

fn spaced(passage: [List<Text>], gap: [Text]) -> List<Text> {
  passage.flat_map(speech => speech + gap)
}

// Among lines that were only laid out anew

test "a new line keeps its place in a long passage that's broken into rows" {
  (count, above) = each((40, 30), (1000, 750))
  base = night_watch(count)
  deleted_count = each(0, count / 2)
  (added, changed) = (with_row(base, above, "Pip: Um, okay?"), broken(base[deleted_count..]))
  expected = with_row(changed, 2 * (above - deleted_count), "Pip: Um, okay?")
  (ours, theirs) = each((added, changed), (changed, added))
  expect merge(base, ours, theirs) == Merged { texts: expected, flagged_count: 0 }
}

test "a new line or row keeps its place, however the other writer lays out the speeches" (
  plan: List<(Shape, writers.Layout)>,
  new_shape: Shape,
  place: u8,
) {
  kinds = each(45, 3)
  before = long_passage(plan.map(step => step.0), kinds)
  after = long_passage(plan.map(step => Shape { ..step.0, layout: step.1 }), kinds)
  at = Int(place) % (before.size + 1)
  line = each(new_shape.rows("new"), [Text("  runs on")])
  added = before[..at].flatten() + line + before[at..].flatten()

  // If they add lines too, the two passages aren't the same length.
  top = if at > 0 { each(List<Text>(), night_watch(45)) } else { [] }
  changed = top + after.flatten()
  expected = top + after[..at].flatten() + line + after[at..].flatten()
  (ours, theirs) = each((added, changed), (changed, added))
  expect merge(before.flatten(), ours, theirs) == Merged { texts: expected, flagged_count: 0 }
}

// Among lines that were reworded

test "a new line alone is flagged if the other writer reworded the lines around it" {
  base = night_watch(40)
  added = with_row(base, 30, "Pip: Um, okay?")
  changed = base.map(text => text.replace("night", "day"))
  (ours, theirs) = each((added, changed), (changed, added))
  expect merge(base, ours, theirs)
    == Merged { texts: with_row(changed, 30, "Pip: Um, okay? #revisit"), flagged_count: 1 }
}

test "a new line is flagged just if the lines on both sides were reworded, or else is in its place" (
  plan: List<(Shape, Bool)>,
  new_shape: Shape,
  place: u8,
) {
  before = long_passage(plan.map(step => step.0), kinds: 45)
  is_reworded = List.filled_by(before.size, at => plan[at % plan.size].1)
  after = List.filled_by(before.size, at => {
    if not is_reworded[at] { return copy before[at] }
    Shape { ..plan[at % plan.size].0, layout: plan[0].0.layout }.rows("other {at}")
  })

  gap = each(List<Text>(), [Text("")])
  (at, line) = (Int(place) % (before.size + 1), new_shape.rows("new"))
  added = spaced(before[..at], gap) + line + spaced(before[at..], gap)
  (ours, theirs) = each((added, spaced(after, gap)), (spaced(after, gap), added))
  result = merge(spaced(before, gap), ours, theirs)
  if 0 < at < before.size and is_reworded[at - 1] and is_reworded[at] {
    expect result.texts.filter(text => rows.has_tag(text)) == line.map(text => rows.with_tag(text))
    expect result.flagged_count == line.size and writers.speeches_in(result.texts).has(line)
  } else {
    texts = spaced(after[..at], gap) + line + spaced(after[at..], gap)
    expect result == Merged { texts, flagged_count: 0 }
  }
}

test "a new line's place isn't unsure beside a deletion, a heading, or a fix that both made" {
  expect merged("A: a|A: b|#", "A: a|P: new|A: b|#", "#") == "P: new|#"
  expect merged("A: a|A: b", "A: a|P: new|A: b", "A: a c") == "A: a c|P: new"
  expect merged("A: a|#|A: b", "A: a|#|P: new|A: b", "A: c|#|A: d") == "A: c|#|P: new|A: d"
  expect merged("A: a|A: b", "A: c|P: new|A: d", "A: c|A: d") == "A: c|P: new|A: d"
}

test "between rewordings, a new note is flagged, but not a blank row or one that runs on" {
  expect merged("A: a|A: b", "A: a| e||[f]|A: b", "A: c|A: d") == "A: c| e||[f]*|A: d"
}
