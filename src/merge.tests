import ./samples { rows_of, shorthand_for }
import ./writers { Edit, Fate, Shape, unflagged, with_fates, with_move }

fn merged(base: Str, ours: Str, theirs: Str) -> Text {
  shorthand_for(merge(rows_of(base), rows_of(ours), rows_of(theirs)).texts)
}

test "changes to different rows are all kept, even next to each other" {
  expect merged("a|b|c", "A|b|c", "a|B|c") == "A|B|c"
  expect merged("a|b|c", "a|c", "a|b|C") == "a|C"
  expect merged("a|b", "a|B", "a|x|b") == "a|x|B" and merged("a|b", "a|x|b", "a|B") == "a|x|B"
  expect merged("a", "a|x|y", "a|z") == "a|x|y|z"
  expect merged("", "x", "y") == "x|y"
}

test "the same change by both is made once" {
  expect merged("a|b|c", "A|b", "A|b|c|d") == "A|b|d"
  expect merged("a|b", "A|b|x", "A|y|b|x|z") == "A|y|b|x|z"
}

test "a rewrite outlasts a deletion, and is flagged" {
  expect merged("a|b", "a", "a|B") == "a|B*" and merged("a|b", "a|B", "a") == "a|B*"
}

test "two rewrites of one row are both kept, to be revisited" {
  expect merge(rows_of("a|b|c|d"), rows_of("A|b|x|d"), rows_of("a|b|y|d"))
    == Merged { texts: ["A", "b", "x #revisit", "y #revisit", "d"], clash_count: 2 }
}

test "each new row beside a clash is flagged, since it may be the rewrite" {
  // We may have deleted a, rewritten b as A, and added x.
  expect merge(rows_of("a|b|c"), rows_of("A|x|c"), rows_of("a|y|c"))
    == Merged { texts: ["A #revisit", "x #revisit", "y #revisit", "c"], clash_count: 3 }
  expect merged("a|b|c", "A|x|c", "A|y|c") == "A|x*|y*|c"
}

test "a row that was only moved isn't flagged, even beside a clash" {
  expect merged("m|a|b|c|d", "a|b|c|m|x", "m|a|b|c|y") == "a|b|c|m|x*|y*"
  expect merged("m|a|b|c|d", "a|b|c|x|m", "m|a|b|c|y") == "a|b|c|x*|m|y*"
}

test "it has each row that was written or that both kept, once and in order" (
  fates: List<(Fate, Fate)>,
) {
  base = List.filled_by(fates.size, at => "row {at}")
  ours = with_fates(base, fates.map(pair => pair.0), "ours")
  theirs = with_fates(base, fates.map(pair => pair.1), "theirs")
  result = merge(base, ours, theirs).texts
  plain = unflagged(result)

  expect plain.all(text => ours.has(text) or theirs.has(text))
  for (side, other) in [(ours, theirs), (theirs, ours)] {
    expect plain.filter(text => side.has(text))
      == side.filter(text => other.has(text) or not base.has(text))
  }

  expect result.all(text => not rows.has_tag(text) or not text.starts_with("row"))
  if not fates.any(pair => pair is (:rewrite | :delete, :rewrite | :delete)) {
    expect result == plain
  }
}

test "among repeated rows, nothing new is lost" (base: List<Fate>, ours: List<Fate>, at: u8) {
  texts = base.map(fate => Text(fate.name))
  place = Int(at) % (texts.size + 1)
  theirs = texts[..place] + [Text("theirs")] + texts[place..]
  result = merge(texts, ours.map(fate => Text(fate.name)) + [Text("ours")], theirs).texts
  expect result.any(text => text.starts_with("ours"))
  expect result.any(text => text.starts_with("theirs"))
}

test "two rewrites are flagged though one writer deleted the row above" {
  base: List<Text> = ["A: a", "B: b", "C: c"]
  mine: List<Text> = ["A: a", "B: b1", "C: c"]
  other: List<Text> = ["B: b2", "C: c"]
  expect merge(base, mine, other)
    == Merged { texts: ["B: b1 #revisit", "B: b2 #revisit", "C: c"], clash_count: 2 }
  expect merge(base, other, mine)
    == Merged { texts: ["B: b2 #revisit", "B: b1 #revisit", "C: c"], clash_count: 2 }
}

fn expect_rewrites_flagged(base: [Text], fates: [(Fate, Fate)]) {
  ours = with_fates(base, fates.map(pair => pair.0), "ours")
  theirs = with_fates(base, fates.map(pair => pair.1), "theirs")
  result = merge(base, ours, theirs)
  expect result.clash_count == result.texts.count(text => text.ends_with(" #revisit"))
  for at, pair in fates {
    if pair is (:rewrite, :rewrite) {
      expect result.texts.has("ours {at} #revisit") and result.texts.has("theirs {at} #revisit")
    }
  }
}

test "two rewrites are flagged whatever happens beside them, even among repeated rows" {
  base = rows_of(each("a|b|c|d", "-|b|-|d", "a|-|c|-", "-|-|-|-"))
  pairs = Fate.all.flat_map(ours => Fate.all.map(theirs => (ours, theirs)))
  for first in pairs {
    for second in pairs {
      for third in pairs {
        expect_rewrites_flagged(base, [first, (:rewrite, :rewrite), second, third])
        expect_rewrites_flagged(base, [first, second, (:rewrite, :rewrite), third])
      }
    }
  }
}

test "two rewrites are flagged in any script with blank rows" (plan: List<(Bool, (Fate, Fate))>) {
  base = List.filled_by(plan.size, at => if plan[at].0 { "" } else { "row {at}" })
  expect_rewrites_flagged(base, plan.map(row => row.1))
}

test "repeated rows stay as they were, and a copy that we add is kept" (
  plan: List<(u8, Fate, Fate)>,
  place: u8,
) {
  is_repeated = plan.map(row => row.0 % 3 < 2)
  base = List.filled_by(plan.size, at => if is_repeated[at] {
    "same {plan[at].0 % 3}"
  } else {
    "row {at}"
  })

  ours = with_fates(
    base,
    List.filled_by(plan.size, at => if is_repeated[at] { :keep } else { plan[at].1 }),
    "ours",
  )
  theirs = with_fates(
    base,
    List.filled_by(plan.size, at => if is_repeated[at] { :keep } else { plan[at].2 }),
    "theirs",
  )
  expect repeated_rows(merge(base, ours, theirs).texts) == repeated_rows(base)

  var with_copy = copy base
  with_copy.insert(Int(place) % (base.size + 1), "same 0")
  expect repeated_rows(merge(base, with_copy, theirs).texts) == repeated_rows(with_copy)
  expect repeated_rows(merge(base, theirs, with_copy).texts) == repeated_rows(with_copy)
}

fn repeated_rows(texts: [Text]) -> List<Text> { texts.filter(text => text.starts_with("same")) }

// With over 500 changes, the diff is no longer the shortest.
test "blank rows aren't flagged or lost when the other writer has rewritten a whole script" {
  base = List.filled_by(3000, at => if at % 3 == 0 { "" } else { "row {at}" })
  theirs =
    base.map(text => text.replace("row", "their row")).filter(text => not text.ends_with("7"))
  var ours = copy base
  ours[1000] = "ours"
  result = merge(base, ours, theirs).texts
  expect result.has("ours #revisit") and result.has("their row 1000 #revisit")
  expect result.count(text => text.is_empty()) == 1000 and result.size == theirs.size + 1
}

test "two scenes that are added at the end stay whole, though they have rows in common" {
  base: List<Text> = ["A: a"]
  cave: List<Text> = ["", "# Cave", "B: b1", "Gull: Squawk!", "", "B: b2"]
  inn: List<Text> = ["", "# Inn", "C: c1", "Gull: Squawk!", "", "C: c2"]
  expect merge(base, base + cave, base + inn).texts == base + cave + inn
}

// Makes a run of rows in which some are stock rows, which any other run may have too.
fn scene(name: Str, picks: [u8]) -> List<Text> {
  List.filled_by(picks.size, at => match picks[at] % 3 {
    0 => ""
    1 => "Gull: Squawk!"
    else => "{name} {at}"
  })
}

fn has_run(texts: [Text], run: [Text]) -> Bool {
  any at in 0..=texts.size { texts[at..].first_items(run.size) == run }
}

test "each writer's new scene is saved in one piece, wherever the other adds theirs" (
  base_picks: List<u8>,
  our_picks: List<u8>,
  their_picks: List<u8>,
  places: (u8, u8),
) {
  base = scene("row", base_picks)
  ours = [Text("# Ours")] + scene("ours", our_picks) + [Text("our end")]
  theirs = [Text("# Theirs")] + scene("theirs", their_picks) + [Text("their end")]
  our_place = Int(places.0) % (base.size + 1)
  their_place = each(our_place, Int(places.1) % (base.size + 1))

  // With changes far from the scenes, the diff can't just skip what the two ends have in common.
  (top, bottom) = (rows_of("top|first"), rows_of("last|bottom"))
  (our_top, our_bottom) = each((top, bottom), (rows_of("TOP|first"), rows_of("last|BOTTOM")))
  result = merge(
    top + base + bottom,
    our_top + base[..our_place] + ours + base[our_place..] + our_bottom,
    top + base[..their_place] + theirs + base[their_place..] + bottom,
  ).texts

  expect has_run(result, ours) and has_run(result, theirs)
  expect result.size == base.size + ours.size + theirs.size + 4
}

test "a scene isn't cut at a blank row of its own that looks like the one below it" {
  expect merged("a|-|b", "a|-|x|b", "a|s|-|t|-|b") == "a|s|-|t|-|x|b"
}

test "a scene stays whole though it has more rows than a diff is exact for" {
  long = "s|{"g|".repeat(501)}t"
  expect merged("a|-|g|-|-|g|b", "a|-|g|-|{long}|-|g|b", "a|-|g|-|x|-|g|b")
    == "a|-|g|-|{long}|x|-|g|b"
}

test "a fix that both writers make appears once, though one also deleted the row above" {
  base: List<Text> = ["Pip: Hello?", "Brine: Weigh ancor!", "Gull: Squawk!"]
  mine: List<Text> = ["Pip: Hello?", "Brine: Weigh anchor!", "Gull: Squawk!"]
  other: List<Text> = ["Brine: Weigh anchor!", "Gull: Squawk!"]
  (ours, theirs) = each((mine, other), (other, mine))
  expect merge(base, ours, theirs) == Merged { texts: other, clash_count: 0 }
}

const stock_lines = [
  "Pip: Is the boat supposed to leak",
  "Brine: Hard to port ye dogs",
  "Ansel: May you all sleep in peace",
  "Vesper: The damage is ninety crowns",
]

test "a fix that both writers make appears once, whatever else either does nearby" {
  base = stock_lines.map(speech => Text(speech))
  fixed_at = each(0..base.size)
  var fixed = copy base
  fixed[fixed_at].add("!")

  // One writer makes a second change, of any kind and anywhere.
  var busier = copy fixed
  at = each(0..=base.size)
  match each(Fate.delete, Fate.rewrite, Fate.add_before) {
    :add_before => busier.insert(at, "Gull: Squawk")
    _ if at == fixed_at or at == base.size => return
    :delete => _ = busier.remove(at)
    else => busier[at].add("?")
  }

  // The other may also add a row just below the fix.
  added = each(List<Text>(), [Text("Cook: Supper")])
  other = fixed[..=fixed_at] + added + fixed[fixed_at + 1..]
  (ours, theirs) = each((busier, other), (other, busier))
  result = merge(base, ours, theirs).texts
  expect result.count(text => text.starts_with(fixed[fixed_at])) == 1
  expect result.has(fixed[fixed_at]) and result.size == busier.size + added.size
}

test "a row that one writer moved and the other rewrote or deleted is flagged" {
  (moved, rewritten) = ("b|c|d|a", "A|b|c|d")
  (ours, theirs) = each((moved, rewritten), (rewritten, moved))
  expect merged("a|b|c|d", ours, theirs) == "A*|b|c|d|a*"
  expect merged("a|b|c|d", moved, "b|c|d") == "b|c|d|a*"
}

test "a row that the two writers moved to different places has our copy flagged" {
  expect merged("a|b|c|d", "b|c|a|d", "b|c|d|a") == "b|c|a*|d|a"
}

test "whatever is moved, no row is doubled or brought back without a flag" (
  fates: List<(Fate, Fate)>,
  our_move: (u8, u8, u8),
  their_move: (u8, u8, u8),
) {
  base = List.filled_by(fates.size, at => "row {at}")
  ours = with_move(with_fates(base, fates.map(pair => pair.0), "ours"), our_move)
  theirs = with_move(with_fates(base, fates.map(pair => pair.1), "theirs"), their_move)
  result = merge(base, ours, theirs)
  expect result.clash_count == result.texts.count(text => rows.has_tag(text))
  for text in base {
    expected = if ours.has(text) and theirs.has(text) { 1 } else { 0 }
    expect result.texts.count(saved => saved == text) == expected
  }
}

test "a move flags nothing if the other writer only changed rows that it doesn't pass" (
  picks: (u8, u8, u8),
  fates: [Fate; 3],
) {
  (top, bottom) = (rows_of("a|b|c|d|e|f"), rows_of("x|y|z"))
  (moved, changed) = (with_move(top, picks), with_fates(bottom, fates, "new"))
  expect merge(top + ["-"] + bottom, moved + ["-"] + bottom, top + ["-"] + changed)
    == Merged { texts: moved + ["-"] + changed, clash_count: 0 }
}

test "the new rows of a passage are flagged just if both writers took out one of its rows" (
  fates: List<(Fate, Fate)>,
) {
  base = List.filled_by(fates.size, at => "row {at}")
  ours = with_fates(base, fates.map(pair => pair.0), "ours")
  theirs = with_fates(base, fates.map(pair => pair.1), "theirs")
  var expected = List<Text>(), written = List<Text>(), is_disputed = false
  for at, (our, their) in fates {
    if our is :rewrite | :add_before { written.push("ours {at}") }
    if their is :rewrite | :add_before { written.push("theirs {at}") }
    if (our, their) is (:rewrite | :delete, :rewrite | :delete) { is_disputed = true }
    if (our, their) is (:keep | :add_before, :keep | :add_before) or at == fates.size - 1 {
      if is_disputed { expected.extend(written) }
      (written, is_disputed) = ([], false)
    }
  }

  result = merge(base, ours, theirs)
  flagged = result.texts.filter(text => rows.has_tag(text))
  expect flagged.sorted() == expected.map(text => "{text} #revisit").sorted()
  expect result.clash_count == expected.size
}

test "a rewrite is flagged wherever the other writer put theirs, in any script with blank rows" (
  plan: List<(Bool, Fate)>,
  picks: (u8, u8),
) {
  texts = List.filled_by(plan.size, at => if plan[at].0 { "" } else { "row {at}" })
  at = Int(picks.0) % (texts.size + 1)
  (above, below) = (texts[..at], texts[at..])
  rest = with_fates(texts, plan.map(row => row.1), "other")
  place = Int(picks.1) % (rest.size + 1)
  rewritten = above + [Text("rewritten")] + below
  moved = rest[..place] + [Text("moved")] + rest[place..]
  (ours, theirs) = each((rewritten, moved), (moved, rewritten))
  result = merge(above + [Text("line")] + below, ours, theirs)
  expect result.texts.has("rewritten #revisit") and result.clash_count > 0
}

test "a new row isn't flagged where both writers made the same rewrite or the same move" {
  expect merged("a|b|c", "A|x|b|c", "A|b|c") == "A|x|b|c"
  expect merged("a|b|c|d", "x|b|c|d|a", "b|c|d|a") == "x|b|c|d|a"
}

test "a row that both writers moved into a passage doesn't hide a rewrite there" {
  expect merged("a|b|c|d|m", "m|A|b|c|d", "m|b|c|d") == "m|A*|b|c|d"
}

test "whatever the writers do, a row that isn't flagged has a speaker that one of them gave it" (
  shapes: List<Shape>,
  our_edits: List<Edit>,
  their_edits: List<Edit>,
) {
  base = writers.script_of(shapes.first_items(5))
  ours = writers.with_edits(base, our_edits, "ours")
  theirs = writers.with_edits(base, their_edits, "theirs")
  result = merge(base, ours, theirs)
  as_written = writers.who_says(ours) + writers.who_says(theirs)
  for said in writers.who_says(result.texts) { expect rows.has_tag(said.0) or as_written.has(said) }

  expect result.clash_count == result.texts.count(text => rows.has_tag(text))
}

// What a writer does to a speech, and what they add below it.
data Work { action: Action, added: Added }
type Action = keep | delete | run_on
type Added = nothing | speech(Shape) | blank | approval

fn Work.rows_run_on(self, mark: Str) -> List<Text> {
  if @action is :run_on { ["  {mark} runs on"] } else { [] }
}

fn Work.rows_added(self, mark: Str) -> List<Text> {
  match @added {
    :nothing => []
    :speech(shape) => shape.rows(mark)
    :blank => [""]
    :approval => ["@approve Pip: {mark}"]
  }
}

fn worked_on(old_speeches: [List<Text>], work: [Work], writer: Str) -> List<Text> {
  var texts = List<Text>()
  for at, speech in old_speeches {
    if work[at].action is not :delete { texts.extend(speech) }
    texts.append(work[at].rows_run_on("{writer} {at}") + work[at].rows_added("{writer} {at}"))
  }

  texts
}

test "speeches that are added, left alone or run on all stay whole, with their names" (
  all: List<(Shape, Work, Work)>,
) {
  // A writer who deletes a speech that the other changes has a clash, which is tested elsewhere.
  plan = all.first_items(8).filter(((_, our, their)) => {
    (our.action, their.action) is not ((:delete, :delete | :run_on) | (:run_on, :delete))
  })

  old_speeches = List.filled_by(plan.size, at => plan[at].0.rows("old {at}"))
  ours = worked_on(old_speeches, plan.map(step => step.1), "ours")
  theirs = worked_on(old_speeches, plan.map(step => step.2), "theirs")
  result = merge(old_speeches.flatten(), ours, theirs)
  saved = unflagged(result.texts)
  var expected = List<List<Text>>()
  for at, (_, our, their) in plan {
    (our_mark, their_mark) = ("ours {at}", "theirs {at}")
    if our.action is not :delete and their.action is not :delete {
      // If both ran on, either's row may come first.
      ran_on = our.rows_run_on(our_mark) + their.rows_run_on(their_mark)
      expected.push(old_speeches[at] + saved.filter(text => ran_on.has(text)))
      expect ran_on.all(text => saved.has(text))
    }

    expected.append(writers.speeches_in(our.rows_added(our_mark) + their.rows_added(their_mark)))
  }

  expect writers.speeches_in(result.texts).sorted() == expected.sorted()

  // Speeches that are added in place of others look like rewordings.
  if not plan.any(step => step.1.action is :delete or step.2.action is :delete) {
    expect result.clash_count == 0
  }
}

test "a new row is flagged if the other writer changed who says its speech, but not how" {
  (ours, theirs) = each(("B:| a| b", "P:| a"), ("P:| a", "B:| a| b"))
  expect merged("B:| a", ours, theirs) == "P:| a| b*"
  expect merged("B:| a", "B:| a| b", "b (softly):| a") == "b (softly):| a| b"
}

test "a row that neither touched is flagged just if it's left with a speaker that neither gave it" {
  base = "P: a|B: b|B: c| d"
  expect merged(base, "P: a|B: c| d", "P: a|B: b| d") == "P: a| d*"
  expect merged(base, "P: a| d", "P: A|B: b|B: c| d") == "P: A| d"
}

test "a row that runs on stays with a line that the other writer rewrote and added another below" {
  (ours, theirs) = each(("B: a| b", "B: A|P: c"), ("B: A|P: c", "B: a| b"))
  expect merged("B: a", ours, theirs) == "B: A| b|P: c"
}

test "two rewrites of a whole speech each stay in one piece" {
  expect merged("B: a| b", "B: c| d", "B: e| f") == "B: c*| d*|B: e*| f*"
}

test "a new speech keeps its name where both writers deleted that speaker's old one" {
  (ours, theirs) = each(("P: a|B:| new", "P: a"), ("P: a", "P: a|B:| new"))
  expect merged("P: a|B:| old", ours, theirs) == "P: a|B:*| new*"
}

test "deleting different speeches of one character isn't a clash" {
  expect merged("B:| a|B:| b", "B:| b", "B:| a|P: c") == "P: c"
}

test "a row that both writers add is only made one if it has the same speaker" {
  expect merged("B: a", "B: a| Aye.", "B: a|P: b| Aye.") == "B: a| Aye.|P: b| Aye."
  expect merged("B: a", "B: a|P:| b", "B: a|P:| b| c") == "B: a|P:| b| c"
}

test "two new speeches don't share a name row, though one of them took the place of a line" {
  expect merged("P: a", "B:| b|P: a", "B:| c") == "B:| b|B:| c"
}

test "a line doesn't look moved because a new speech above it ends as a deleted one below did" {
  (old_speech, new_speech) = each(("B: b| Aye.", "A: c| Aye."), ("B:| Aye.", "A:| Aye."))
  expect merged("P: a|{old_speech}", "{new_speech}|P: a", old_speech) == new_speech
}

test "changes to different rows of one speech are all kept" {
  expect merged("B:| a| b| c", "B (low):| a| b| C", "B:| A| c") == "B (low):| A| C"
  expect merged("B:| a", "B (low):| a", "B:| A") == "B (low):| A"
}

fn night_watch(count: Size) -> List<Text> {
  List.filled_by(count, at => "Brine: This is line {at + 1} of the long night watch.")
}

fn broken(texts: [Text]) -> List<Text> {
  texts.flat_map(text => rows_of(text.replace(" watch", "|  watch")))
}

fn with_row(texts: [Text], at: Size, text: Text) -> List<Text> {
  texts[..at] + [text] + texts[at..]
}

test "a new line keeps its place in a long passage that's broken into rows" {
  (count, above) = each((40, 30), (1000, 750))
  base = night_watch(count)
  deleted_count = each(0, count / 2)
  (added, changed) = (with_row(base, above, "Pip: Um, okay?"), broken(base[deleted_count..]))
  expected = with_row(changed, 2 * (above - deleted_count), "Pip: Um, okay?")
  (ours, theirs) = each((added, changed), (changed, added))
  expect merge(base, ours, theirs) == Merged { texts: expected, clash_count: 0 }
}

test "a new line alone is flagged if the other writer reworded the lines around it" {
  base = night_watch(40)
  added = with_row(base, 30, "Pip: Um, okay?")
  changed = base.map(text => text.replace("night", "day"))
  (ours, theirs) = each((added, changed), (changed, added))
  expect merge(base, ours, theirs)
    == Merged { texts: with_row(changed, 30, "Pip: Um, okay? #revisit"), clash_count: 1 }
}

// Makes a passage that's too long to be paired by likeness, in which some lines may be the same.
fn long_passage(shapes: [Shape], kinds: Size) -> List<List<Text>> {
  List.filled_by(if shapes.is_empty() { 0 } else { 45 }, at => {
    shapes[at % kinds % shapes.size].rows("old {at % kinds}")
  })
}

test "a new line or row keeps its place, however the other writer lays out the speeches" (
  plan: List<(Shape, writers.Layout)>,
  new_shape: Shape,
  place: u8,
) {
  kinds = each(45, 3)
  before = long_passage(plan.map(step => step.0), kinds)
  after = long_passage(plan.map(step => Shape { ..step.0, layout: step.1 }), kinds)
  at = Int(place) % (before.size + 1)
  line = each(new_shape.rows("new"), [Text("  runs on")])
  added = before[..at].flatten() + line + before[at..].flatten()

  // If they add lines too, the two passages aren't the same length.
  top = if at > 0 { each(List<Text>(), night_watch(45)) } else { [] }
  changed = top + after.flatten()
  expected = top + after[..at].flatten() + line + after[at..].flatten()
  (ours, theirs) = each((added, changed), (changed, added))
  expect merge(before.flatten(), ours, theirs) == Merged { texts: expected, clash_count: 0 }
}

test "a new line is flagged just if the lines on both sides were reworded, or else is in its place" (
  plan: List<(Shape, Bool)>,
  new_shape: Shape,
  place: u8,
) {
  before = long_passage(plan.map(step => step.0), kinds: 45)
  is_reworded = List.filled_by(before.size, at => plan[at % plan.size].1)
  after = List.filled_by(before.size, at => {
    if not is_reworded[at] { return copy before[at] }
    Shape { ..plan[at % plan.size].0, layout: plan[0].0.layout }.rows("other {at}")
  })

  gap = each(List<Text>(), [Text("")])
  (at, line) = (Int(place) % (before.size + 1), new_shape.rows("new"))
  added = spaced(before[..at], gap) + line + spaced(before[at..], gap)
  (ours, theirs) = each((added, spaced(after, gap)), (spaced(after, gap), added))
  result = merge(spaced(before, gap), ours, theirs)
  if 0 < at < before.size and is_reworded[at - 1] and is_reworded[at] {
    expect result.texts.filter(text => rows.has_tag(text)) == line.map(text => rows.with_tag(text))
    expect result.clash_count == line.size and writers.speeches_in(result.texts).has(line)
  } else {
    texts = spaced(after[..at], gap) + line + spaced(after[at..], gap)
    expect result == Merged { texts, clash_count: 0 }
  }
}

fn spaced(passage: [List<Text>], gap: [Text]) -> List<Text> {
  passage.flat_map(speech => speech + gap)
}

test "a new line's place isn't a guess beside a deletion, a heading, or a fix that both made" {
  expect merged("A: a|A: b|#", "A: a|P: new|A: b|#", "#") == "P: new|#"
  expect merged("A: a|A: b", "A: a|P: new|A: b", "A: a c") == "A: a c|P: new"
  expect merged("A: a|#|A: b", "A: a|#|P: new|A: b", "A: c|#|A: d") == "A: c|#|P: new|A: d"
  expect merged("A: a|A: b", "A: c|P: new|A: d", "A: c|A: d") == "A: c|P: new|A: d"
}

test "between rewordings, a new note is flagged, but not a blank row or one that runs on" {
  expect merged("A: a|A: b", "A: a| e||[f]|A: b", "A: c|A: d") == "A: c| e||[f]*|A: d"
}
