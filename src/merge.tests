import ./samples { rows_of }
import ./writers { Fate, merged, unflagged, with_fates }

fn repeated_rows(texts: [Text]) -> List<Text> { texts.filter(text => text.starts_with("same")) }

// Makes a run of rows in which some are stock rows, which any other run may have too.
fn scene(name: Str, picks: [u8]) -> List<Text> {
  List.filled_by(picks.size, at => match picks[at] % 3 {
    0 => ""
    1 => "Gull: Squawk!"
    else => "{name} {at}"
  })
}

fn has_run(texts: [Text], run: [Text]) -> Bool {
  any at in 0..=texts.size { texts[at..].first_items(run.size) == run }
}

const stock_lines = [
  "Pip: Is the boat supposed to leak",
  "Brine: Hard to port ye dogs",
  "Ansel: May you all sleep in peace",
  "Vesper: The damage is ninety crowns",
]

// Each writer's changes are kept

test "changes to different rows are all kept, even next to each other" {
  expect merged("a|b|c", "A|b|c", "a|B|c") == "A|B|c"
  expect merged("a|b|c", "a|c", "a|b|C") == "a|C"
  expect merged("a|b", "a|B", "a|x|b") == "a|x|B" and merged("a|b", "a|x|b", "a|B") == "a|x|B"
  expect merged("a", "a|x|y", "a|z") == "a|x|y|z"
  expect merged("", "x", "y") == "x|y"
}

test "it has each row that was written or that both kept, once and in order" (
  fates: List<(Fate, Fate)>,
) {
  base = List.filled_by(fates.size, at => "row {at}")
  ours = with_fates(base, fates.map(pair => pair.0), "ours")
  theirs = with_fates(base, fates.map(pair => pair.1), "theirs")
  result = merge(base, ours, theirs).texts
  plain = unflagged(result)

  expect plain.all(text => ours.has(text) or theirs.has(text))
  for (side, other) in [(ours, theirs), (theirs, ours)] {
    expect plain.filter(text => side.has(text))
      == side.filter(text => other.has(text) or not base.has(text))
  }

  expect result.all(text => not rows.has_tag(text) or not text.starts_with("row"))
  if not fates.any(pair => pair is (:rewrite | :delete, :rewrite | :delete)) {
    expect result == plain
  }
}

// Rows that repeat

test "among repeated rows, nothing new is lost" (base: List<Fate>, ours: List<Fate>, at: u8) {
  texts = base.map(fate => Text(fate.name))
  place = Int(at) % (texts.size + 1)
  theirs = texts[..place] + [Text("theirs")] + texts[place..]
  result = merge(texts, ours.map(fate => Text(fate.name)) + [Text("ours")], theirs).texts
  expect result.any(text => text.starts_with("ours"))
  expect result.any(text => text.starts_with("theirs"))
}

test "repeated rows stay as they were, and a copy that we add is kept" (
  plan: List<(u8, Fate, Fate)>,
  place: u8,
) {
  is_repeated = plan.map(row => row.0 % 3 < 2)
  base = List.filled_by(plan.size, at => if is_repeated[at] {
    "same {plan[at].0 % 3}"
  } else {
    "row {at}"
  })

  ours = with_fates(
    base,
    List.filled_by(plan.size, at => if is_repeated[at] { :keep } else { plan[at].1 }),
    "ours",
  )
  theirs = with_fates(
    base,
    List.filled_by(plan.size, at => if is_repeated[at] { :keep } else { plan[at].2 }),
    "theirs",
  )
  expect repeated_rows(merge(base, ours, theirs).texts) == repeated_rows(base)

  var with_copy = copy base
  with_copy.insert(Int(place) % (base.size + 1), "same 0")
  expect repeated_rows(merge(base, with_copy, theirs).texts) == repeated_rows(with_copy)
  expect repeated_rows(merge(base, theirs, with_copy).texts) == repeated_rows(with_copy)
}

// With over 500 changes, the diff is no longer the shortest.
test "blank rows aren't flagged or lost when the other writer has rewritten a whole script" {
  base = List.filled_by(3000, at => if at % 3 == 0 { "" } else { "row {at}" })
  theirs =
    base.map(text => text.replace("row", "their row")).filter(text => not text.ends_with("7"))
  var ours = copy base
  ours[1000] = "ours"
  result = merge(base, ours, theirs).texts
  expect result.has("ours #revisit") and result.has("their row 1000 #revisit")
  expect result.count(text => text.is_empty()) == 1000 and result.size == theirs.size + 1
}

// A new scene stays in one piece

test "two scenes that are added at the end stay whole, though they have rows in common" {
  base: List<Text> = ["A: a"]
  cave: List<Text> = ["", "# Cave", "B: b1", "Gull: Squawk!", "", "B: b2"]
  inn: List<Text> = ["", "# Inn", "C: c1", "Gull: Squawk!", "", "C: c2"]
  expect merge(base, base + cave, base + inn).texts == base + cave + inn
}

test "each writer's new scene is saved in one piece, wherever the other adds theirs" (
  base_picks: List<u8>,
  our_picks: List<u8>,
  their_picks: List<u8>,
  places: (u8, u8),
) {
  base = scene("row", base_picks)
  ours = [Text("# Ours")] + scene("ours", our_picks) + [Text("our end")]
  theirs = [Text("# Theirs")] + scene("theirs", their_picks) + [Text("their end")]
  our_place = Int(places.0) % (base.size + 1)
  their_place = each(our_place, Int(places.1) % (base.size + 1))

  // With changes far from the scenes, the diff can't just skip what the two ends have in common.
  (top, bottom) = (rows_of("top|first"), rows_of("last|bottom"))
  (our_top, our_bottom) = each((top, bottom), (rows_of("TOP|first"), rows_of("last|BOTTOM")))
  result = merge(
    top + base + bottom,
    our_top + base[..our_place] + ours + base[our_place..] + our_bottom,
    top + base[..their_place] + theirs + base[their_place..] + bottom,
  ).texts

  expect has_run(result, ours) and has_run(result, theirs)
  expect result.size == base.size + ours.size + theirs.size + 4
}

test "a scene isn't cut at a blank row of its own that looks like the one below it" {
  expect merged("a|-|b", "a|-|x|b", "a|s|-|t|-|b") == "a|s|-|t|-|x|b"
}

test "a scene stays whole though it has more rows than a diff is exact for" {
  long = "s|{"g|".repeat(501)}t"
  expect merged("a|-|g|-|-|g|b", "a|-|g|-|{long}|-|g|b", "a|-|g|-|x|-|g|b")
    == "a|-|g|-|{long}|x|-|g|b"
}

// What both writers did is done once

test "the same change by both is made once" {
  expect merged("a|b|c", "A|b", "A|b|c|d") == "A|b|d"
  expect merged("a|b", "A|b|x", "A|y|b|x|z") == "A|y|b|x|z"
}

test "a fix that both writers make appears once, though one also deleted the row above" {
  base: List<Text> = ["Pip: Hello?", "Brine: Weigh ancor!", "Gull: Squawk!"]
  mine: List<Text> = ["Pip: Hello?", "Brine: Weigh anchor!", "Gull: Squawk!"]
  other: List<Text> = ["Brine: Weigh anchor!", "Gull: Squawk!"]
  (ours, theirs) = each((mine, other), (other, mine))
  expect merge(base, ours, theirs) == Merged { texts: other, flagged_count: 0 }
}

test "a fix that both writers make appears once, whatever else either does nearby" {
  base = stock_lines.map(speech => Text(speech))
  fixed_at = each(0..base.size)
  var fixed = copy base
  fixed[fixed_at].add("!")

  // One writer makes a second change, of any kind and anywhere.
  var busier = copy fixed
  at = each(0..=base.size)
  match each(Fate.delete, Fate.rewrite, Fate.add_before) {
    :add_before => busier.insert(at, "Gull: Squawk")
    _ if at == fixed_at or at == base.size => return
    :delete => _ = busier.remove(at)
    else => busier[at].add("?")
  }

  // The other may also add a row just below the fix.
  added = each(List<Text>(), [Text("Cook: Supper")])
  other = fixed[..=fixed_at] + added + fixed[fixed_at + 1..]
  (ours, theirs) = each((busier, other), (other, busier))
  result = merge(base, ours, theirs).texts
  expect result.count(text => text.starts_with(fixed[fixed_at])) == 1
  expect result.has(fixed[fixed_at]) and result.size == busier.size + added.size
}

test "a row that both writers add is only made one if it has the same speaker" {
  expect merged("B: a", "B: a| Aye.", "B: a|P: b| Aye.") == "B: a| Aye.|P: b| Aye."
  expect merged("B: a", "B: a|P:| b", "B: a|P:| b| c") == "B: a|P:| b| c"
}
