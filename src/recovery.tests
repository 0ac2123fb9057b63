import random
import ./samples { rows_of, shorthand_for }
import ./screens { Screen }
import ./writers { Edit, Fate, Shape, unflagged }

// Shows the rows that were taken out in brackets. All three scripts are in shorthand.
fn restored(mine: Str, saved: Str) -> Text {
  shown = find(rows_of(mine), rows_of(saved)).map(entry => {
    if entry.is_taken_out { "[{entry.text}]" } else { entry.text }
  })

  shorthand_for(shown)
}

// There are few of these, so that they repeat.
fn stock_rows(picks: [u8]) -> List<Text> {
  stock = ["", "A: a", "A: a #revisit", "B: b", "B: b #revisit", "C: c", "D: d", "E: e", "# F"]
  picks.first_items(30).map(pick => Text(stock[pick % stock.size]))
}

// Returns what's left of `texts` once each of `others` has canceled one copy.
fn minus(texts: [Text], others: [Text]) -> List<Text> {
  var left = copy texts
  for text in others {
    if left.find(text) is some(at) { _ = left.remove(at) }
  }

  left
}

fn has_in_order(texts: [Text], wanted: [Text]) -> Bool {
  var found = 0
  for text in texts {
    if wanted.get(found) == text { found += 1 }
  }

  found == wanted.size
}

fn said_unflagged(texts: [Text]) -> List<(Text, Text?)> { writers.who_says(unflagged(texts)) }

// Which rows a save took out

test "whatever a save takes out is counted, and b adds just that to what was saved" (
  base: List<u8>,
  ours: List<u8>,
  theirs: List<u8>,
) {
  var screen = Screen.of_rows(stock_rows(base))
  mine = stock_rows(each(base, ours))
  screen.app.document.change(0, screen.texts().size, mine)
  screen.save_over(stock_rows(theirs))
  saved = screen.texts()
  gone = minus(unflagged(mine), unflagged(saved))
  if gone.is_empty() {
    expect not screen.app.notice.contains("taken out")
    expect screen.press("b").text().contains("nothing to bring back") and screen.texts() == saved
    return
  }

  count = gone.size.with_noun("row was", "rows were")
  expect screen.app.notice.lines().any(line => line.starts_with("{count} taken out"))
  _ = screen.press("b")
  added = minus(screen.texts(), saved)
  expect has_in_order(screen.texts(), saved) and screen.app.document.saved.value == saved
  expect unflagged(added).sorted() == gone.sorted() and minus(added, mine).is_empty()
  _ = screen.press("u")
  expect screen.texts() == saved
}

test "of two rows that only differ by a flag, the one that was deleted comes back" {
  expect restored("x|x*", "x") == "x|[x*]" and restored("x|x*", "x*") == "[x]|x*"
  expect restored("x|x*|a|b|c", "a|b|c|x*") == "[x]|a|b|c|x*"
  expect restored("x|x*", "x*|x*") == "x*|x*"
}

test "a blank row that moved with its scene isn't mistaken for one in a deleted scene" {
  expect restored("s|-|t|a|b|c|d|u|-|v", "a|b|c|d|s|-|t") == "a|b|c|d|[u]|[-]|[v]|s|-|t"
  expect restored("u|-|v|a|b|c|d|s|-|t", "s|-|t|a|b|c|d") == "[u]|[-]|[v]|s|-|t|a|b|c|d"
}

test "a speech that was moved isn't taken out, even if it grew or took a deleted one's place" {
  expect restored("B:| a|1|2|3", "1|2|3|B:| a| b") == "1|2|3|B:| a| b"
  expect restored("B:| a|1|2|3|B:| b", "1|2|3|B:| a") == "1|2|3|[B:]|[ b]|B:| a"
}

test "a name stays in place, though the rows around it look like some that were moved" {
  expect restored("B:| m| z|B:| a| z|B: x|B:| c|1|2|3", "B:| a| z|B:| c|1|2|3|P:| z|B:| m| z")
    == "B:| a| z|[B: x]|B:| c|1|2|3|P:| z|B:| m| z"
}

// Where they go back

test "rows go back below the nearest row above them that stayed in place" {
  expect restored("a|b|c|d", "a|B|C|d") == "a|[b]|[c]|B|C|d"
  expect restored("a|b|x|c|d|e", "a|c|d|e|b") == "a|[x]|c|d|e|b"
  expect restored("a|-|b|-|c", "b*|-|c*") == "[a]|[-]|b*|-|c*"
}

test "whichever rows were deleted, b makes the script just what it was" (plan: List<(u8, Bool)>) {
  mine = stock_rows(plan.map(row => row.0))
  kept = List.filled_by(mine.size, at => at).filter(at => plan[at].1)
  var screen = Screen.of_rows(mine)
  screen.save_over(kept.map(at => mine[at]))
  _ = screen.press("b")
  expect screen.texts() == mine
}

test "b puts each row back as it was, in its place among those that were flagged or added" (
  plan: List<(Bool, Bool, Fate)>,
) {
  var mine = List<Text>(), theirs = List<Text>(), expected = List<Text>()
  for at, (is_flagged, is_toggled, fate) in plan {
    (plain, flagged) = ("A: mine {at}", "A: mine {at} #revisit")
    (text, toggled) = if is_flagged { (flagged, plain) } else { (plain, flagged) }
    is_kept = fate is :keep | :add_before
    mine.push(text)
    expected.push(if is_kept and is_toggled { toggled } else { text })
    if fate is :rewrite | :add_before { theirs.push("A: theirs {at}") }
    if is_kept { theirs.push(expected[at]) }
  }

  var screen = Screen.of_rows(mine)
  screen.save_over(theirs)
  _ = screen.press("b")
  expect screen.texts().filter(text => text.contains("mine")) == expected
  expect screen.texts().filter(text => theirs.has(text)) == theirs
}

// With over 500 changes, the diff is no longer the shortest.
test "thousands of scattered deletions are put back in their places, among repeated rows" {
  period = each(2, 3, 50)
  mine = List.filled_by(6000, at => if at % period == 0 { "row {at}" } else { "same {at % 7}" })
  saved = List.filled_by(mine.size, at => at).filter(at => at % 11 > 3).map(at => mine[at])
  expect find(mine, saved).map(entry => entry.text) == mine
}

test "thousands of deletions are put back in their places, even if every row repeats" {
  kinds = each(4, 300)
  var rng = random.new(1)
  mine = List.filled_by(6000, _ => "row {rng.below(kinds)}")
  saved = mine.filter(_ => rng.below(10) < 7)
  expect find(mine, saved).map(entry => entry.text) == mine
}

// Speeches come back whole, and each row keeps its speaker

test "a speech comes back whole, though its rows are said elsewhere" {
  expect restored("B:| a|1|2|3", "1|2|3|B:| b|P:| a") == "[B:]|[ a]|1|2|3|B:| b|P:| a"
  expect restored("B: a| b|1|2", "1|2|B: a") == "[B: a]|[ b]|1|2|B: a"
  expect restored("P: a|B:| b|1|2", "P: a| b|1|2|B:| c") == "P: a|[B:]| b|1|2|B:| c"
}

test "b brings a speech back with its name, though the other writer added another for that speaker" {
  (above, below) = ("@forbid Brine: amen|Pip:|  Um, hello?", "Vesper:|  The fare is final.")
  mine = rows_of("{above}|Brine:|  Amen to that!|{below}")
  added = rows_of("Brine:|  Arr, weigh anchor!")
  var screen = Screen.of_rows(mine)
  screen.save_over(rows_of("{above}|{below}") + added)
  expect screen.app.notice.contains("2 rows were taken out")
  expect not screen.press("b").text().contains("flagged")
  expect screen.texts() == mine + added and screen.press("").text().contains("4  ✗")
}

test "b brings back each speech that was deleted, whole, whatever was added or moved elsewhere" (
  plan: List<(Shape, Bool)>,
  added_shapes: List<Shape>,
  moved_shapes: List<Shape>,
) {
  ends = List.filled_by(12, at => "# End {at}")
  old_speeches = List.filled_by(min(plan.size, 6), at => plan[at].0.rows("old {at}"))
  kept = List.filled_by(old_speeches.size, at => if plan[at].1 {
    copy old_speeches[at]
  } else {
    List<Text>()
  })

  added = added_shapes.first_items(3).flat_map(shape => shape.rows("new"))
  moved = moved_shapes.first_items(1).flat_map(shape => shape.rows("moved"))
  var screen = Screen.of_rows(moved + old_speeches.flatten() + ends)
  screen.save_over(kept.flatten() + ends + added + moved)
  expect screen.app.document.taken_out_count() == old_speeches.flatten().size - kept.flatten().size
  screen.app.bring_back()
  expect screen.texts() == old_speeches.flatten() + ends + added + moved
}

test "a first row that comes back regains its own rows, but none that the other writer wrote" {
  expect restored("P: a|B: b| c", "P: a| c") == "P: a|[B: b]| c"
  expect restored("P: a|B: b| c", "P: a| x| c") == "P: a| x|[B: b]| c"
  expect restored("P: a|B: b| c| d", "P: a| c| x") == "P: a| c| x|[B: b]|[ d]"
}

test "a row that runs on goes back to its own speaker, where the one above it now has another" {
  expect restored("B: a| b| c", "P: a| b") == "[B: a]|[ c]|P: a| b"
  expect restored("B: a| b| c", "B: a|P: x| b") == "B: a|[ c]|P: x| b"
  expect restored("B: a| b| c", "B: A| b") == "[B: a]|B: A| b|[ c]"
}

test "b doesn't cut the other writer's indented row off from its speaker" {
  above = "@forbid Brine: amen|Brine: Tread gently,"
  var screen = Screen.of_rows(rows_of("{above}|  me lads.|Pip: Um.|Ansel: Peace."))
  screen.save_over(rows_of("{above}|  and amen.|Pip: Er.|Ansel: Peace."))
  expect not screen.press("b").text().contains("flagged")
  expect screen.texts() == rows_of("{above}|  me lads.|  and amen.|Pip: Um.|Pip: Er.|Ansel: Peace.")
  expect screen.signs_of(2) == "✗"
}

test "whatever the other writer did, b gives no row a new speaker, and needs no flag" (
  shapes: List<Shape>,
  our_edits: List<Edit>,
  their_edits: List<Edit>,
) {
  base = writers.script_of(shapes.first_items(5))
  mine = writers.with_edits(base, our_edits, "ours")
  var screen = Screen.of_rows(base)
  screen.app.document.change(0, base.size, mine)
  screen.save_over(writers.with_edits(base, their_edits, "theirs"))
  saved = screen.texts()
  screen.app.bring_back()
  expect has_in_order(screen.texts(), saved) and not screen.app.notice.contains("flagged")

  // A row of mine that was saved may get back the speaker that I had for it.
  (as_mine, as_saved) = (said_unflagged(mine), said_unflagged(saved))
  restored = said_unflagged(screen.texts())
  expect restored.all(said => as_mine.has(said) or as_saved.has(said))
  for said in as_saved {
    if not unflagged(mine).has(said.0) {
      expect restored.count(other => other == said) == as_saved.count(other => other == said)
    }
  }

  for said in as_mine {
    if not unflagged(saved).has(said.0) {
      expect restored.count(other => other == said) == as_mine.count(other => other == said)
    }
  }
}

// When the key works

test "b works from any page, until the script next changes" {
  var screen = Screen("A: one\nB: two\nC: three")
  screen.save_over(["A: one", "C: three"])
  if each(true, false) { screen.save_over(["A: one", "C: three"]) }
  (keys, works) = each(
    ("jk", true),
    ("\r\r", true),
    ("u", true),
    ("/three\r", true),
    ("4", true),
    ("r", false),
    ("du", false),
    ("bu", false),
  )
  _ = screen.press(keys)
  expect screen.press("b").text().contains("nothing to bring back") != works
  expect screen.texts().has("B: two") == works
  if works {
    expect screen.app.page is :script and screen.app.selected == 1
  }
}
