import random
import ./samples { rows_of, shorthand_for }

// Shows the rows that were taken out in brackets. All three scripts are in shorthand.
fn restored(mine: Str, saved: Str) -> Text {
  shown = entries(rows_of(mine), rows_of(saved)).map(entry => {
    if entry.is_taken_out { "[{entry.text}]" } else { entry.text }
  })

  shorthand_for(shown)
}

test "rows go back below the nearest row above them that stayed in place" {
  expect restored("a|b|c|d", "a|B|C|d") == "a|[b]|[c]|B|C|d"
  expect restored("a|b|x|c|d|e", "a|c|d|e|b") == "a|[x]|c|d|e|b"
  expect restored("a|-|b|-|c", "b*|-|c*") == "[a]|[-]|b*|-|c*"
}

test "of two rows that only differ by a flag, the one that was deleted comes back" {
  expect restored("x|x*", "x") == "x|[x*]" and restored("x|x*", "x*") == "[x]|x*"
  expect restored("x|x*|a|b|c", "a|b|c|x*") == "[x]|a|b|c|x*"
  expect restored("x|x*", "x*|x*") == "x*|x*"
}

test "a blank row that moved with its scene isn't mistaken for one in a deleted scene" {
  expect restored("s|-|t|a|b|c|d|u|-|v", "a|b|c|d|s|-|t") == "a|b|c|d|[u]|[-]|[v]|s|-|t"
  expect restored("u|-|v|a|b|c|d|s|-|t", "s|-|t|a|b|c|d") == "[u]|[-]|[v]|s|-|t|a|b|c|d"
}

// With over 500 changes, the diff is no longer the shortest.
test "thousands of scattered deletions are put back in their places, among repeated rows" {
  period = each(2, 3, 50)
  mine = List.filled_by(6000, at => if at % period == 0 { "row {at}" } else { "same {at % 7}" })
  saved = List.filled_by(mine.size, at => at).filter(at => at % 11 > 3).map(at => mine[at])
  expect entries(mine, saved).map(entry => entry.text) == mine
}

test "thousands of deletions are put back in their places, even if every row repeats" {
  kinds = each(4, 300)
  var rng = random.new(1)
  mine = List.filled_by(6000, _ => "row {rng.below(kinds)}")
  saved = mine.filter(_ => rng.below(10) < 7)
  expect entries(mine, saved).map(entry => entry.text) == mine
}

test "a speech comes back whole, though its rows are said elsewhere" {
  expect restored("B:| a|1|2|3", "1|2|3|B:| b|P:| a") == "[B:]|[ a]|1|2|3|B:| b|P:| a"
  expect restored("B: a| b|1|2", "1|2|B: a") == "[B: a]|[ b]|1|2|B: a"
  expect restored("P: a|B:| b|1|2", "P: a| b|1|2|B:| c") == "P: a|[B:]| b|1|2|B:| c"
}

test "a speech that was moved isn't taken out, even if it grew or took a deleted one's place" {
  expect restored("B:| a|1|2|3", "1|2|3|B:| a| b") == "1|2|3|B:| a| b"
  expect restored("B:| a|1|2|3|B:| b", "1|2|3|B:| a") == "1|2|3|[B:]|[ b]|B:| a"
}

test "a name stays in place, though the rows around it look like some that were moved" {
  expect restored("B:| m| z|B:| a| z|B: x|B:| c|1|2|3", "B:| a| z|B:| c|1|2|3|P:| z|B:| m| z")
    == "B:| a| z|[B: x]|B:| c|1|2|3|P:| z|B:| m| z"
}

test "a first row that comes back regains its own rows, but none that the other writer wrote" {
  expect restored("P: a|B: b| c", "P: a| c") == "P: a|[B: b]| c"
  expect restored("P: a|B: b| c", "P: a| x| c") == "P: a| x|[B: b]| c"
  expect restored("P: a|B: b| c| d", "P: a| c| x") == "P: a| c| x|[B: b]|[ d]"
}

test "a row that runs on goes back to its own speaker, where the one above it now has another" {
  expect restored("B: a| b| c", "P: a| b") == "[B: a]|[ c]|P: a| b"
  expect restored("B: a| b| c", "B: a|P: x| b") == "B: a|[ c]|P: x| b"
  expect restored("B: a| b| c", "B: A| b") == "[B: a]|B: A| b|[ c]"
}

test "rows that were put in the wrong place would be strays, whoever wrote them" {
  misplaced = [("P: a", false), (" c", true), ("B: b", true), (" theirs", false), (" d", false)]
  checked = with_strays(
    misplaced.map(((text, is_taken_out)) => Entry { text, is_taken_out }),
    mine: rows_of("P: a|B: b| c| d"),
  )
  expect checked.map(entry => entry.restored())
    == rows_of("P: a| c #revisit|B: b| theirs #revisit| d")
}
