// The lists to check and to revisit, and the rows that / finds.
import extra/tui { Style }
import ./samples { saltmarsh }
import ./screens { Screen, down, end, escape, sample, sample_with, style_of }

fn with_chapter_4() -> Screen {
  sample_with([
    "# Chapter 4",
    "Pip: The fare is final.",
    "Brine: The cost is one crown. I shall note it in the ledger.",
    "@forbid Nobody: ahoy",
  ])
}

// What a list has

test "the list to check has the stray lines, and Enter goes to one where Esc goes back" {
  var screen = sample()
  text = screen.press("2").text()
  expect text.contains("To check (4)")
    and text.contains("Let us tread")
    and not text.contains("Pip:")
  _ = screen.press("jjjjjk\r")
  expect screen.app.page is :script and screen.texts()[screen.app.selected].contains("bless us")
  _ = screen.press("2{down}{escape}")
  expect screen.app.page is :script and screen.texts()[screen.app.selected].contains("bless us")
}

test "a flag stays with its row as that's rewritten and moved, until it's taken off" {
  var screen = Screen("A: one\nB: two")
  expect screen.press("3").text().contains("Nothing to revisit")
  text = screen.press("r1jr\r more\rOC: new\r3").text()
  expect screen.texts() == ["A: one", "C: new", "B: two more #revisit"]
  expect text.contains("To revisit (1)") and text.contains("⚑  B: two more  ")
  expect screen.press("r").text().contains("B: two more") and screen.texts()[2] == "B: two more"
  expect screen.press("3").text().contains("To revisit (0)")
}

test "/ lists the rows that contain some text, in any case" {
  var screen = sample()
  expect screen.press("/SQUAWK\r").text().contains("Rows with “SQUAWK” (3)")
  expect screen.press("/qq\r").text().contains("Nothing was found")
}

// Its order

test "w switches between script order and worst first, and keeps the selected row" {
  var screen = with_chapter_4()
  expect screen.press("2").text().contains("To check (7), script order")
  expect screen.listed() == [61, 65, 66, 67, 73, 74, 75]
  text = screen.press("w").text()
  expect text.contains("To check (7), worst first") and text.contains("▸61")
  expect screen.listed() == [65, 66, 67, 74, 61, 73, 75]
  expect screen.press("k").text().contains("▸74") and screen.press("w").text().contains("▸74")
  expect screen.listed() == [61, 65, 66, 67, 73, 74, 75]
}

test "rows that are as bad as each other stay in script order, as do those on other lists" {
  var screen = Screen(
    "@approve A: x\n@forbid\n@forbid C: y\n@catchphrase B: ho\n@forbid A: no\nA: Ho\nA: No\nA: Ho!\nA: No!\nB:"
  )
  _ = screen.press("2w")
  expect screen.listed() == [7, 9, 6, 8, 1, 2, 3]
  expect screen.press("/A: \rw").text().contains("script order") and screen.listed().is_sorted()
}

test "a line in disguise is as bad as the share of the voice that's put on is small" {
  var screen = sample_with([
    "Pip: The fare is final.",
    "Vesper (as Brine): The cost is one crown. I shall note it in the ledger.",
  ])
  _ = screen.press("2w")
  expect screen.listed() == [65, 66, 67, 73, 61, 72]
}

test "an approved row keeps its place among the worst" {
  var screen = with_chapter_4()
  _ = screen.press(each("2wa", "2aw", "2waww", "2aaw"))
  expect screen.listed() == [65, 66, 67, 74, 61, 73, 75]
}

test "the selected row stays in view when a long list is reordered" {
  var screen = Screen("@forbid\n".repeat(60) + "@forbid A: no\n" + "A: No.\n".repeat(60))
  expect screen.press("2w").text().contains("▸  1") and screen.press("w").text().contains("▸  1")
}

// Narrowing it

test "= and # narrow a list and widen it again, and it opens whole" {
  var screen = with_chapter_4()
  _ = screen.press("2wk")
  steps: List<(Text, Text, List<Int>)> = [
    ("=", "To check (3 of 7), worst first, Brine ", [66, 74, 61]),
    ("#", "To check (1 of 7), worst first, Brine, # Chapter 4 ", [74]),
    ("=", "To check (3 of 7), worst first, # Chapter 4 ", [74, 73, 75]),
  ]

  for (key, title, listed) in steps {
    text = screen.press(key).text()
    expect text.contains(title) and text.contains("▸74") and screen.listed() == listed
  }

  expect screen.press("2").text().contains("To check (7), script order ")
  expect screen.listed() == [61, 65, 66, 67, 73, 74, 75]
}

test "= says so if nobody speaks in the row" {
  var screen = with_chapter_4()
  expect screen.press(each("2{end}=", "3#=")).text().contains("Nobody speaks in this row")
  expect not screen.press("").text().contains(" of 7")
}

test "= narrows a list to the rows of a speaker's speeches, from any of them" {
  var screen = Screen("A: x\n  x\nB: x\n  x\n\n  x\nA: y\n  x")
  _ = screen.press("/x\rj=")
  expect screen.listed() == [1, 2, 8] and screen.app.selected == 1
}

test "a title that's too long for the border goes on below it" {
  var screen = Screen(saltmarsh, (80, 24))
  text = screen.press("2=#").text()
  expect text.contains("To check (2 of 4), script order, Brine ")
  expect text.contains("# Chapter 3: The Abbey")
}

test "after any keys, a list has just the rows of its speaker and chapter, and the same selection" (
  picks: List<u8>,
  keys: List<u8>,
) {
  // Each row comes with who speaks in it, and whether it begins a chapter.
  stock = [
    ("A: x", "A", false),
    ("a (as B): x, x", "A", false),
    ("B: x", "B", false),
    ("B: no", "B", false),
    ("@approve A: x", "", false),
    ("@approve A: no", "", false),
    (" #revisit", "", false),
    ("# x", "", true),
    ("\u{feff} # Act #revisit", "", true),
  ]

  var screen = Screen.of_rows(picks.first_items(20).map(pick => Text(stock[pick % stock.size].0)))
  _ = screen.press("/x\r")
  var is_one_speaker = false, is_one_chapter = false
  for pick in keys.first_items(12) {
    key = ["j", "j", "k", "=", "#", "a", "w"][pick % 7]
    before = screen.app.selected
    _ = screen.press(key)
    if screen.listed().is_empty() { return }

    selected = screen.app.selected
    facts = screen.texts().map(text => stock.first_where(row => row.0 == text) else panic("{text}"))
    if key is "=" | "#" | "w" { expect selected == before }
    if key == "=" and facts[selected].1 != "" { is_one_speaker = not is_one_speaker }
    if key == "#" { is_one_chapter = not is_one_chapter }
    chapters = List.filled_by(facts.size, at => facts[..=at].count(row => row.2))
    expect screen.listed()
      == List
        .filled_by(facts.size, at => at)
        .filter(at => facts[at].0.contains("x"))
        .filter(at => not is_one_speaker or facts[at].1 == facts[selected].1)
        .filter(at => not is_one_chapter or chapters[at] == chapters[selected])
        .map(at => at + 1)
  }
}

test "an indented heading is dim and not bold, but still begins a chapter" {
  var screen = Screen("# One\nA: x\n  # Two\nA: x x")
  frame = screen.press("")
  expect style_of(frame, "# One") == Style { bold: true }
  expect style_of(frame, "  # Two") == Style { dim: true }
  expect screen.press("/x\rj#").text().contains("(1 of 2), script order, # Two")
  expect screen.listed() == [4]
}

test "a narrowed list follows its chapter when an approval above it is taken out" {
  var screen = Screen("@approve A: x\nA: x, x\n# Act\nA: x\nA: x x x\n# End\nA: x!")
  _ = screen.press("/x\rjj#a=")
  expect screen.press("").text().contains("(2 of 4), script order, A, # Act")
  expect screen.listed() == [3, 4]
}
