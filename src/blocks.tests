const stock = [
  "A: x", "  B: my #revisit", "A:", "  child", "\tx y", "", "  [x]", "x", " @approve A: x",
]

test "with a draft, each row is in the speech that it will be in once that's kept" (
  picks: List<u8>,
  typed: u8,
  start: u8,
  is_new: Bool,
) {
  texts = picks.first_items(10).map(pick => Text(stock[pick % stock.size]))
  script = Script.new(texts + [Text("@forbid B: my child")])
  from = Int(start) % script.rows.size
  to = if is_new { from } else { from + 1 }
  replaced = Span { start: from, end: to }
  text = stock[typed % stock.size]
  finished = script.texts()[..from] + [Text(text)] + script.texts()[to..]

  // A declaration stays in force while it's being rewritten.
  kept = Script.new(finished + script.texts()[from..to].filter(row => row.starts_with("@forbid")))
  for place in 0..finished.size {
    (shown, expected) = (with_draft(script, text, replaced, place), around(kept, place))
    expect shown.span.has(place) and (shown.review is none) == (expected.review is none)
    if shown.review is some(found) and expected.review is some(wanted) {
      expect shown.span == expected.span
      expect found.first_row == wanted.first_row and found.line.said == wanted.line.said
      expect found.pieces == wanted.pieces
      expect found.marks.map(mark => mark.start) == wanted.marks.map(mark => mark.start)
    }
  }
}
