fn read(texts: [Text]) -> Joined {
  :speech(speech) = rows.meaning(texts[0]) else panic("somebody speaks")
  join(texts[0], speech, running_on(texts[1..]))
}

test "rows are joined by one space, without their indents or flags" {
  expect read(["A (low): One,  #revisit", "\t two \u{3000}", "  three. #revisit"]).said
    == "One, two three."
  expect read(["A: ", "  One."]).said == "One."
}

test "a speech stops at the first row that ends it" {
  expect read(["A: One", "  two", each("", "  ", "  [a]", "b", "  B: c"), "  three"]).said
    == "One two"
}

test "each row's piece is where its words are in the line" (said: Text, more: List<Text>) {
  texts = ["A: {said}"] + more.map(text => " \tx{text.replace(":", "").replace("：", "")}")
  joined = read(texts)
  expect joined.pieces.size == texts.size
  parts =
    List.filled_by(texts.size, at => texts[at][joined.pieces[at].start..joined.pieces[at].end])
  expect joined.said == parts.filter(part => not part.is_empty()).join(" ")
  for at, piece in joined.pieces { expect joined.said[piece.offset..].starts_with(parts[at]) }
}
