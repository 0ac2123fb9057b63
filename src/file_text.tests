import ./writers { Fate }

test "rows keep their own endings, and new ones end as the first row does" {
  expect write(["a", "new", "b", "", "", "c"], like: "a\r\nb\n\r\n\nc\n")
    == "a\r\nnew\r\nb\n\r\n\nc\n"
  expect write(["b", "a"], like: "a\nb\r\n") == "b\r\na\n"
  expect write(["b", "a"], like: "a\r\nb\n") == "b\na\r\n"
}

test "a last row with no ending gets one only if it's changed or followed" {
  expect write(["A", "b"], like: "a\r\nb") == "A\r\nb"
  expect write(["a", "B"], like: "a\r\nb") == "a\r\nB\r\n"
  expect write(["a", "b", "b"], like: "a\r\nb").starts_with("a\r\nb\r\nb")
  expect write(["a", "b"], like: "a") == "a\nb\n"
}

test "a CR or a byte order mark that's part of a row stays in it" {
  expect write(["a\r", "b"], like: "a\r") == "a\r\r\nb\n"
  expect read(write(["\u{feff}b"], like: "a\n\u{feff}b\n")) == ["\u{feff}b"]
}

const pieces = ["a", "é", "\n", "\r\n", "\r", byte_order_mark]

fn contents_of(picks: [u8]) -> Text { picks.map(pick => pieces[pick % pieces.size]).join("") }

test "any file is written back byte for byte" (picks: List<u8>) {
  contents = contents_of(picks)
  expect write(read(contents), like: contents) == contents
}

test "any rows are read back, whatever file they replace" (picks: List<u8>, earlier: List<u8>) {
  texts = read(contents_of(picks))
  expect read(write(texts, like: contents_of(earlier))) == texts
}

// A row that has no fate is blank, and is left alone.
test "edits change only their own bytes" (plan: List<(Fate?, Bool)>) {
  (start, usual) = each(("", "\n"), (byte_order_mark, "\r\n"))
  var before = "{start}first{usual}", after = "{start}first{usual}"
  for at, (fate, has_cr) in plan {
    row = "{if fate is none { "" } else { "row {at}" }}{if has_cr { "\r" } else { "" }}\n"
    before.add(row)
    match fate else :keep {
      :keep => after.add(row)
      :add_before => after.add("new {at}{usual}{row}")
      :rewrite => after.add("new {at}{usual}")
      :delete => {}
    }
  }

  expect write(read(after), like: before) == after
}

test "repeated rows keep their endings after a paste of more rows than a diff is exact for" {
  blanks = List.filled_by(50, at => if at % 3 == 0 { "\r\n" } else { "\n" }).join("")
  pasted = List.filled_by(600, at => "new {at}\n").join("")
  after = "a\n{pasted}{blanks}B\n"
  expect write(read(after), like: "a\n{blanks}b\n") == after
}
