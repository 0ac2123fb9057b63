fn split(texts: Str) -> List<Text> { texts.words().map(text => Text(text)) }

fn merged(base: Str, ours: Str, theirs: Str) -> Text {
  merge(split(base), split(ours), split(theirs)).texts.join(" ")
}

test "changes to different rows are all kept, even next to each other" {
  expect merged("a b c", "A b c", "a B c") == "A B c"
  expect merged("a b c", "a c", "a b C") == "a C"
  expect merged("a b", "a B", "a x b") == "a x B" and merged("a b", "a x b", "a B") == "a x B"
  expect merged("a", "a x y", "a z") == "a x y z"
  expect merged("", "x", "y") == "x y"
}

test "the same change by both is made once" {
  expect merged("a b c", "A b", "A b c d") == "A b d"
  expect merged("a b", "A b x", "A y b x z") == "A y b x z"
}

test "a rewrite outlasts a deletion" {
  expect merged("a b", "a", "a B") == "a B" and merged("a b", "a B", "a") == "a B"
}

test "two rewrites of one row are both kept, to be revisited" {
  expect merge(split("a b c"), split("A x c"), split("a y c"))
    == Merged { texts: ["A", "x #revisit", "y #revisit", "c"], clash_count: 2 }
}

type Fate = keep | delete | rewrite | add_before

fn edited(base: [Text], fates: [Fate], writer: Str) -> List<Text> {
  var texts = List<Text>()
  for at, text in base {
    if fates[at] is :rewrite | :add_before { texts.push("{writer} {at}") }
    if fates[at] is :keep | :add_before { texts.push(text) }
  }

  texts
}

test "it has each row that was written or that both kept, once and in order" (
  fates: List<(Fate, Fate)>,
) {
  base = List.filled_by(fates.size, at => "row {at}")
  ours = edited(base, fates.map(pair => pair.0), "ours")
  theirs = edited(base, fates.map(pair => pair.1), "theirs")
  result = merge(base, ours, theirs).texts
  plain = result.map(text => Text(rows.without_tag(text)))

  expect plain.all(text => ours.has(text) or theirs.has(text))
  for (side, other) in [(ours, theirs), (theirs, ours)] {
    expect plain.filter(text => side.has(text))
      == side.filter(text => other.has(text) or not base.has(text))
  }

  expect result.all(text => not rows.has_tag(text) or not text.starts_with("row"))
}

test "among repeated rows, nothing new is lost" (base: List<Fate>, ours: List<Fate>, at: u8) {
  texts = base.map(fate => Text(fate.name))
  place = Int(at) % (texts.size + 1)
  theirs = texts[..place] + [Text("theirs")] + texts[place..]
  result = merge(texts, ours.map(fate => Text(fate.name)) + [Text("ours")], theirs).texts
  expect result.any(text => text.starts_with("ours"))
  expect result.any(text => text.starts_with("theirs"))
}
