fn spoken(row: Str) -> Text? {
  :speech(first_row) = meaning(row) else return none
  "{first_row.name}|{row[first_row.start..first_row.end]}"
}

test "a line has a name, a colon and what's said" {
  expect spoken("Brine: Be there at 3:00.") == "Brine|Be there at 3:00."
  expect spoken("  Father Ansel (aside) :  Amen.  #revisit ") == "Father Ansel|Amen."
  expect spoken("海賊：行くぞ") == "海賊|行くぞ"
  expect spoken("???:") == "???|"
}

test "headings, directions and rows with no speaker are notes" {
  row = each("", "# Chapter 1: Fog", " [Later: dusk]", "(a: b)", "// to do: x", "No colon", ": hi")
  expect meaning(row) == :note
}

test "forbidden words are separated by commas, but a catchphrase may contain one" {
  expect meaning("@forbid Brine: amen, my child ,")
    == :declaration(Declaration { kind: :forbidden, name: "Brine", phrases: ["amen", "my child"] })
  expect meaning("@Catchphrase Pip: Ooh, shiny! #revisit")
    == :declaration(Declaration { kind: :catchphrase, name: "Pip", phrases: ["Ooh, shiny!"] })
}

test "a declaration that would have no effect isn't taken for a note" {
  row = each(
    "@forbidd Brine: a",
    "@forbid Brine",
    "@forbid: a",
    "@forbid Brine:",
    "@forbid B: a, !",
  )
  expect meaning(row) == :bad_declaration
}

test "case, spacing and emphasis don't make a new character" {
  expect name_key("**FATHER  Ansel**") == name_key("Father Ansel")
  expect name_key("Guard 1") != name_key("Guard 2") and name_key("???") != name_key("?")
}

test "the tag can be put on and taken off, and changes nothing else" (name: Text, said: Text) {
  row = each(said, "{name}: {said}", "@forbid {name}: {said}")
  expect has_tag(with_tag(row)) and meaning(with_tag(row)) == meaning(row)
  if not has_tag(row) { expect without_tag(with_tag(row)) == row }
}

// Leaves out the offsets, which move with whatever comes before the speech.
fn gist(row: Str) -> Text {
  match meaning(row) {
    :speech(first_row) => "{name_key(first_row.name)} says {row[first_row.start..first_row.end]}"
    other => "{other}"
  }
}

test "nothing invisible at the start of a row changes what it means" {
  row = each(
    "A: hi",
    "@forbid A: hi",
    "@catchphrase A: hi",
    "@forbid",
    "# Act 1: Fog",
    "[a: b]",
    ": hi",
  )
  for code in 0..0x10000 {
    char = Char.of(u32(code)) else continue
    if char.is_space() or unicode.is_default_ignorable(char) {
      expect gist("{char}{row}") == gist(row) and gist(" {char} {row}") == gist(row)
    }
  }
}

test "a declaration can be typed with a full-width @, as its colon can" {
  expect meaning("＠forbid A：hi") == meaning("@forbid A: hi")
}

test "no direction changes who speaks or what's said" (picks: List<u8>) {
  pieces = ["aside", " ", ":", "：", "3:00", "(low: very)", "[low: very]", "@", "#"]
  direction = picks.map(pick => pieces[pick % pieces.size]).join("")
  (open, close) = each(("(", ")"), ("（", "）"), ("[", "]"), ("［", "］"))
  said = each("Arr!", "At 3:00 (or so): go.", "Ha :)", "Go [now: quick]")
  label = "Brine{each(" ", "")}{open}{direction}{close}{each("", " (a: b)", "[a: b]")}"
  expect spoken("{label}: {said}") == "Brine|{said}"
  expect meaning("@forbid {label}: amen") == meaning("@forbid Brine: amen")
}

test "a line is still checked if its direction isn't closed, or has the only colon" {
  expect spoken("Brine (softly: Amen.") == "Brine|Amen."
  expect spoken("Brine (softly:) Amen.") == "Brine|) Amen."
  expect spoken("Brine [softly: Amen.") == "Brine|Amen."
}

test "a direction may have a stray bracket of the other kind" {
  direction = each("(a] b: c)", "(a: [b)", "[a) b: c]", "[sad :(]")
  expect spoken("Brine {direction}: Amen: go.") == "Brine|Amen: go."
}

test "square brackets around a whole name aren't a direction" {
  expect gist("［Brine］：Amen.") == gist("Brine: Amen.")
  :declaration(declared) = meaning("@forbid [Brine]: amen") else panic("it wasn't understood")
  expect name_key(declared.name) == name_key("Brine")
}

// These are the marks that Unicode names as semicolons, and those that Greek and Armenian use.
const semicolons = ";；﹔︔\u{61b}፤꛶⁏⸵\u{1da89}\u{37e}\u{387}\u{2024}"

test "any script's semicolon does just what a comma does in a list of forbidden words" {
  list = each("amen,bless", "amen , my child,, 神様,", ",", "amen, !")
  for semicolon in semicolons.chars {
    expect meaning("@forbid A: {list.replace(",", "{semicolon}")}") == meaning("@forbid A: {list}")
    expect meaning("@forbid A: a{semicolon} b, c") == meaning("@forbid A: a, b, c")
    expect meaning("@catchphrase A: a{semicolon} b") is :declaration(declared)
      and declared.phrases == ["a{semicolon} b"]
  }
}

test "an approval has a name and some words, whatever its case, direction or flag" {
  row = each("@approve A: Hi; you.", " ＠APPROVE A (low: very)：Hi; you. #revisit")
  expect meaning(row) == :approval("A", "Hi; you.")
  expect meaning(each("@approve A", "@approve: Hi", "@approve A: ...")) == :bad_declaration
}

fn pose_of(label: Str) -> Text? {
  :speech(first_row) = meaning("{label}: Peace (as Pip).") else panic("somebody speaks")
  first_row.poses_as
}

test "a direction poses as someone if all of it is “as” and a name" {
  (open, close) = each(("(", ")"), ("（", "）"), ("[", "]"), ("［", "］"))
  inside = each("as Father Ansel", " AS \u{3000}Father Ansel ")
  expect pose_of("Brine {open}{inside}{close}") == "Father Ansel"
  expect pose_of("**Brine{open}{inside}{close}**") == "Father Ansel"
}

test "no other direction does" {
  direction = each(
    "",
    "()",
    "(as)",
    "(asAnsel)",
    "(softly, as Ansel)",
    "(as Ansel",
    "(as Ansel]",
    "(as Ansel) softly",
    "(as Ansel) [?]",
    "(softly) (as Ansel)",
    "(as Father (Ansel))",
  )
  expect pose_of("Brine {direction}") is none
}

test "a row can run on if it's indented, and has some text but no label" {
  indent = each(" ", "\t", "  \t", "\u{feff} ", " \u{3000}")
  row = indent + each("my child.", "...", "/ 2", "a # b [c] @d", ":) Ha", "（低く）")
  expect can_run_on(row) and can_run_on(with_tag(row))
}

test "any other row ends a speech" {
  indented = [
    "",
    "\u{200b}",
    "# a",
    "[a]",
    "(a)",
    "// a",
    "@a",
    "＠a",
    "@forbid A: b",
    "A: b",
    "at 3:00",
  ]
  others: List<Text> = [
    "",
    "my child.",
    "\u{feff}my child.",
    "\u{3000}my child.",
    "\u{a0}my child.",
  ]
  for row in others + indented.flat_map(text => [" {text}", "\t \u{feff}{text}"]) {
    expect not can_run_on(row) and not can_run_on(with_tag(row))
  }
}
