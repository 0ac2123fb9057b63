// These tests run the real main on a simulated machine, with a terminal and a disk.
import sim
import extra/tui
import server/scenarios {
  HostProcess, becomes_true, read_file, run_command, set_disk_fault, start_command, write_file,
}
import ./samples { rows_of, saltmarsh, stray_approval, stray_words }

with scenarios

fn screen(editor: HostProcess) -> Text {
  var pane = tui.Pane.new(80, 24, 0)
  _ = pane.push(editor.terminal_output().bytes)
  pane.frame(0).text()
}

// Types the keys, and waits for the screen to show the text.
fn press(editor: HostProcess, keys: Str, expected: Str) {
  editor.type_text(keys)
  expect becomes_true(5s, () => screen(editor).contains(expected))
}

fn open() -> HostProcess {
  editor = start_command("script.txt", has_terminal: true)
  press(editor, "", "Who said that?")
  editor
}

fn with_script(contents: [u8], scene: fn()) {
  scenarios.run(main, autostart: false, files: [("script.txt", contents)], scene)
}

// Returns the keys that select the row with this number.
fn to_row(number: Int) -> Text { "\x1b[H" + "j".repeat(number - 1) }

// Two writers open the script, type their keys, and save in either order. The file then has to hold
// the `expected` rows, and whoever saved last is told of just the flags among them.
fn expect_merged(script: Str, keys: (Text, Text), expected: Str, then: fn(HostProcess)) {
  (first_keys, last_keys) = each(keys, (keys.1, keys.0))
  with_script(script, () => {
    (first, last) = (open(), open())
    press(first, "{first_keys}s", "Saved.")
    press(last, "{last_keys}s", "nother writer")
    expect read_file("script.txt") == expected
    match expected.count("#revisit") {
      0 => expect not screen(last).contains("flagged")
      count => expect screen(last).contains("{count.with_noun("is", "are")} flagged to revisit")
    }

    then(last)
  })
}

// Opening and quitting

test "it shows the script, and q quits" {
  with_script("Pip: Hello?\n", () => {
    editor = open()
    press(editor, "", "Pip: Hello?")
    editor.type_text("q")
    expect editor.wait_for_exit(1s) == 0
  })
}

test "the example in README.md runs as it's shown" {
  stray = "Brine: {stray_words}"
  mended = "Brine: Arr, tread soft here, ye dogs!"
  with_script(saltmarsh, () => {
    editor = open()
    press(editor, "n", "Sounds more like Ansel")
    expect screen(editor).contains("▸61  ≈")
    press(editor, "\r\x15{mended}", "Sounds like Brine")
    press(editor, "\rs", "Saved.")
    press(editor, "2", "To check (3)")
    editor.type_text("q")
    expect editor.wait_for_exit(1s) == 0
    expect read_file("script.txt") == saltmarsh.replace(stray, mended)
  })
}

test "a file that isn't UTF-8 is refused" {
  with_script([0xff, 0xfe], () => {
    result = run_command("script.txt")
    expect result.exit_code == 1 and result.stderr.contains("UTF-8")
  })
}

test "it says so if there's no terminal" {
  with_script("", () => {
    result = run_command("script.txt")
    expect result.exit_code == 1 and result.stderr.contains("can't use the terminal")
  })
}

test "q and Ctrl-C ask about unsaved changes" {
  (answer, expected) = each(("y", "A: one two\n"), ("n", "A: one\n"))
  with_script("A: one\n", () => {
    editor = open()
    press(editor, each("\r two\rq", "\r two\x03"), "Save your changes?")
    editor.type_text(answer)
    expect editor.wait_for_exit(1s) == 0 and read_file("script.txt") == expected
  })
}

test "a signal saves the work, with the row that was being typed" {
  with_script("A: one\n", () => {
    editor = open()
    press(editor, "oB: two\roC: thr", "C: thr")
    editor.signal(each(:term, :hup))
    expect editor.wait_for_exit(10s) is not none
    expect read_file("script.txt") == "A: one\nB: two\nC: thr\n"
  })
}

test "work that can't be saved after a signal is printed" {
  with_script("A: one\n", () => {
    editor = open()
    press(editor, "oB: two\r", "(unsaved)")
    set_disk_fault(:full)
    editor.signal(:term)
    expect editor.wait_for_exit(10s) is not none
    expect editor.stdout().replace("\r", "").contains("A: one\nB: two\n")
  })
}

// Saving

test "a new file is made at the first save" {
  scenarios.run(main, autostart: false, () => {
    editor = open()
    press(editor, "oA: hi\r", "(unsaved)")
    expect read_file("script.txt") is none
    press(editor, "s", "Saved.")
    expect read_file("script.txt") == "A: hi\n"
  })
}

test "a save changes only what was edited, and keeps the file's line endings" {
  (start, ending) = each(("", "\n"), ("\u{feff}", "\r\n"))
  untouched = "  # Act I \t{ending}{ending}B (low):\tno\x07 é #revisit  {ending}"
  with_script("{start}A: one{ending}{untouched}", () => {
    editor = open()
    press(editor, "\r more\rjjj\r\r", "(unsaved)")
    press(editor, "s", "Saved.")
    expect read_file("script.txt") == "{start}A: one more{ending}{untouched}"
    editor.type_text("q")
    expect editor.wait_for_exit(1s) == 0
  })
}

test "a save leaves the endings of untouched rows, even if they're mixed or another writer's" {
  with_script("A: 1\nB: 2\r\n\n\r\nC: 3", () => {
    editor = open()
    press(editor, "\r more\rs", "Saved.")
    expect read_file("script.txt") == "A: 1 more\nB: 2\r\n\n\r\nC: 3"

    write_file("script.txt", "D: 0\r\nA: 1 more\nB: 2\r\n\n\r\nC: 3")
    press(editor, "oE: 4\rs", "another writer's changes")
    expect read_file("script.txt") == "D: 0\r\nA: 1 more\nE: 4\r\nB: 2\r\n\n\r\nC: 3"
  })
}

test "square brackets, semicolons and a game's line breaks are saved as they were typed" {
  script = [
    "@forbid Brine: amen; bless",
    "Brine [angry]: Amen!",
    `Brine: Hold.\nAmen to that.`,
    "Brine: Bless me.",
    "Brine [aside: amen]: Arr!",
    "[Brine: amen]",
  ].join("\n")

  with_script("{script}\n", () => {
    editor = open()
    press(editor, "2", "To check (3)")
    press(editor, "1j\r\rO# Act\rs", "Saved.")
    expect read_file("script.txt") == script.replace("Brine: Hold", "# Act\nBrine: Hold") + "\n"
  })
}

test "a save that fails doesn't quit, and can be tried again" {
  with_script("A: one\n", () => {
    editor = open()
    set_disk_fault(each(:full, :error))
    press(editor, "oB: two\rqy", "Not saved")
    set_disk_fault(:ok)
    editor.type_text("qy")
    expect editor.wait_for_exit(1s) == 0 and read_file("script.txt") == "A: one\nB: two\n"
  })
}

test "a file that was emptied meanwhile gets the whole script back" {
  with_script("A: one\n", () => {
    editor = open()
    write_file("script.txt", "")
    press(editor, "s", "Saved.")
    expect read_file("script.txt") == "A: one\n"
  })
}

test "a file that a text editor emptied, but for a mark or a line break, gets the script back" {
  with_script("A: one\nB: two\n", () => {
    editor = open()
    write_file("script.txt", each("\u{feff}", "\n"))
    press(editor, "s", "Saved")
    expect (read_file("script.txt") else "").lines() == ["A: one", "B: two"]
  })
}

test "a file that another writer saved in another encoding isn't overwritten" {
  with_script("A: one\n", () => {
    editor = open()
    write_file("script.txt", [0xff, 0xfe])
    press(editor, "oB: two\rs", "Not saved")
    expect screen(editor).contains("(unsaved)")
    expect scenarios.read_file_bytes("script.txt") == [0xff, 0xfe]
  })
}

// Writers who share a script

test "a save brings in another writer's rows and rules" {
  with_script("A: amen\nB: two\n", () => {
    editor = open()
    write_file("script.txt", "@forbid A: amen\nA: amen\nB: theirs\n")
    press(editor, "j\r, mine\rks", "2 are flagged to revisit")
    press(editor, "", "Forbidden: amen")
    expect read_file("script.txt")
      == "@forbid A: amen\nA: amen\nB: two, mine #revisit\nB: theirs #revisit\n"
  })
}

test "two writers who take turns saving never undo each other's work" {
  with_script("A: 1\nB: 2\nC: 3\n", () => {
    (first, second) = (open(), open())
    press(first, "\ra\rs", "Saved.")
    press(second, "jjds", "another writer's changes")
    press(first, "\rb\rs", "another writer's changes")
    press(second, "oD: 4\r", "(unsaved)")
    press(second, "s", "another writer's changes")
    expect read_file("script.txt") == "A: 1ab\nB: 2\nD: 4\n"
  })
}

test "a save that brings in changes shows the script, follows the selected row, and drops the undo" {
  with_script(saltmarsh, () => {
    (mine, other) = (open(), open())
    press(mine, "nr", "▸61 ⚑≈")
    press(other, "{to_row(1)}O[One]\ro[Two]\rs", "Saved.")
    press(mine, "3", "To revisit (1)")
    press(mine, "s", "another writer's changes")
    expect screen(mine).contains("╭ Script ─") and screen(mine).contains("▸63 ⚑≈ Brine: Let us")
    press(mine, "u", "There's nothing to undo.")
  })
}

test "three writers who save at the same moment all keep their work" {
  with_script("A: 1\nB: 2\nC: 3\n", () => {
    editors = [open(), open(), open()]
    for at, editor in editors {
      press(editor, "j".repeat(at) + "\r new\rq", "Save your changes?")
    }

    var codes = List<Int?>()
    simulate(() => {
      for editor in editors { editor.type_text("y") }
      codes = editors.map(editor => editor.wait_for_exit(1m))
    })

    // A fault may stop a writer or fail their save, but it never leaves part of a script.
    saved = (read_file("script.txt") else "").lines().map(row => Text(row))
    expect saved.size == 3
    for at, before in ["A: 1", "B: 2", "C: 3"] {
      expect saved[at] == "{before} new" or (codes[at] != 0 and saved[at] == before)
    }
  })
}

// Clashes

test "a clash is reported though the other writer also deleted the row above" {
  with_script("A: a\nB: b\nC: c\n", () => {
    editor = open()
    write_file("script.txt", "B: b2\nC: c\n")
    press(editor, "j\r1\rs", "2 are flagged to revisit")
    expect screen(editor).contains("1 row was taken out")
    expect read_file("script.txt") == "B: b1 #revisit\nB: b2 #revisit\nC: c\n"
    press(editor, "3", "To revisit (2)")
  })
}

test "my rewrite is flagged if another writer moved the row and rewrote it" {
  with_script("Brine: Weigh anchor.\nAnsel: Peace.\nPip: Um.\n", () => {
    editor = open()
    write_file("script.txt", "Ansel: Peace.\nPip: Um.\nBrine: Haul it up.\n")
    press(editor, "\r\x7f, ye dogs!\rs", "1 is flagged to revisit")
    expect read_file("script.txt")
      == "Brine: Weigh anchor, ye dogs! #revisit\nAnsel: Peace.\nPip: Um.\nBrine: Haul it up.\n"
  })
}

test "another writer's rewrite of a row that I deleted is flagged, but their deletion isn't" {
  rest = "Ansel: Peace.\nPip: Um.\n"
  (theirs, expected) = each(("Brine: Haul it up.\n", "Brine: Haul it up. #revisit\n"), ("", ""))
  with_script("Brine: Weigh anchor.\n{rest}", () => {
    editor = open()
    write_file("script.txt", theirs + rest)
    press(editor, "ds", "Saved.")
    expect screen(editor).contains("1 is flagged to revisit") == not theirs.is_empty()
    expect read_file("script.txt") == expected + rest
  })
}

test "two rewrites of the rows below one name are interleaved, and flagged" {
  with_script("Pip: Um.\nBrine:\n  Arr,\n  matey.\n", () => {
    (first, last) = (open(), open())
    press(first, "jj\r\x15  Haul it up,\rj\r\x15  me lads!\rs", "Saved.")
    press(last, "jj\r\x15  Weigh anchor,\rj\r\x15  ye dogs!\rs", "4 are flagged")
    expected = rows_of("Pip: Um.|Brine:|  Weigh anchor,*|  Haul it up,*|  ye dogs!*|  me lads!*")
    expect read_file("script.txt") == expected.join("\n") + "\n"
  })
}

test "three writers who rewrite one row at the same moment all have their version flagged" {
  with_script("A: 1\nB: 2\n", () => {
    editors = [open(), open(), open()]
    for at, editor in editors { press(editor, "\r by {at}\rq", "Save your changes?") }

    // With no faults, and no delays that add up to the 3 s that a save waits for its turn, every
    // save has to succeed.
    sim.set_max_delay(10ms)
    simulate(only: [], () => {
      for editor in editors { editor.type_text("y") }
      for editor in editors { expect editor.wait_for_exit(1m) == 0 }
    })

    expect (read_file("script.txt") else "").lines().sorted()
      == ["A: 1 by 0 #revisit", "A: 1 by 1 #revisit", "A: 1 by 2 #revisit", "B: 2"]
  })
}

test "a clash is reported when the save is on the way out" {
  with_script("A: one\n", () => {
    editor = open()
    write_file("script.txt", "A: theirs\n")
    press(editor, "\r, mine\rq", "Save your changes?")
    editor.type_text("y")
    expect editor.wait_for_exit(1s) == 0
    expect screen(editor).contains("2 are flagged to revisit")
  })
}

test "however the editor saves and ends, what it leaves on the screen says if there was a clash" {
  has_clash = each(true, false)
  with_script("A: one\nB: two\n", () => {
    editor = open()
    write_file("script.txt", if has_clash { "A: 1\nB: two\n" } else { "A: one\nB: 2\n" })
    press(editor, "\r, mine", "one, mine")
    match each("\rqy", "\x03y", "\rsq", "\rs\x03", "a signal", "the end of input") {
      "a signal" => editor.signal(each(:term, :hup, :int))
      "the end of input" => editor.close_input()
      keys => editor.type_text(keys)
    }

    expect editor.wait_for_exit(10s) is not none
    expect (read_file("script.txt") else "").contains("A: one, mine #revisit") == has_clash
    expect screen(editor).contains("flagged to revisit") == has_clash
  })
}

// Each row's speaker and place

const names_apart = """
  @forbid Brine: amen
  Pip:
    Um, hello?
  Brine:
    Arr, weigh anchor!
  Vesper:
    The fare is final.

  """

test "a speech that's added keeps its name, though the other writer deleted that speaker's old one" {
  keys: (Text, Text) = ("{to_row(3)}oBrine:\ro  Amen to that!\r", "{to_row(4)}dd")
  expected = names_apart.replace("Arr, weigh anchor!", "Amen to that!")
  expect_merged(names_apart, keys, expected, editor => press(editor, "2", "4  ✗"))
}

test "a new line goes below a row that the other writer ran on" {
  script = "@forbid Brine: amen\nBrine: Arr.\nPip: Um.\n"
  expected = script.replace("Pip", "  And amen.\nAnsel: Peace.\nPip")
  keys: (Text, Text) = ("o  And amen.\r", "oAnsel: Peace.\r")
  expect_merged(script, keys, expected, editor => press(editor, "2", "2  ✗"))
}

test "an approval goes below a row that the other writer ran on" {
  script = saltmarsh
  expected = "{script}  Amen to that, ye dogs!\n{stray_approval}\n"
  keys: (Text, Text) = ("na", "\x1b[Fo  Amen to that, ye dogs!\r")
  expect_merged(script, keys, expected, editor => press(editor, "2", "71  ✗"))
}

test "a row that runs on from a line that the other writer deleted or moved is flagged" {
  script = saltmarsh
  line = "Brine: Aye, never better! Grab the gold, ye dogs!"
  (their_keys, at_end) = each(("d", ""), ("d\x1b[Fo{line}\r", "{line}\n"))
  keys: (Text, Text) = ("/never\r\ro  And pass the rum, please!\r", "/never\r\r{their_keys}")
  expected = script.replace(line, "  And pass the rum, please! #revisit") + at_end
  expect_merged(script, keys, expected, editor => press(editor, "3", "To revisit (1)"))
}

test "I'm told if the place of my new line is unsure" {
  with_script("A: night 1\nA: night 2\n", () => {
    editor = open()
    write_file("script.txt", "A: day 1\nA: day 2\n")
    press(editor, "oB: Um.\rs", "1 is flagged to revisit")
    expect read_file("script.txt") == "A: day 1\nB: Um. #revisit\nA: day 2\n"
  })
}

// Rows that a save takes out

test "b brings back the rows that a file which was cut short took out of the editor" {
  with_script(saltmarsh, () => {
    editor = open()
    first_rows = saltmarsh.lines()[..10].join("\n") + each("\n", "")
    write_file("script.txt", first_rows)
    press(editor, "s", "61 rows were taken out")
    expect screen(editor).contains("Press b") and not screen(editor).contains("nobody's child")
    expect read_file("script.txt") == first_rows

    press(editor, "b", "(unsaved)")
    press(editor, "s", "Saved.")
    expect read_file("script.txt") == saltmarsh
    press(editor, "b", "nothing to bring back")
  })
}

test "the editor stays open if two writers deleted opposite versions of a line" {
  with_script("Ansel: Peace.\nBrine: Aye. #revisit\nBrine: Arr. #revisit\nPip: Um.\n", () => {
    editor = open()
    press(editor, "jjd", "Deleted row 3")
    write_file("script.txt", "Ansel: Peace.\nBrine: Arr. #revisit\nPip: Um.\n")
    press(editor, "qy", "1 row was taken out")
    expect read_file("script.txt") == "Ansel: Peace.\nPip: Um.\n"

    (keys, expected) = each(
      ("bqy", "Ansel: Peace.\nBrine: Aye. #revisit\nPip: Um.\n"),
      ("buq", "Ansel: Peace.\nPip: Um.\n"),
    )
    editor.type_text(keys)
    expect editor.wait_for_exit(1s) == 0 and read_file("script.txt") == expected
  })
}

test "a row that another writer rewrote is taken out, but not one that they moved or flagged" {
  with_script("A: one\nA: two\nA: three\n", () => {
    editor = open()
    if each(true, false) {
      write_file("script.txt", "A: three\nA: one #revisit\nA: two\n")
      press(editor, "s", "another writer's changes")
      expect not screen(editor).contains("taken out")
      press(editor, "b", "nothing to bring back")
    } else {
      write_file("script.txt", "A: one\nA: deux\nA: three\n")
      press(editor, "s", "1 row was taken out")
      press(editor, "bs", "Saved.")
      expect read_file("script.txt") == "A: one\nA: two\nA: deux\nA: three\n"
    }
  })
}

// Approvals

test "an approval is saved as the last row, and taking it out leaves the file as it was" {
  with_script(saltmarsh, () => {
    first = open()
    press(first, "nas", "Saved.")
    expect read_file("script.txt") == "{saltmarsh}{stray_approval}\n"

    second = open()
    press(second, "/tread\r\r", "61  ✓")
    press(second, "as", "Saved.")
    expect read_file("script.txt") == saltmarsh
  })
}

test "two writers' approvals are both kept, with no flag" {
  with_script(saltmarsh, () => {
    (first, second) = (open(), open())
    press(first, "nas", "Saved.")
    press(second, "pas", "another writer's changes")
    added = (read_file("script.txt") else "").trim_prefix(saltmarsh)
    expect added.lines().sorted()
      == ["@approve Ansel: Salt and thunder! Run, ye dogs!", stray_approval]
    press(second, "2", "To check (2)")
    expect screen(second).contains("65  ✗") and screen(second).contains("66  ✗")
  })
}

test "a line that one writer approves while another rewrites it is checked again" {
  with_script(saltmarsh, () => {
    (first, second) = (open(), open())
    press(first, "nas", "Saved.")
    rewritten = "Brine: Let us walk gently here, for there is peace in this place, my child."
    press(second, "n\r\x15{rewritten}\rs", "another writer's changes")
    expect read_file("script.txt") == saltmarsh.replace("tread", "walk") + "{stray_approval}\n"
    press(second, "2", "To check (5)")
    expect screen(second).contains("61  ≈") and screen(second).contains("72  ?")
  })
}

test "writers who approve different lines at the same moment all keep their approvals" {
  with_script("@catchphrase B: ahoy\nB: Hi.\nA: Ahoy 0\nA: Ahoy 1\nA: Ahoy 2\n", () => {
    editors = [open(), open(), open()]
    for at, editor in editors {
      press(editor, "n".repeat(at + 1) + "aq", "Save your changes?")
    }

    // With no faults and no long delays, nothing gives a save a reason to fail.
    sim.set_max_delay(10ms)
    simulate(only: [], () => {
      for editor in editors { editor.type_text("y") }
      for editor in editors { expect editor.wait_for_exit(1m) == 0 }
    })

    expect (read_file("script.txt") else "").lines()[5..].sorted()
      == ["@approve A: Ahoy 0", "@approve A: Ahoy 1", "@approve A: Ahoy 2"]
  })
}
