// These tests run the real main on a simulated machine, with a terminal and a disk.
import extra/tui
import server/scenarios { HostProcess, becomes_true, run_command, start_command, write_file }

with scenarios

fn screen(editor: HostProcess) -> Text {
  var pane = tui.Pane.new(80, 24, 0)
  _ = pane.push(editor.terminal_output().bytes)
  pane.frame(0).text()
}

// Types the keys, and waits for the screen to show the text.
fn press(editor: HostProcess, keys: Str, expected: Str) {
  editor.type_text(keys)
  expect becomes_true(5s, () => screen(editor).contains(expected))
}

fn open() -> HostProcess {
  editor = start_command("script.txt", has_terminal: true)
  press(editor, "", "Who said that?")
  editor
}

fn with_script(contents: [u8], scene: fn()) {
  scenarios.run(main, autostart: false, files: [("script.txt", contents)], scene)
}

test "it shows the script, and q quits" {
  with_script("Pip: Hello?\n", () => {
    editor = open()
    press(editor, "", "Pip: Hello?")
    editor.type_text("q")
    expect editor.wait_for_exit(1s) == 0
  })
}

test "a file that isn't UTF-8 is refused" {
  with_script([0xff, 0xfe], () => {
    result = run_command("script.txt")
    expect result.exit_code == 1 and result.stderr.contains("UTF-8")
  })
}

test "it says so if there's no terminal" {
  with_script("", () => {
    result = run_command("script.txt")
    expect result.exit_code == 1 and result.stderr.contains("can't use the terminal")
  })
}
