import ./samples { saltmarsh }
import ./screens { Screen }

test "a screen of any size can be drawn" (columns: u8, rows: u8) {
  var screen = Screen(saltmarsh, (Int(columns), Int(rows)))
  _ = screen.press(each("nn", "\r", "2", "4", "?"))
}

test "no keys or clicks lose the selection, or make a change that can't be undone" (
  choices: List<u8>,
) {
  script = "@forbid A: a\nA: a\n\nB: b #revisit"
  var screen = Screen(script, (60, 12))
  _ = screen.press("")
  for choice in choices.first_items(60) {
    events = screen.session.active_events()
    screen.session.send_event(events[choice % events.size])
    _ = screen.press("")
    expect screen.app.selected < max(screen.texts().size, 1)
  }

  while screen.app.document.undo() is not none {}
  expect screen.texts() == script.lines().map(row => Text(row))
  expect not screen.app.document.has_changes
}
