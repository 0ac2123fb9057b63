// who-said-that FILE
//
// Edits a script of speaker-labeled lines, and points out those that sound like someone else.
import cli
import io
import screen_io { ScreenIo }
import tasks
import terminal
import extra/term_ui as ui
import ./app { App }
import ./storage
import ./view

// Edits the script in FILE, and points out lines that sound like someone else in the cast.
data Options { file: cli.File }

Options is cli.Cli { file as "FILE" }

// The file is only written by a save that merges.
claim never uses files except [files.read, storage.save]

// How long the program has to finish after a signal such as SIGTERM. It stops far sooner by itself,
// and mustn't be killed before it has saved.
const time_to_stop = 10m

// How much of that it spends on keys that were waiting.
const time_for_keys = 2s
const between_looks_at_terminal = 250ms

fn save(path: Path, edit app: App) {
  claim before storage.save(_, base, ours) {
    base == (old app).document.saved.value and ours == (old app).document.texts()
  }

  claim if fails { identical(app, old app) }
  claim if succeeds {
    last storage.save returned merged
      and app.document.texts() == merged.texts
      and app.document.saved.value == merged.texts
  }

  app.note_save(storage.save(path, app.document.saved.value, app.script().texts()))
}

// A save that fails leaves the editor open, with the work still in it. So does one that leaves
// fewer rows, so that they can be brought back.
fn serve_request(path: Path, edit app: App) {
  claim before ui.quit() { (old app).request == :quit or save returned _ }
  claim if app.document.texts().size < (old app).document.texts().size { ui.quit never called }

  request = app.request.take() else return
  if request is :save | :save_and_quit {
    row_count = app.script().rows.size

    // A save that a signal cut short might have been written without our knowing.
    as_cleanup(() => save(path, edit app)) catch e {
      app.notice = "Not saved: {e}"
      return
    }

    if app.script().rows.size < row_count { return }
  }

  if request is :save_and_quit | :quit { ui.quit() }
}

// `ui.run` handles every key that it has read before it heeds a signal, however long they take.
fn stop_when_due(edit app: App) {
  if app.stopping is none and not tasks.yield_now() {
    app.stopping = :by(Clock.monotonic() + time_for_keys)
  }

  if app.stopping is some(:by(time)) and Clock.monotonic() >= time { app.stopping = :now }
  if app.stopping == :now { ui.quit() }
}

// A terminal that's closed doesn't always send a signal.
fn wait_for_lost_terminal() {
  while Terminal.is_terminal(:output) and tasks.sleep(between_looks_at_terminal) is :woke {}
}

// Takes over the terminal, runs the view until it ends, and then puts the terminal back.
fn run_on_screen(path: Path, edit app: App) -> ui.Ending {
  options = ui.Options { theme: view.theme }
  (ending, received) = terminal.full_screen(time_to_stop, screen => with ScreenIo = screen.io() {
    tasks.cancel_when(() => {
      ui.run(edit app, options, (edit draft, edit provider) => with ui.View = edit provider {
        view.show(edit draft)
        serve_request(path, edit draft)
        stop_when_due(edit draft)
      })
    }, wait_for_lost_terminal)
  })

  // If a signal stopped the program, it exits by that signal once main has returned.
  if received is some(signal) { Signals.exit_with_signal(signal) }
  if app.stopping == :now { :interrupted } else { ending }
}

fn main() -> u8 {
  options = cli.read<Options>("who-said-that") catch e { return cli.report(e) }
  path = options.file.path()
  texts = storage.load(path) catch e { return io.report(1, "who-said-that: {e}") }

  var app = App.new(path.display(), texts)
  ending = run_on_screen(path, edit app) catch e {
    return io.report(1, "who-said-that: can't use the terminal: {e}")
  }

  // If a signal or a lost terminal ended it, there's nobody to ask.
  if ending is :interrupted {
    app.interrupt_draft()
    if app.document.has_changes {
      save(path, edit app) catch e {
        for text in app.script().texts() { Console.print(text) }
        return io.report(1, "who-said-that: can't save the script, so it's printed above: {e}")
      }
    }
  }

  // The screen may have closed before the user could read this there.
  if app.flagged_notice() is some(notice) { io.print_error(notice) }
  if ending is :quit { 0 } else { 1 }
}
