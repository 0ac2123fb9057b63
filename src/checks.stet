// Runs what may have to judge every line of the script, which takes seconds in a large one.
import cores
import ./app { App }

// The work is done on another thread, so that a signal is noticed meanwhile. It's then abandoned,
// and so are the keys behind it, since they were meant for the row that it would have selected.
pub fn run(edit app: App, check: pure fn(edit App)) {
  finished = cores.compute(() => {
    var checked = copy app
    check(edit checked)
    checked
  })

  if take finished is some(checked) { app = checked } else { app.stopping = :now }
}
