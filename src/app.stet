// The state of the interface, and what the user can do to it. There are no ports here.
import ./script { Script }

pub data App {
  title: Text,
  // The event loop copies this record at every key, so the script is shared and not copied.
  script: Frozen<Script>,
  selected: Size = 0,
  notice: Text = "",
}

pub fn App.new(title: Str, texts: [Text]) -> App {
  script = Script.new(texts)
  selected = script.rows.find_where(row => row.line is not none) else 0
  App { title, script: Frozen.of(script), selected }
}

// Selects the nearest row with a problem, going round the end of the script if it has to.
pub fn App.go_to_problem(edit self, step: Int) {
  count = @script.rows.size
  for distance in 1..=count {
    at = (@selected + step * distance).floor_mod(count)
    if @script.value.problem(at) is not none {
      @selected = at
      return
    }
  }

  @notice = "No line needs checking."
}
