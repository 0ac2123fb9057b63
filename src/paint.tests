// The colors of names and notes. The tests of marked words are in rules.tests.
import ./screens { Screen, style_of }

test "twelve characters have different colors, and the thirteenth has the first one's" {
  names = "A B C D E F G H I J K L M".words().list()
  var screen = Screen.of_rows(names.map(name => "{name}: Hi."))
  frame = screen.press("")
  colors = names.map(name => style_of(frame, "{name}:").color)
  expect colors[..12].all(color => colors[..12].count(other => other == color) == 1)
  expect colors[12] == colors[0]
}
