// The script's file.
import io

// A file that doesn't exist yet is an empty script.
pub fn load(path: Path) -> List<Text> {
  text = io.read_text(path) catch io.Error { reason: :missing, .. } { "" }
  text.lines().map(row => Text(row))
}
