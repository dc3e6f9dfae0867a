// Helpers for the tests that type at the program and read its replies, as a player would.

// Returns the lines of a text, apart from the blank ones and the pictures of the ring.
pub fn without_pictures(text: Str) -> List<Text> {
  var lines = List<Text>(), is_picture = false
  for line in text.lines() {
    if line.ends_with("date | line -->") { is_picture = true }
    if line.is_empty() { is_picture = false } else if not is_picture { lines.push(line) }
  }

  lines
}
