// Helpers for the tests that type at the program and read its replies, as a player would.
import ./rules { Move }
import ./session { Session }

pub fn reply_to(edit session: Session, line: Str) -> Text {
  session.respond(line) else panic("the session ended")
}

// Returns the lines of the reply, apart from the pictures of the ring.
pub fn say(edit session: Session, line: Str) -> List<Text> {
  without_pictures(reply_to(edit session, line))
}

// Types these lines, which have commas between them, and returns the lines of all the replies.
pub fn say_all(edit session: Session, lines: Str) -> List<Text> {
  var said = List<Text>()
  for line in lines.split(',') { said += say(edit session, line) }
  said
}

pub fn as_typed(move: Move) -> Text { "{move.from} {move.over}" }

// Returns the lines of a text, apart from the blank ones and the pictures of the ring.
pub fn without_pictures(text: Str) -> List<Text> {
  var lines = List<Text>(), is_picture = false
  for line in text.lines() {
    if line.ends_with("date | line -->") { is_picture = true }
    if line.is_empty() { is_picture = false } else if not is_picture { lines.push(line) }
  }

  lines
}
