// Helpers for the tests that type at the program and read its replies, as a player would.
import ./notation { parse_position }
import ./rules { Move, Position }
import ./session { Session }

// Red can force a win by move 4, which the tadpole doesn't find by itself.
pub const lost_for_green = "10 12 / 7+1 11+2 17+2"

pub fn against_red(position: Str) -> Session { Session(parse_position(position), :red, :frog) }

pub fn reply_to(edit session: Session, line: Str) -> Text {
  session.respond(line) else panic("the session ended")
}

// Returns the lines of the reply, apart from the pictures of the ring.
pub fn say(edit session: Session, line: Str) -> List<Text> {
  without_pictures(reply_to(edit session, line))
}

// Types these lines, which have commas between them, and returns the lines of all the replies.
pub fn say_all(edit session: Session, lines: Str) -> List<Text> {
  var said = List<Text>()
  for line in lines.split(',') { said += say(edit session, line) }
  said
}

pub fn as_typed(move: Move) -> Text { "{move.from} {move.over}" }

// Returns the lines of a text, apart from the blank ones and the pictures of the ring.
pub fn without_pictures(text: Str) -> List<Text> {
  var lines = List<Text>(), is_picture = false
  for line in text.lines() {
    if line.ends_with("date | line -->") { is_picture = true }
    if line.is_empty() { is_picture = false } else if not is_picture { lines.push(line) }
  }

  lines
}

pub fn number_in(word: Str) -> Int {
  word.trim_chars(ascii_set(".,")).to_int() else panic("no number")
}

// Keeps a board of its own, and counts the moves, from the printed text alone.
pub data Onlooker { position: Position, moves_heard: Int = 0 }

// Returns the move that a line tells of, if any. It has to be printed as the game's next one.
pub fn Onlooker.read_move(self, line: Str) -> Move? {
  [number, team, from, "over", over, "to", landing, ..] = line.words().list() else return none
  move = Move { from: number_in(from), over: number_in(over) }
  expect number == "{@moves_heard + 1}."
  expect team == if @position.to_move == :green { "Green:" } else { "Red:" }
  expect number_in(landing) == (2 * move.over - move.from).floor_mod(19)
  move
}

pub fn Onlooker.follow(edit self, move: Move) {
  @position = @position.after(move)
  @moves_heard += 1
}

// What the player types before a move, in a drawn game.
pub type Detour = nothing | hunt | undo | new
