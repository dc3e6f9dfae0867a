// These tests cover moves, the simple commands and new games. Other subjects have their own files.
import ./player { against_red, as_typed, say, say_all }

test "the computer answers a move, and says that its unfinished search is unknown" {
  var session = against_red("1 5 8 16 / 3 7 10 18")
  [own, remark, answer, prompt] = say(edit session, "1 OVER 5") else panic("expected four lines")
  expect own == "1. Green: 1 over 5 to 9"
  expect remark.starts_with("Red's hunt for a forced win: unknown (stopped after 20,0")
  expect answer.starts_with("2. Red: ")
  expect prompt == "Green to move."
}

test "a refused move or a stray line is explained, and costs no turn" {
  var session = against_red("1 7 / 4 12")
  expect say(edit session, "1 4") == ["1 over 4 would land on a teammate, on 7."]
  expect say(edit session, "4 1") == ["Green has no frog on 4."]
  expect say(edit session, "1 1") == ["There's no other frog on 1 to vault over."]
  expect say(edit session, each("1 19", "ribbit", "quit now")) == [help.hint]
  expect say(edit session, "  ").is_empty()
  expect session.game.moves_played() == 0
}

test "moves, board, rules and help print what they say, and change nothing" {
  var session = against_red("1 7 / 4 12")
  expect say(edit session, "moves") == [
    "  1 over 7 to 13",
    "  1 over 12 to 4, +1 lap, capture",
    "  7 over 1 to 14, +1 lap",
    "  7 over 12 to 17",
    "Green to move.",
  ]
  expect session.respond("board") == "\n{display.board(session.game.position)}\nGreen to move.\n"
  expect say(edit session, "rules")[0] == "LEAPFROG AROUND THE WORLD"
  expect say(edit session, "help")[7..9] == [
    "review   after a game, judge its moves, or every vault at one of them: review 3",
    "retry 3  go back to just before your move 3, and play on from there",
  ]
  expect say(edit session, "help").last() == "quit     leave"
  expect session == against_red("1 7 / 4 12")
}

test "two people take turns" {
  var session = Session(notation.parse_position("1 2 / 4 12"), none, :frog)
  expect say(edit session, "1 2") == ["1. Green: 1 over 2 to 3", "Red to move."]
  expect say(edit session, "4 12") == ["2. Red: 4 over 12 to 1, +1 lap", "Green to move."]
}

test "nobody moves after a win" {
  var session = against_red("1 2 / 4 7")
  expect say(edit session, "1 4")[..2]
    == ["1. Green: 1 over 4 to 7, capture", "Green wins, since Red is down to one frog!"]
  expect say(edit session, "2 4") == ["The game is over."]
}

test "a frog that wins with six laps is said to have six, in a proof too" {
  var session = against_red("7 8+4 / 1 3")
  result = "Green wins, with a frog that went around the world 6 times!"
  expect say(edit session, "hunt")
    == ["Green can force a win by move 1. Type \"proof\" to see how."]
  expect say(edit session, "8 7") == [
    "1. Green: 8 over 7 to 6, +2 laps",
    result,
    "Type \"new\" to play again, or \"undo\" to go back.",
    "Type \"review\" to see where the game turned.",
  ]
  expect say(edit session, "moves") == [result]
  expect session.respond("board") is some(board) and board.contains(" 6/5 laps ")

  session = against_red("7 8+4 / 4 5")
  _ = say(edit session, "hunt")
  expect say(edit session, "proof")[2..] == ["  1. Green: 8 over 4 to 0, +2 laps", "  {result}"]
}

test "a frog that wins with five laps is said to have five" {
  var session = Session(notation.parse_position("7 8+3 / 1 3"), none, :frog)
  expect say(edit session, "8 7")[1]
    == "Green wins, with a frog that went around the world 5 times!"
}

test "a new game keeps nothing of the old one" {
  var session = against_red("1 2 / 17 18+4")
  _ = say(edit session, "1 2")
  expect say(edit session, "new {each("0", "9", "x")}")
    == ["The openings are numbered from 1 to 8."]
  expect say(edit session, "new") == ["Green to move."]
  expect session == against_red("1 2 / 17 18+4")
  _ = say(edit session, "new 2")
  expect session == against_red("0 8 9 18 / 5 6 14 15")
}

test "a new game keeps the computer's level and team" {
  (computer, level) = (each<Team?>(:green, :red, none), each(Level.all))
  var session = Session(notation.parse_position("1 2 / 4 7"), computer, level)
  _ = session.greet()
  first = copy session
  _ = say_all(edit session, "2 1, new")
  expect session == first
}

test "another opening keeps the computer's level and team, and the next new game starts there" {
  var session = Session(openings.position(1), :green, :tadpole)
  _ = session.greet()
  said = say(edit session, "new 2")
  expect said[1].starts_with("Green's hunt for a forced win: unknown (stopped after 3")

  var fresh = Session(openings.position(2), :green, :tadpole)
  _ = fresh.greet()
  expect session == fresh
  expect say(edit session, "new") == said
}

// One line that a player might type.
type Step =
  | allowed_move(u8)
  | any_move(Move)
  | proof(List<Move>)
  | undo
  | review(u8?)
  | retry(u8)
  | new
  | noise(Text)

test "whatever is typed, the replies are whole lines and the turn comes back" (
  opening: openings.Number,
  computer: Team?,
  steps: List<Step>,
) {
  var session = Session(openings.position(opening), computer, :tadpole)
  expect session.greet().ends_with("\n")
  for step in steps {
    moves = session.game.position.moves()
    line: Text = match step {
      :allowed_move(_) if moves.is_empty() => "hunt"
      :allowed_move(index) => as_typed(moves[index % moves.size])
      :any_move(move) => as_typed(move)
      :proof(defenses) => "proof {defenses.map(as_typed).join(",")}"
      :undo => "undo"
      :review(none) => "review"
      :review(some(number)) => "review {number % (session.game.moves_played() + 2)}"
      :retry(number) => "retry {number % (session.game.moves_played() + 2)}"
      :new => "new"
      :noise(text) => "?{text}"
    }

    expect session.respond(line) is some(reply) and reply.ends_with("\n")
    expect not session.game.is_computers_turn()
  }
}
