import ./player { against_red, as_typed, lost_for_green, say, say_all }

test "the computer answers a move, and says that its unfinished search is unknown" {
  var session = against_red("1 5 8 16 / 3 7 10 18")
  [own, remark, answer, prompt] = say(edit session, "1 OVER 5") else panic("expected four lines")
  expect own == "1. Green: 1 over 5 to 9"
  expect remark.starts_with("Red's hunt for a forced win: unknown (stopped after 20,0")
  expect answer.starts_with("2. Red: ")
  expect prompt == "Green to move."
}

test "a refused move or a stray line is explained, and costs no turn" {
  var session = against_red("1 7 / 4 12")
  expect say(edit session, "1 4") == ["1 over 4 would land on a teammate, on 7."]
  expect say(edit session, "4 1") == ["Green has no frog on 4."]
  expect say(edit session, "1 1") == ["There's no other frog on 1 to vault over."]
  expect say(edit session, each("1 19", "ribbit", "quit now")) == [help.hint]
  expect say(edit session, "  ").is_empty()
  expect session.game.moves_played() == 0
}

test "moves, board, rules and help print what they say, and change nothing" {
  var session = against_red("1 7 / 4 12")
  expect say(edit session, "moves") == [
    "  1 over 7 to 13",
    "  1 over 12 to 4, +1 lap, capture",
    "  7 over 1 to 14, +1 lap",
    "  7 over 12 to 17",
    "Green to move.",
  ]
  expect session.respond("board") == "\n{display.board(session.game.position)}\nGreen to move.\n"
  expect say(edit session, "rules")[0] == "LEAPFROG AROUND THE WORLD"
  expect say(edit session, "help")[7..9] == [
    "review   after a game, judge its moves, or every vault at one of them: review 3",
    "retry 3  go back to just before your move 3, and play on from there",
  ]
  expect say(edit session, "help").last() == "quit     leave"
  expect session == against_red("1 7 / 4 12")
}

test "two people take turns" {
  var session = Session(notation.parse_position("1 2 / 4 12"), none, :frog)
  expect say(edit session, "1 2") == ["1. Green: 1 over 2 to 3", "Red to move."]
  expect say(edit session, "4 12") == ["2. Red: 4 over 12 to 1, +1 lap", "Green to move."]
}

test "nobody moves after a win" {
  var session = against_red("1 2 / 4 7")
  expect say(edit session, "1 4")[..2]
    == ["1. Green: 1 over 4 to 7, capture", "Green wins, since Red is down to one frog!"]
  expect say(edit session, "2 4") == ["The game is over."]
}

test "a frog that wins with six laps is said to have six, in a proof too" {
  var session = against_red("7 8+4 / 1 3")
  result = "Green wins, with a frog that went around the world 6 times!"
  expect say(edit session, "hunt")
    == ["Green can force a win by move 1. Type \"proof\" to see how."]
  expect say(edit session, "8 7") == [
    "1. Green: 8 over 7 to 6, +2 laps",
    result,
    "Type \"new\" to play again, or \"undo\" to go back.",
    "Type \"review\" to see where the game turned.",
  ]
  expect say(edit session, "moves") == [result]
  expect session.respond("board") is some(board) and board.contains(" 6/5 laps ")

  session = against_red("7 8+4 / 4 5")
  _ = say(edit session, "hunt")
  expect say(edit session, "proof")[2..] == ["  1. Green: 8 over 4 to 0, +2 laps", "  {result}"]
}

test "a frog that wins with five laps is said to have five" {
  var session = Session(notation.parse_position("7 8+3 / 1 3"), none, :frog)
  expect say(edit session, "8 7")[1]
    == "Green wins, with a frog that went around the world 5 times!"
}

test "undo keeps what a hunt announced before the move, and takes back what it announced after" {
  set_time_limit(120s)
  var session = Session(openings.position(2), :red, :frog)
  _ = say_all(edit session, "8 5, hunt")
  for _ in 0..2 {
    expect say(edit session, "9 5")
      == ["3. Green: 9 over 5 to 1, +2 laps", "4. Red: 6 over 0 to 13, +1 lap", "Green to move."]
    _ = say(edit session, "undo")
  }

  _ = say(edit session, "undo")
  expect say(edit session, "proof") == ["No forced win has been found in this game."]
  _ = say(edit session, "8 5")
  expect say(edit session, "9 5")[1..3] == [
    "Red's hunt for a forced win: unknown (stopped after 20,001 positions).",
    "4. Red: 2 over 1 to 0, +2 laps, capture",
  ]
}

test "undo takes back a blunder, along with the announcement that it led to" {
  var session = against_red("1 2 / 17 18+4")
  expect say(edit session, "undo") == ["There's no move of yours to take back."]
  expect say(edit session, "1 2").has("Red announces a forced win, by move 2 at the latest.")
  expect say(edit session, "2 3") == ["The game is over."]
  expect say(edit session, "undo") == ["Green to move."]
  expect session == against_red("1 2 / 17 18+4")
}

test "undo keeps a win that was found before the move, and drops one that was found after it" {
  var session = Session(notation.parse_position("2 5 9 / 3 6 18"), none, :frog)
  _ = say(edit session, "hunt")
  first_proof = say(edit session, "proof")
  expect first_proof[0] == "Before move 1:"

  _ = say_all(edit session, "2 3, hunt")
  expect say(edit session, "proof")[0] == "Before move 2:"
  _ = say(edit session, "undo")
  expect say(edit session, "proof") == first_proof
}

test "undo takes back one move at a time, whatever was asked in between" {
  var session = Session(notation.parse_position("2 5 9 / 3 6 18"), none, :frog)
  var earlier = List<Session>()
  for move in ["9 6", "18 2", "3 2", "5 6"] {
    _ = say_all(edit session, "hunt, proof, moves, board")
    earlier.push(session)
    _ = say(edit session, move)
  }

  expect session.game.moves_played() == 4
  while earlier.pop() is some(expected) {
    _ = say(edit session, "undo")
    expect session == expected
  }
}

test "undo keeps an announcement that was made before the move" {
  var session = Session(notation.parse_position("2 5 9 / 3 6 18"), :green, :frog)
  _ = session.greet()
  announced = copy session
  _ = say(edit session, as_typed(each(announced.game.position.moves())))
  _ = say(edit session, "undo")
  expect session == announced
  expect say(edit session, "proof")[1].starts_with("Green wins by move 7. ")
}

test "a retry goes back to just before a move, and forgets the win that came after it" {
  var session = Session(openings.position(1), :red, :frog)
  _ = say(edit session, "8 18")
  before = copy session
  _ = say_all(edit session, "9 1, 12 11")
  expect session.game.position.is_over()
  expect session.respond(each("retry 3", " RETRY  03 ", "retry +3")) == before.view()
  expect session == before
  expect say(edit session, "proof") == ["No forced win has been found in this game."]
}

test "a retry keeps what a hunt announced before the move" {
  var session = Session(notation.parse_position(lost_for_green), :red, :tadpole)
  _ = say_all(edit session, "hunt, 10 12, 12 5")
  expect say(edit session, "retry 1") == ["Green to move."]
  expect say(edit session, "10 12")
    == ["1. Green: 10 over 12 to 14", "2. Red: 17 over 11 to 5, +2 laps", "Green to move."]
}

test "a retry does and prints what enough undos would, for any move that a person made" {
  computer = each<Team?>(:green, :red, none)
  var session = Session(openings.position(each(1..=8)), computer, :tadpole)
  _ = session.greet()
  var numbers = List<Int>()
  while session.game.position.moves().last() is some(move) {
    numbers.push(session.game.moves_played() + 1)
    _ = say(edit session, as_typed(move))

    var undone = copy session
    for number in reverse numbers {
      var retried = copy session
      expect retried.respond("retry {number}") == undone.respond("undo")
      expect retried == undone
    }
  }
}

test "a refused retry gets the first reason that fits, and changes nothing" {
  var session = Session(openings.position(1), :green, :tadpole)
  _ = session.greet()
  var before = copy session
  for word in ["1", "2", "x"] {
    expect say(edit session, "retry {word}") == ["There's no move of yours to take back."]
  }

  expect say(edit session, "retry") == [help.hint] and say(edit session, "retry 1 2") == [help.hint]
  expect session == before

  _ = say(edit session, "3 7")
  before = session
  for word in ["0", "4", "-1", "x", "2.", "99999999999999999999"] {
    expect say(edit session, "retry {word}") == ["The moves are numbered from 1 to 3."]
  }

  expect say(edit session, "retry 1") == ["Move 1 was the computer's."]
  expect say(edit session, "retry 3") == ["Move 3 was the computer's."]
  expect say(edit session, "retry") == [help.hint] and say(edit session, "retry 2 2") == [help.hint]
  expect session == before
}

test "a review waits for the end of the game, and then needs one move's number" {
  var session = Session(openings.position(1), :red, :frog)
  for move in ["8 18", "9 1", "12 11"] {
    for line in ["review", "review 1", "review 9", "review x"] {
      expect say(edit session, line) == ["A review has to wait until the game is over."]
    }

    expect say(edit session, "review 1 2") == [help.hint]
    _ = say(edit session, move)
  }

  for word in ["0", "7", "-1", "x"] {
    expect say(edit session, "review {word}") == ["The moves are numbered from 1 to 6."]
  }

  expect say(edit session, "review 1 2") == [help.hint]
  _ = say(edit session, each("undo", "retry 5", "new"))
  expect say(edit session, "review") == ["A review has to wait until the game is over."]
}

test "a review changes nothing" {
  var session = Session(openings.position(1), :red, :frog)
  _ = say_all(edit session, "8 18, 9 1, 12 11")
  before = copy session
  _ = say(edit session, each("review", "review 3", "review 6", "review 7"))
  expect session == before
}

test "a new game keeps nothing of the old one" {
  var session = against_red("1 2 / 17 18+4")
  _ = say(edit session, "1 2")
  expect say(edit session, "new {each("0", "9", "x")}")
    == ["The openings are numbered from 1 to 8."]
  expect say(edit session, "new") == ["Green to move."]
  expect session == against_red("1 2 / 17 18+4")
  _ = say(edit session, "new 2")
  expect session == against_red("0 8 9 18 / 5 6 14 15")
}

test "a new game keeps the computer's level and team" {
  (computer, level) = (each<Team?>(:green, :red, none), each(Level.all))
  var session = Session(notation.parse_position("1 2 / 4 7"), computer, level)
  _ = session.greet()
  first = copy session
  _ = say_all(edit session, "2 1, new")
  expect session == first
}

test "another opening keeps them too, and is where the next new game starts" {
  var session = Session(openings.position(1), :green, :tadpole)
  _ = session.greet()
  said = say(edit session, "new 2")
  expect said[1].starts_with("Green's hunt for a forced win: unknown (stopped after 3")

  var fresh = Session(openings.position(2), :green, :tadpole)
  _ = fresh.greet()
  expect session == fresh
  expect say(edit session, "new") == said
}

test "a gentle computer stays gentle in another opening" {
  var session = Session(openings.position(2), :red, :tadpole, is_gentle: true)
  _ = say(edit session, "new 1")
  expect session == Session(openings.position(1), :red, :tadpole, is_gentle: true)
}

// Green can force a win from here, but only by capturing twice running against some defenses.
fn gentle_green() -> Session {
  start = notation.parse_position("2+2 11+1 12+2 15+2 / 16+2 17+3 18+1")
  Session(start, :green, :frog, is_gentle: true)
}

test "neither a gentle computer nor a hunt names a win that it couldn't deliver" {
  var session = gentle_green()
  expect session.greet()
    .contains("\nGreen's hunt for a forced win: unknown (stopped after 1,117 positions).\n")
  expect say(edit session, "hunt")
    == ["The hunt for a forced win: unknown (stopped after 932 positions)."]
  expect say(edit session, "proof") == ["No forced win has been found in this game."]

  // 11 over 18 would now capture again, and win.
  expect say(edit session, "16 11") == [
    "2. Red: 16 over 11 to 6, +2 laps",
    "Green's hunt for a forced win: unknown (stopped after 47 positions).",
    "3. Green: 2 over 6 to 10",
    "Red to move.",
  ]
}

test "a gentle computer announces a win that it can deliver, even just after a capture" {
  var session = gentle_green()
  expect session.greet().contains("\n1. Green: 15 over 16 to 17, capture\n")
  expect say(edit session, "16 2")[1..3] == [
    "Green announces a forced win, by move 5 at the latest.",
    "3. Green: 11 over 7 to 3, +2 laps",
  ]
}

test "a gentle computer looks past a rough plan, and announces a gentle one" {
  start = notation.parse_position("4 6+1 1 / 2+1 15+1 3+1")
  var session = Session(start, :green, :bullfrog, is_gentle: true)
  expect session.greet()
    .contains("\nGreen announces a forced win, by move 3 at the latest.\n1. Green: 6 over 4 to 2, ")
  expect say(edit session, "3 1")[1..3] == [
    "3. Green: 2 over 1 to 0, +2 laps",
    "Green wins, with a frog that went around the world 5 times!",
  ]
}

// Green captures on its first move, and can then win by move 3 without capturing again.
fn after_a_gentle_capture() -> Session {
  start = notation.parse_position("16+1 1+1 7+2 / 9+2 10+3 14+0 13+1")
  var session = Session(start, :green, :tadpole, is_gentle: true)
  expect session.greet()
    .contains("(stopped after 307 positions).\n1. Green: 16 over 13 to 10, +2 laps, capture\n")
  session
}

test "it does so just after a capture too" {
  var session = after_a_gentle_capture()
  expect say(edit session, "14 9")[1..3] == [
    "Green announces a forced win, by move 3 at the latest.",
    "3. Green: 10 over 9 to 8, +2 laps",
  ]
}

test "and so does a hunt, on the player's turn" {
  var session = after_a_gentle_capture()
  expect say(edit session, "hunt") == [
    "Green can force a win by move 3. Type \"proof\" to see how.",
    "Green announces a forced win, by move 3 at the latest.",
  ]
  expect say(edit session, "9 1")[1] == "3. Green: 10 over 7 to 4, +2 laps"
}

test "a review leaves out the capture that a gentle computer passed up" {
  var session = gentle_green()
  _ = session.greet()
  _ = say(edit session, "16 11")
  while session.game.position.moves().last() is some(move) { _ = say(edit session, as_typed(move)) }
  listed = say(edit session, "review 3")
  expect listed.any(line => line.starts_with("  2 over 6 to 10  ("))
  expect not listed.any(line => line.contains("capture"))
}

type Step =
  | allowed_move(u8)
  | any_move(Move)
  | proof(List<Move>)
  | undo
  | review(u8?)
  | retry(u8)
  | new
  | noise(Text)

test "whatever is typed, the replies are whole lines and the turn comes back" (
  opening: openings.Number,
  computer: Team?,
  steps: List<Step>,
) {
  var session = Session(openings.position(opening), computer, :tadpole)
  expect session.greet().ends_with("\n")
  for step in steps {
    moves = session.game.position.moves()
    line: Text = match step {
      :allowed_move(_) if moves.is_empty() => "hunt"
      :allowed_move(index) => as_typed(moves[index % moves.size])
      :any_move(move) => as_typed(move)
      :proof(defenses) => "proof {defenses.map(as_typed).join(",")}"
      :undo => "undo"
      :review(none) => "review"
      :review(some(number)) => "review {number % (session.game.moves_played() + 2)}"
      :retry(number) => "retry {number % (session.game.moves_played() + 2)}"
      :new => "new"
      :noise(text) => "?{text}"
    }

    expect session.respond(line) is some(reply) and reply.ends_with("\n")
    expect not session.game.is_computers_turn()
  }
}
