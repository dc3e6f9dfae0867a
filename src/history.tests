// These tests type at a session, and go back by `undo` and `retry`.
import ./help
import ./notation { parse_position }
import ./openings
import ./player { against_red, as_typed, lost_for_green, reply_to, say, say_all }
import ./rules { Team }
import ./session { Session }

test "undo keeps what a hunt announced before the move, and takes back what it announced after" {
  set_time_limit(120s)
  var session = Session(openings.position(2), :red, :frog)
  _ = say_all(edit session, "8 5, hunt")
  for _ in 0..2 {
    expect say(edit session, "9 5")
      == ["3. Green: 9 over 5 to 1, +2 laps", "4. Red: 6 over 0 to 13, +1 lap", "Green to move."]
    _ = say(edit session, "undo")
  }

  _ = say(edit session, "undo")
  expect say(edit session, "proof") == ["No forced win has been found in this game."]
  _ = say(edit session, "8 5")
  expect say(edit session, "9 5")[1..3] == [
    "Red's hunt for a forced win: unknown (stopped after 20,001 positions).",
    "4. Red: 2 over 1 to 0, +2 laps, capture",
  ]
}

test "undo takes back a blunder, along with the announcement that it led to" {
  var session = against_red("1 2 / 17 18+4")
  expect say(edit session, "undo") == ["There's no move of yours to take back."]
  expect say(edit session, "1 2").has("Red announces a forced win, by move 2 at the latest.")
  expect say(edit session, "2 3") == ["The game is over."]
  expect say(edit session, "undo") == ["Green to move."]
  expect session == against_red("1 2 / 17 18+4")
}

test "undo keeps a win that was found before the move, and drops one that was found after it" {
  var session = Session(parse_position("2 5 9 / 3 6 18"), none, :frog)
  _ = say(edit session, "hunt")
  first_proof = say(edit session, "proof")
  expect first_proof[0] == "Before move 1:"

  _ = say_all(edit session, "2 3, hunt")
  expect say(edit session, "proof")[0] == "Before move 2:"
  _ = say(edit session, "undo")
  expect say(edit session, "proof") == first_proof
}

test "undo takes back one move at a time, whatever was asked in between" {
  var session = Session(parse_position("2 5 9 / 3 6 18"), none, :frog)
  var earlier = List<Session>()
  for move in ["9 6", "18 2", "3 2", "5 6"] {
    _ = say_all(edit session, "hunt, proof, moves, board")
    earlier.push(session)
    _ = say(edit session, move)
  }

  expect session.game.moves_played() == 4
  while earlier.pop() is some(expected) {
    _ = say(edit session, "undo")
    expect session == expected
  }
}

test "undo keeps an announcement that was made before the move" {
  var session = Session(parse_position("2 5 9 / 3 6 18"), :green, :frog)
  _ = session.greet()
  announced = copy session
  _ = say(edit session, as_typed(each(announced.game.position.moves())))
  _ = say(edit session, "undo")
  expect session == announced
  expect say(edit session, "proof")[1].starts_with("Green wins by move 7. ")
}

test "a retry goes back to just before a move, and forgets the win that came after it" {
  var session = Session(openings.position(1), :red, :frog)
  _ = say(edit session, "8 18")
  var before = copy session
  _ = say_all(edit session, "9 1, 12 11")
  expect session.game.position.is_over()
  expect reply_to(edit session, each("retry 3", " RETRY  03 ", "retry +3"))
    == reply_to(edit before, "board")
  expect session == before
  expect say(edit session, "proof") == ["No forced win has been found in this game."]
}

test "a retry keeps what a hunt announced before the move" {
  var session = Session(parse_position(lost_for_green), :red, :tadpole)
  _ = say_all(edit session, "hunt, 10 12, 12 5")
  expect say(edit session, "retry 1") == ["Green to move."]
  expect say(edit session, "10 12")
    == ["1. Green: 10 over 12 to 14", "2. Red: 17 over 11 to 5, +2 laps", "Green to move."]
}

test "a retry does and prints what enough undos would, for any move that a person made" {
  computer = each<Team?>(:green, :red, none)
  var session = Session(openings.position(each(1..=8)), computer, :tadpole)
  _ = session.greet()
  var numbers = List<Int>()
  while session.game.position.moves().last() is some(move) {
    numbers.push(session.game.moves_played() + 1)
    _ = say(edit session, as_typed(move))

    var undone = copy session
    for number in reverse numbers {
      var retried = copy session
      expect retried.respond("retry {number}") == undone.respond("undo")
      expect retried == undone
    }
  }
}

test "a refused retry gets the first reason that fits, and changes nothing" {
  var session = Session(openings.position(1), :green, :tadpole)
  _ = session.greet()
  var before = copy session
  for word in ["1", "2", "x"] {
    expect say(edit session, "retry {word}") == ["There's no move of yours to take back."]
  }

  expect say(edit session, "retry") == [help.hint] and say(edit session, "retry 1 2") == [help.hint]
  expect session == before

  _ = say(edit session, "3 7")
  before = session
  for word in ["0", "4", "-1", "x", "2.", "99999999999999999999"] {
    expect say(edit session, "retry {word}") == ["The moves are numbered from 1 to 3."]
  }

  expect say(edit session, "retry 1") == ["Move 1 was the computer's."]
  expect say(edit session, "retry 3") == ["Move 3 was the computer's."]
  expect say(edit session, "retry") == [help.hint] and say(edit session, "retry 2 2") == [help.hint]
  expect session == before
}
