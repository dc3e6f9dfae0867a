// These tests type at a session, and read its reviews.
import random
import ./display
import ./game { Game }
import ./help
import ./model { Manner }
import ./notation { parse_position }
import ./openings
import ./player { reply_to, say, say_all }
import ./review
import ./rules { Position, Team }
import ./session { Session }

// Returns the review of the whole game, without its last line, which is always the same.
fn summary(edit session: Session) -> Text {
  ending = "\nType \"review\" or \"retry\" and a move's number, to look closer or play it again.\n"
  reply_to(edit session, "review").strip_suffix(ending) else panic("no review")
}

// Returns the list that follows the board in the review of one move.
fn vaults(edit session: Session, number: Int) -> Text {
  reply = reply_to(edit session, "review {number}")
  [_, _, list] = reply.split_text("\n\n").list() else panic("no board")
  list.strip_suffix("\n") else panic("no whole line")
}

// Returns the verdict that plain minimax gives on the position after move `number`.
fn model_verdict(next: Position, number: Int, computer: Team, manner: Manner) -> Text? {
  for moves in 0..=5 {
    winner = model.winner_within(next, moves, computer, manner) else continue
    return "{if winner == next.to_move { "loses" } else { "wins" }} by move {number + moves}"
  }

  none
}

test "a review waits for the end of the game, and then needs one move's number" {
  var session = Session(openings.position(1), :red, :frog)
  for move in ["8 18", "9 1", "12 11"] {
    for line in ["review", "review 1", "review 9", "review x"] {
      expect say(edit session, line) == ["A review has to wait until the game is over."]
    }

    expect say(edit session, "review 1 2") == [help.hint]
    _ = say(edit session, move)
  }

  for word in ["0", "7", "-1", "x"] {
    expect say(edit session, "review {word}") == ["The moves are numbered from 1 to 6."]
  }

  expect say(edit session, "review 1 2") == [help.hint]
  _ = say(edit session, each("undo", "retry 5", "new"))
  expect say(edit session, "review") == ["A review has to wait until the game is over."]
}

test "a review changes nothing" {
  var session = Session(openings.position(1), :red, :frog)
  _ = say_all(edit session, "8 18, 9 1, 12 11")
  before = copy session
  _ = say(edit session, each("review", "review 3", "review 6", "review 7"))
  expect session == before
}

test "a review shows the move that lost the game" {
  var session = Session(openings.position(1), :red, :frog)
  _ = say_all(edit session, "8 18, 9 1, 12 11")
  expect summary(edit session) == """
    1. Green: 8 over 18 to 9, +1 lap  (unknown)
    2. Red: 18 over 16 to 14, +2 laps  (unknown)
    3. Green: 9 over 1 to 12, +1 lap  (loses by move 6)
       Vaults not known to lose: 6 of 18.
    4. Red: 14 over 3 to 11, +1 lap  (wins by move 6)
    5. Green: 12 over 11 to 10, +2 laps, capture  (loses by move 6)
    6. Red: 11 over 10 to 9, +2 laps  (wins by move 6)
    Red wins, with a frog that went around the world 5 times!
    """

  expect vaults(edit session, 3) == """
      1 over 7 to 13  (loses by move 6)
      1 over 9 to 17  (loses by move 6)
      1 over 10 to 0, +1 lap  (loses by move 6)
      1 over 14 to 8, +1 lap  (loses by move 8)
      1 over 16 to 12, +1 lap  (unknown)
      5 over 9 to 13  (unknown)
      5 over 10 to 15  (unknown)
      5 over 14 to 4, +1 lap  (loses by move 6)
      5 over 16 to 8, +1 lap  (loses by move 8)
      9 over 1 to 12, +1 lap  (loses by move 6)  <- played
      9 over 10 to 11  (loses by move 6)
      9 over 14 to 0, +1 lap  (loses by move 6)
      9 over 16 to 4, +1 lap  (unknown)
      16 over 5 to 13, +1 lap  (loses by move 6)
      16 over 7 to 17, +1 lap  (unknown)
      16 over 9 to 2, +2 laps  (loses by move 6)
      16 over 10 to 4, +2 laps  (loses by move 6)
      16 over 14 to 12, +2 laps  (unknown)
    """
}

test "a review shows a win that was let slip, and looks six moves ahead at the lowest level too" {
  var session = Session(openings.position(4), :red, :tadpole)
  _ = say_all(edit session, "15 4, 12 4, 15 14, 0 13, 7 4, 4 1")
  expect summary(edit session) == """
    1. Green: 15 over 4 to 12, +1 lap  (unknown)
    2. Red: 10 over 8 to 6, +2 laps  (unknown)
    3. Green: 12 over 4 to 15, +1 lap  (unknown)
    4. Red: 6 over 0 to 13, +1 lap  (unknown)
    5. Green: 15 over 14 to 13, +2 laps, capture  (unknown)
    6. Red: 2 over 17 to 13, +1 lap, capture  (unknown)
    7. Green: 0 over 13 to 7, +1 lap  (loses by move 12)
       Vaults not known to lose: 9 of 13.
    8. Red: 13 over 7 to 1, +2 laps  (loses by move 11)
       Vaults known to win: 1 of 13.
    9. Green: 7 over 4 to 1, +2 laps, capture  (wins by move 13)
    10. Red: 14 over 17 to 1, +1 lap, capture  (loses by move 11)
    11. Green: 4 over 1 to 17, +1 lap, capture  (wins by move 11)
    Green wins, since Red is down to one frog!
    """

  expect vaults(edit session, 8) == """
      13 over 7 to 1, +2 laps  (loses by move 11)  <- played
      13 over 8 to 3, +2 laps  (wins by move 12)
      13 over 14 to 15  (unknown)
      13 over 17 to 2, +1 lap  (unknown)
      14 over 7 to 0, +2 laps  (loses by move 13)
      14 over 8 to 2, +2 laps  (unknown)
      14 over 13 to 12, +2 laps  (unknown)
      14 over 17 to 1, +1 lap  (loses by move 11)
      17 over 4 to 10, +1 lap  (loses by move 13)
      17 over 7 to 16, +1 lap  (unknown)
      17 over 8 to 18, +1 lap  (unknown)
      17 over 13 to 9, +2 laps  (unknown)
      17 over 14 to 11, +2 laps  (unknown)
    """

  expect vaults(edit session, 11) == """
      4 over 1 to 17, +1 lap, capture  (wins by move 11)  <- played
      4 over 8 to 12  (loses by move 16)
      4 over 17 to 11, +1 lap  (unknown)
      8 over 1 to 13, +1 lap  (loses by move 12)
      8 over 4 to 0, +2 laps  (loses by move 12)
      8 over 17 to 7, +1 lap  (loses by move 12)
    """
}

test "a review counts the computer's announcement, where six moves show nothing" {
  var session = Session(openings.position(5), :red, :frog)
  _ = say_all(edit session, "15 2, 8 2, 14 15, 15 16, 2 1, 0 17")
  expect summary(edit session) == """
    1. Green: 15 over 2 to 8, +1 lap  (unknown)
    2. Red: 11 over 8 to 5, +2 laps  (unknown)
    3. Green: 8 over 2 to 15, +1 lap  (unknown)
    4. Red: 18 over 17 to 16, +2 laps  (unknown)
    5. Green: 14 over 15 to 16, capture  (loses by move 12)
    6. Red: 5 over 1 to 16, +1 lap, capture  (wins by move 12)
    7. Green: 15 over 16 to 17, capture  (loses by move 12)
    8. Red: 4 over 1 to 17, +1 lap, capture  (wins by move 12)
    9. Green: 2 over 1 to 0, +2 laps  (loses by move 12)
    10. Red: 16 over 0 to 3, +1 lap  (wins by move 12)
    11. Green: 0 over 17 to 15, +1 lap  (loses by move 12)
    12. Red: 3 over 1 to 18, +1 lap  (wins by move 12)
    Red wins, with a frog that went around the world 5 times!
    """
}

test "a review counts an announcement that a hunt made" {
  set_time_limit(120s)
  var session = Session(openings.position(2), :red, :frog)
  _ = say_all(edit session, "8 5, hunt, 9 5, 0 1, 18 1, 3 0, 1 7")
  expect summary(edit session) == """
    1. Green: 8 over 5 to 2, +2 laps  (unknown)
    2. Red: 15 over 18 to 2, +1 lap, capture  (wins by move 12)
    3. Green: 9 over 5 to 1, +2 laps  (loses by move 12)
    4. Red: 6 over 0 to 13, +1 lap  (wins by move 12)
    5. Green: 0 over 1 to 2, capture  (loses by move 12)
    6. Red: 5 over 13 to 2, +1 lap, capture  (wins by move 12)
    7. Green: 18 over 1 to 3, +1 lap  (loses by move 12)
    8. Red: 2 over 1 to 0, +2 laps  (wins by move 12)
    9. Green: 3 over 0 to 16, +1 lap  (loses by move 12)
    10. Red: 0 over 13 to 7, +1 lap  (wins by move 12)
    11. Green: 1 over 7 to 13, capture  (loses by move 12)
    12. Red: 7 over 13 to 0, +1 lap  (wins by move 12)
    Red wins, with a frog that went around the world 5 times!
    """

  expect vaults(edit session, 3) == """
      0 over 2 to 4  (loses by move 6)
      0 over 5 to 10  (loses by move 6)
      0 over 6 to 12  (loses by move 6)
      0 over 18 to 17, +1 lap  (loses by move 6)
      9 over 0 to 10, +1 lap  (loses by move 8)
      9 over 2 to 14, +1 lap, capture  (loses by move 12)
      9 over 5 to 1, +2 laps  (loses by move 12)  <- played
      9 over 6 to 3, +2 laps  (loses by move 6)
      9 over 18 to 8, +1 lap  (loses by move 6)
      18 over 0 to 1, +1 lap  (loses by move 12)
      18 over 2 to 5, +1 lap, capture  (loses by move 6)
      18 over 5 to 11, +1 lap  (loses by move 6)
      18 over 6 to 13, +1 lap  (loses by move 6)
      18 over 14 to 10, +2 laps  (loses by move 12)
    """
}

test "a game between two people can be reviewed" {
  set_time_limit(120s)
  var session = Session(openings.position(2), none, :frog)
  _ = say_all(edit session, "8 9, 6 5, 9 5, hunt, 4 1, 0 18, 14 17, 10 15, 5 1, 1 18")
  expect summary(edit session) == """
    1. Green: 8 over 9 to 10  (unknown)
    2. Red: 6 over 5 to 4, +2 laps  (unknown)
    3. Green: 9 over 5 to 1, +2 laps  (loses by move 8)
       Vaults not known to lose: 7 of 16.
    4. Red: 4 over 1 to 17, +1 lap  (unknown)
       Vaults known to win: 1 of 18.
    5. Green: 0 over 18 to 17, +1 lap, capture  (unknown)
    6. Red: 14 over 17 to 1, +1 lap, capture  (loses by move 9)
    7. Green: 10 over 15 to 1, +1 lap, capture  (unknown)
       Vaults known to win: 2 of 15.
    8. Red: 5 over 1 to 16, +1 lap  (loses by move 9)
    9. Green: 1 over 18 to 16, +1 lap, capture  (wins by move 9)
    Green wins, since Red is down to one frog!
    """
}

test "a review counts an announcement that came before the first move" {
  var session = Session(parse_position("2 5 9 / 3 6 18"), :green, :frog)
  _ = session.greet()
  _ = say_all(edit session, "18 2, 5 6, 6 2")
  expect summary(edit session) == """
    1. Green: 9 over 6 to 3, +2 laps, capture  (wins by move 7)
    2. Red: 18 over 2 to 5, +1 lap, capture  (loses by move 7)
    3. Green: 3 over 2 to 1, +2 laps  (wins by move 7)
    4. Red: 5 over 6 to 7  (loses by move 7)
    5. Green: 1 over 2 to 3  (wins by move 7)
    6. Red: 6 over 2 to 17, +1 lap  (loses by move 7)
    7. Green: 3 over 2 to 1, +2 laps  (wins by move 7)
    Green wins, with a frog that went around the world 6 times!
    """

  expect vaults(edit session, 1) == """
      2 over 3 to 4  (loses by move 4)
      2 over 5 to 8  (unknown)
      2 over 6 to 10  (unknown)
      2 over 9 to 16  (loses by move 4)
      2 over 18 to 15, +1 lap  (unknown)
      5 over 2 to 18, +1 lap, capture  (unknown)
      5 over 3 to 1, +2 laps  (loses by move 6)
      5 over 6 to 7  (unknown)
      5 over 9 to 13  (unknown)
      5 over 18 to 12, +1 lap  (unknown)
      9 over 2 to 14, +1 lap  (unknown)
      9 over 3 to 16, +1 lap  (unknown)
      9 over 5 to 1, +2 laps  (unknown)
      9 over 6 to 3, +2 laps, capture  (wins by move 7)  <- played
      9 over 18 to 8, +1 lap  (unknown)
    """
}

test "the review of a move starts with its board, laid out as in a proof" {
  var session = Session(openings.position(1), :red, :frog)
  _ = say_all(edit session, "8 18, 9 1, 12 11")
  (heading, _) = reply_to(edit session, "proof").cut_text("Red wins by move 6.")
  expect heading.starts_with("Before move 6:\n\n")
  expect reply_to(edit session, "review 6") == "{heading}{vaults(edit session, 6)}\n"
}

test "a review doesn't count moves and announcements that were taken back" {
  detour = each("8 5, undo", "8 5, retry 1", "8 5, new", "8 18, 9 1, 12 11, review, retry 1")
  var direct = Session(openings.position(1), :red, :frog)
  _ = say_all(edit direct, "8 18, 9 1, 12 11")
  var session = Session(openings.position(1), :red, :frog)
  _ = say_all(edit session, "{detour}, 8 18, 9 1, 12 11")
  expect summary(edit session) == summary(edit direct)
  expect vaults(edit session, 1) == vaults(edit direct, 1)
}

test "a game that the computer won at once has a review, and nothing to retry" {
  var session = Session(parse_position("1 2 / 4 7"), :green, :frog)
  _ = session.greet()
  expect summary(edit session) == """
    1. Green: 1 over 4 to 7, capture  (wins by move 1)
    Green wins, since Red is down to one frog!
    """

  expect reply_to(edit session, "retry 1") == "There's no move of yours to take back.\n"
}

test "a move wins if the only answer is a capture that a gentle computer isn't allowed" {
  var session = Session(openings.position(2), :red, :frog, is_gentle: true)
  _ = say_all(edit session, "8 0, 18 11, 11 9, 7 5")
  expect summary(edit session).contains("\n5. Green: 11 over 9 to 7, +2 laps  (wins by move 7)\n")
}

test "the captures that a gentle computer wasn't allowed are neither counted nor listed" {
  var session = Session(openings.position(4), :red, :tadpole, is_gentle: true)
  _ = say_all(edit session, "0 14, 9 8, 7 4")
  expect summary(edit session) == """
    1. Green: 0 over 14 to 9, +1 lap  (unknown)
    2. Red: 10 over 9 to 8, +2 laps, capture  (loses by move 5)
       Vaults not known to lose: 15 of 24.
    3. Green: 9 over 8 to 7, +2 laps  (wins by move 5)
    4. Red: 8 over 4 to 0, +2 laps  (loses by move 5)
    5. Green: 7 over 4 to 1, +2 laps  (wins by move 5)
    Green wins, with a frog that went around the world 5 times!
    """

  expect vaults(edit session, 4) == """
      2 over 4 to 6  (loses by move 5)
      2 over 7 to 12  (loses by move 5)
      2 over 15 to 9, +1 lap  (loses by move 5)
      2 over 17 to 13, +1 lap  (loses by move 5)
      8 over 4 to 0, +2 laps  (loses by move 5)  <- played
      8 over 7 to 6, +2 laps  (loses by move 5)
      8 over 14 to 1, +1 lap  (loses by move 5)
      8 over 15 to 3, +1 lap  (loses by move 5)
      14 over 2 to 9, +1 lap  (loses by move 5)
      14 over 4 to 13, +1 lap  (loses by move 5)
      14 over 7 to 0, +2 laps  (loses by move 5)
      14 over 15 to 16  (loses by move 5)
      14 over 17 to 1, +1 lap  (loses by move 5)
      17 over 2 to 6, +1 lap  (loses by move 5)
      17 over 4 to 10, +1 lap  (loses by move 5)
      17 over 7 to 16, +1 lap  (loses by move 5)
      17 over 8 to 18, +1 lap  (loses by move 5)
      17 over 14 to 11, +2 laps  (loses by move 5)
      17 over 15 to 13, +2 laps  (loses by move 5)
    """
}

test "a gentle game's review lists the vaults that were open, and judges them as minimax does" {
  set_time_limit(120s)
  computer = each(Team.all)
  var left_out = 0, changed = 0
  for seed in 0..8 {
    var game = Game(model.random_position(seed, quiet_moves: 3), computer, is_gentle: true)
    var rng = random.new(seed)
    while rng.choice(game.position.moves()) is some(move) {
      if game.is_computers_turn() { _ = game.play_computer(:tadpole) } else { game.play(move) }
    }

    var manner = Manner.gentle
    for index, played in game.record {
      (number, position) = (index + 1, played.position)
      is_computers = position.to_move == computer
      listed = review.one_move(game, number)
        .lines()
        .filter(line => line.contains(" over "))
        .map(line => "{line}")
      var open = 0
      for vault in position.moves() {
        captures = position.ring[vault.landing()] is not none
        if is_computers and captures and manner == :held_back {
          left_out += 1
          continue
        }

        next = position.after(vault)
        verdict = model_verdict(
          next,
          number,
          computer,
          if is_computers { manner.after(captures) } else { manner },
        )
        if changed < 5 and verdict != model_verdict(next, number, computer, :free) { changed += 1 }

        line = listed[open].trim_suffix("  <- played")
        start = "  {display.move_text(position, vault)}  ("
        open += 1
        if verdict is none and game.announcement() is some(announced) {
          side = if is_computers { "wins" } else { "loses" }
          if line == "{start}{side} by move {announced.deadline()})" { continue }
        }

        expect line == "{start}{verdict else "unknown"})"
      }

      expect listed.size == open
      if is_computers {
        manner = manner.after(position.ring[played.move.landing()] is not none)
      }
    }
  }

  expect left_out > 0 and changed >= 5
}
