// These tests type at a session, and check which win `proof` shows, and from which board.
import ./notation { parse_position }
import ./openings
import ./player { against_red, lost_for_green, say, say_all }
import ./session { Session }

test "in the middle of a game, a hunt and its proof count moves from the start" {
  var session = Session(parse_position("1 2 / 17 18+4"), none, :frog)
  _ = say_all(edit session, "1 2, 17 18")
  expect say(edit session, "hunt") == ["Red can force a win by move 4. Type \"proof\" to see how."]

  shown = say(edit session, "proof")
  expect shown[0] == "Before move 3:" and shown[1].starts_with("Red wins by move 4. ")
  expect shown[2].starts_with("  3. Green: ") and shown[3].starts_with("  4. Red: ")
}

test "in the middle of a game, the proof of an announcement names the same move as it did" {
  var session = against_red("1 2 / 17 18+4")
  expect say(edit session, "1 2").has("Red announces a forced win, by move 2 at the latest.")
  expect say(edit session, "proof")[..3] == [
    "Before move 2:",
    "Red wins by move 2. The proof has 1 line of play.",
    "  2. Red: 18 over 2 to 5, +1 lap",
  ]
}

test "after the computer's move, proof shows the rest of the player's win from the real board" {
  var session = Session(openings.position(5), :red, :frog)
  _ = say_all(edit session, "15 11, 7 11")
  expect say(edit session, "15 2")[1..3]
    == ["Red has found a forced win for Green. Can you?", "6. Red: 4 over 2 to 0, +2 laps"]
  expect say(edit session, "proof") == [
    "Before move 7:",
    "Green wins by move 9. The proof has 20 lines of play.",
    "  7. Green: 8 over 2 to 15, +1 lap",
    "  8. Red: 0 over 1 to 2, capture  (longest of 20 defenses)",
    "  9. Green: 15 over 1 to 6, +1 lap",
    "  Green wins, with a frog that went around the world 5 times!",
  ]
}

test "the proof of an announcement follows the game until it's over, and so does a typed defense" {
  set_time_limit(120s)
  var session = Session(openings.position(2), :red, :frog)
  _ = say_all(edit session, "8 5, hunt")
  whole = say(edit session, "proof")
  expect whole[..2] == ["Before move 3:", "Red wins by move 12. The proof has 662 lines of play."]

  _ = say(edit session, "9 5")
  expect say(edit session, "proof 1 14")[..4] == [
    "Before move 5:",
    "Red wins by move 12. The proof has 417 lines of play.",
    "  5. Green: 1 over 14 to 8, +1 lap  (your try)",
    "  6. Red: 2 over 5 to 8, capture",
  ]

  // A poor defense brings the proof's move forward, but not the announced one.
  _ = say_all(edit session, "undo, 0 2")
  expect say(edit session, "proof") == [
    "Before move 5:",
    "Red wins by move 6. The proof has 8 lines of play.",
    "  5. Green: 9 over 2 to 14, +1 lap, capture  (longest of 8 defenses)",
    "  6. Red: 5 over 2 to 18, +1 lap, capture",
    "  Red wins, since Green is down to one frog!",
  ]
  expect say(edit session, "hunt") == ["Red can force a win by move 12. Type \"proof\" to see how."]

  _ = say(edit session, "9 2")
  expect session.game.position.is_over() and say(edit session, "proof") == whole
}

test "once the winner leaves the plan, proof starts where the win was found" {
  var session = Session(parse_position(lost_for_green), none, :frog)
  _ = say(edit session, "hunt")
  whole = say(edit session, "proof")
  expect whole[..2] == ["Before move 1:", "Red wins by move 4. The proof has 20 lines of play."]

  _ = say(edit session, "10 12")
  rest = say(edit session, "proof")
  expect rest[..3] == [
    "Before move 2:",
    "Red wins by move 4. The proof has 8 lines of play.",
    "  2. Red: 17 over 11 to 5, +2 laps",
  ]

  _ = say(edit session, "7 11")
  expect say(edit session, "proof") == whole
  _ = say(edit session, "undo")
  expect say(edit session, "proof") == rest
}

test "the computer's smaller search doesn't swap the player's quick win for a slow one" {
  set_time_limit(120s)
  var session = Session(openings.position(6), :red, :frog)
  _ = say_all(edit session, "10 0, 9 0")
  expect say(edit session, "hunt")
    == ["Green can force a win by move 11. Type \"proof\" to see how."]
  whole = say(edit session, "proof")
  expect whole[..2] == ["Before move 5:", "Green wins by move 11. The proof has 200 lines of play."]

  expect say(edit session, "0 18")[1] == "Red has found a forced win for Green. Can you?"
  expect say(edit session, "proof") == [
    "Before move 7:",
    "Green wins by move 11. The proof has 27 lines of play.",
    "  7. Green: 1 over 15 to 10, +1 lap, capture",
    "  8. Red: 6 over 10 to 14  (longest of 8 defenses)",
    "  9. Green: 17 over 10 to 3, +2 laps",
    "  10. Red: 14 over 3 to 11, +1 lap  (longest of 8 defenses)",
    "  11. Green: 10 over 3 to 15, +1 lap, capture",
    "  Green wins, since Red is down to one frog!",
  ]
  _ = say(edit session, "undo")
  expect say(edit session, "proof") == whole
}

test "a second hunt that finds a slower win keeps the quick one, and names its move" {
  set_time_limit(120s)
  var session = Session(parse_position("5+1 7 15+1 16 / 0 8+1 9 10"), none, :frog)
  _ = say_all(edit session, "hunt, 5 0")
  before = copy session

  // The search itself finds a win by move 15 here.
  expect say(edit session, "hunt")
    == ["Green can force a win by move 7. Type \"proof\" to see how."]
  expect session == before
}

test "a new win that's just as quick replaces the old one" {
  var session = Session(parse_position(lost_for_green), none, :frog)
  _ = say_all(edit session, "hunt, 10 12, hunt, 7 11")
  expect say(edit session, "proof")[..2]
    == ["Before move 2:", "Red wins by move 4. The proof has 8 lines of play."]
}
