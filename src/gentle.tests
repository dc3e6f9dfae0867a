// These tests type at a session with a gentle computer.
import ./notation { parse_position }
import ./openings
import ./player { as_typed, say }
import ./session { Session }

// Green can force a win from here, but only by capturing twice running against some defenses.
fn gentle_green() -> Session {
  start = parse_position("2+2 11+1 12+2 15+2 / 16+2 17+3 18+1")
  Session(start, :green, :frog, is_gentle: true)
}

// Green captures on its first move, and can then win by move 3 without capturing again.
fn after_a_gentle_capture() -> Session {
  start = parse_position("16+1 1+1 7+2 / 9+2 10+3 14+0 13+1")
  var session = Session(start, :green, :tadpole, is_gentle: true)
  expect session.greet()
    .contains("(stopped after 307 positions).\n1. Green: 16 over 13 to 10, +2 laps, capture\n")
  session
}

test "a gentle computer stays gentle in another opening" {
  var session = Session(openings.position(2), :red, :tadpole, is_gentle: true)
  _ = say(edit session, "new 1")
  expect session == Session(openings.position(1), :red, :tadpole, is_gentle: true)
}

test "neither a gentle computer nor a hunt names a win that it couldn't deliver" {
  var session = gentle_green()
  expect session.greet()
    .contains("\nGreen's hunt for a forced win: unknown (stopped after 1,117 positions).\n")
  expect say(edit session, "hunt")
    == ["The hunt for a forced win: unknown (stopped after 932 positions)."]
  expect say(edit session, "proof") == ["No forced win has been found in this game."]

  // 11 over 18 would now capture again, and win.
  expect say(edit session, "16 11") == [
    "2. Red: 16 over 11 to 6, +2 laps",
    "Green's hunt for a forced win: unknown (stopped after 47 positions).",
    "3. Green: 2 over 6 to 10",
    "Red to move.",
  ]
}

test "a gentle computer announces a win that it can deliver, even just after a capture" {
  var session = gentle_green()
  expect session.greet().contains("\n1. Green: 15 over 16 to 17, capture\n")
  expect say(edit session, "16 2")[1..3] == [
    "Green announces a forced win, by move 5 at the latest.",
    "3. Green: 11 over 7 to 3, +2 laps",
  ]
}

test "a gentle computer looks past a rough plan, and announces a gentle one" {
  start = parse_position("4 6+1 1 / 2+1 15+1 3+1")
  var session = Session(start, :green, :bullfrog, is_gentle: true)
  expect session.greet()
    .contains("\nGreen announces a forced win, by move 3 at the latest.\n1. Green: 6 over 4 to 2, ")
  expect say(edit session, "3 1")[1..3] == [
    "3. Green: 2 over 1 to 0, +2 laps",
    "Green wins, with a frog that went around the world 5 times!",
  ]
}

test "a gentle computer looks past a rough plan just after a capture" {
  var session = after_a_gentle_capture()
  expect say(edit session, "14 9")[1..3] == [
    "Green announces a forced win, by move 3 at the latest.",
    "3. Green: 10 over 9 to 8, +2 laps",
  ]
}

test "a hunt on the player's turn looks past a gentle computer's rough plan" {
  var session = after_a_gentle_capture()
  expect say(edit session, "hunt") == [
    "Green can force a win by move 3. Type \"proof\" to see how.",
    "Green announces a forced win, by move 3 at the latest.",
  ]
  expect say(edit session, "9 1")[1] == "3. Green: 10 over 7 to 4, +2 laps"
}

test "a review leaves out the capture that a gentle computer passed up" {
  var session = gentle_green()
  _ = session.greet()
  _ = say(edit session, "16 11")
  while session.game.position.moves().last() is some(move) { _ = say(edit session, as_typed(move)) }
  listed = say(edit session, "review 3")
  expect listed.any(line => line.starts_with("  2 over 6 to 10  ("))
  expect not listed.any(line => line.contains("capture"))
}
