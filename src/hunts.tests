// These tests type at a session, and read what hunts find and what the computer announces.
import ./game { Level }
import ./notation { parse_position }
import ./openings
import ./player { against_red, as_typed, lost_for_green, say, say_all }
import ./session { Session }

test "the computer admits a loss that it has proved" {
  var session = Session(parse_position("1 2 / 17 18+4"), :green, :frog)
  expect session.greet().contains("\nGreen has found a forced win for Red. Can you?\n1. Green: ")
}

test "the computer announces a win, delivers it, and shows it afterward" {
  var session = Session(parse_position("2 5 9 / 3 6 18"), :green, :frog)
  expect session.greet().contains("\nGreen announces a forced win, by move 7 at the latest.\n")
  expect say(edit session, "hunt")
    == ["Green can force a win by move 7. Type \"proof\" to see how."]

  var defenses = List<Text>(), said = List<Text>()
  while session.game.position.moves().last() is some(move) {
    typed = as_typed(move)
    said += say(edit session, typed)
    defenses.push(typed)
  }

  expect session.game.position.winner() == :green and session.game.moves_played() <= 7
  expect said.last_items(2)
    == ["Type \"proof\" to see why it was forced.", "Type \"review\" to see where the game turned."]
  expect say(edit session, "proof")[8].starts_with("  7. Green: ")

  // Given the same defense, the proof has the answers that were really played.
  replayed = say(edit session, "proof {defenses.join(", ")}")
  for line in said {
    if line.contains(". Green: ") { expect replayed.has("  {line}") }
  }
}

test "a hunt finds a win for either team, and moves no frog" {
  var session = against_red("1 2 / 17 18+4")
  expect say(edit session, "proof") == ["No forced win has been found in this game."]
  expect say(edit session, "hunt") == [
    "Red can force a win by move 2. Type \"proof\" to see how.",
    "Red announces a forced win, by move 2 at the latest.",
  ]
  expect say(edit session, "proof")[1] == "Red wins by move 2. The proof has 6 lines of play."
  expect say(edit session, "proof 1 2 3")[0].starts_with("Put commas between")
  expect session.game.position == parse_position("1 2 / 17 18+4")
  expect session.game.moves_played() == 0

  session = against_red("1 2 / 4 7")
  expect say(edit session, "hunt")
    == ["Green can force a win by move 1. Type \"proof\" to see how."]
  expect session.game.position == parse_position("1 2 / 4 7")
  expect session.game.moves_played() == 0
  expect session.game.announcement() is none
}

test "the computer delivers the win that a hunt finds for it, by the plan that proof shows" {
  set_time_limit(120s)
  var session = Session(openings.position(2), :red, :frog)
  _ = say(edit session, "8 5")
  expect say(edit session, "hunt") == [
    "Red can force a win by move 12. Type \"proof\" to see how.",
    "Red announces a forced win, by move 12 at the latest.",
  ]

  shown = say(edit session, "proof 9 5, 1 14, 18 8, 0 13, 7 5")
  said = say_all(edit session, "9 5, 1 14, 18 8, 0 13, 7 5")
  expect said.filter(line => line != "Green to move.") == [
    "3. Green: 9 over 5 to 1, +2 laps",
    "4. Red: 6 over 0 to 13, +1 lap",
    "5. Green: 1 over 14 to 8, +1 lap",
    "6. Red: 2 over 5 to 8, capture",
    "7. Green: 18 over 8 to 17, +1 lap",
    "8. Red: 8 over 13 to 18",
    "9. Green: 0 over 13 to 7, +1 lap",
    "10. Red: 14 over 13 to 12, +2 laps",
    "11. Green: 7 over 5 to 3, +2 laps",
    "12. Red: 12 over 5 to 17, +1 lap, capture",
    "Red wins, since Green is down to one frog!",
    "Type \"new\" to play again, or \"undo\" to go back.",
    "Type \"proof\" to see why it was forced.",
    "Type \"review\" to see where the game turned.",
  ]
  for line in said {
    if line.contains(". Red: ") { expect shown.has("  {line}") }
  }
}

test "a hunt announces the computer's win once, at every level" {
  var session = Session(parse_position(lost_for_green), :red, each(Level.all))
  found = "Red can force a win by move 4. Type \"proof\" to see how."
  expect say(edit session, "hunt")
    == [found, "Red announces a forced win, by move 4 at the latest."]
  expect say(edit session, "hunt") == [found]
  expect say(edit session, "10 12")
    == ["1. Green: 10 over 12 to 14", "2. Red: 17 over 11 to 5, +2 laps", "Green to move."]
  expect say(edit session, "hunt") == [found]
  expect say(edit session, "12 5") == [
    "3. Green: 12 over 5 to 17, +1 lap",
    "4. Red: 5 over 11 to 17, capture",
    "Red wins, since Green is down to one frog!",
    "Type \"new\" to play again, or \"undo\" to go back.",
    "Type \"proof\" to see why it was forced.",
    "Type \"review\" to see where the game turned.",
  ]
}

test "a hunt is no move to undo, and a new game forgets what it announced" {
  var session = Session(parse_position(lost_for_green), :red, :tadpole)
  expect say(edit session, "hunt").last() == "Red announces a forced win, by move 4 at the latest."
  expect say(edit session, "undo") == ["There's no move of yours to take back."]
  _ = say(edit session, "new")
  expect say(edit session, "10 12")[1..3] == [
    "Red's hunt for a forced win: unknown (stopped after 308 positions).",
    "2. Red: 11 over 7 to 3, +2 laps",
  ]
}

test "a hunt announces nothing when two people play" {
  var session = Session(parse_position(lost_for_green), none, :tadpole)
  expect say(edit session, "hunt") == ["Red can force a win by move 4. Type \"proof\" to see how."]
  expect say(edit session, "10 12") == ["1. Green: 10 over 12 to 14", "Red to move."]
  expect say(edit session, "11 7") == ["2. Red: 11 over 7 to 3, +2 laps", "Green to move."]
}
