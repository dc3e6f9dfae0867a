import ./notation { parse_position }
import ./proof_search

// Returns what's shown below the board, for a race that Green has lost after six moves.
fn lines_shown(defenses: [Move]) -> List<Text> {
  :forced(win) =
    proof_search.hunt(parse_position("1 2 / 17 18+4"), 1000).finding else panic("no win")
  text = show(DatedWin { win, moves_played: 6 }, defenses)
  rest =
    text.strip_prefix("Before move 7:\n\n{display.board(win.position)}\n") else panic("no board")
  rest.lines().map(line => copy line)
}

test "a forced win is shown to its end" {
  expect lines_shown([]) == [
    "Red wins by move 8. The proof has 6 lines of play.",
    "  7. Green: 1 over 2 to 3  (longest of 6 defenses)",
    "  8. Red: 18 over 2 to 5, +1 lap",
    "  Red wins, with a frog that went around the world 5 times!",
  ]
}

test "the player's own defense is answered" {
  expect lines_shown([Move { from: 2, over: 1 }, Move { from: 0, over: 1 }])[1..] == [
    "  7. Green: 2 over 1 to 0, +2 laps  (your try)",
    "  8. Red: 17 over 18 to 0, +1 lap, capture",
    "  Red wins, since Green is down to one frog!",
    "The game ended before the rest of your defense.",
  ]
}

test "a defense has to obey the rules" {
  expect lines_shown([Move { from: 5, over: 1 }])[1..] == ["Green has no frog on 5."]
}
