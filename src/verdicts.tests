import ./model
import ./notation { parse_moves, parse_position }
import ./openings
import ./restraint { unrestrained }

// Plays a person's moves and the computer's answers.
fn Game.play_all(edit self, moves: Str) {
  for move in parse_moves(moves) else panic("miswritten moves") {
    @play(move)
    if @is_computers_turn() { _ = @play_computer(:frog) }
  }
}

fn verdict_on(game: Game, number: Int, from: Int, over: Int) -> Verdict {
  judge(game, number, Move { from, over })
}

test "a verdict names the soonest win that plain minimax finds within six moves, and no other" {
  set_time_limit(120s)
  var verdicts = Set<Verdict>()
  scattered = List.filled_by(40, seed => model.random_position(seed, quiet_moves: 2 * (seed % 2)))
  for position in scattered + [openings.position(2), parse_position("1+4 2 9 / 17 18+4")] {
    for vault in position.moves() {
      var expected = Verdict.unknown
      for last in 11..=16 {
        winner = model.winner_within(position.after(vault), last - 11) else continue
        expected = if winner == position.to_move { :wins(last) } else { :loses(last) }
        break
      }

      expect look_ahead(position, unrestrained, 11, vault) == expected
      verdicts.add(expected)
    }
  }

  expect verdicts
    == Set.of([:wins(11), :loses(12), :wins(13), :loses(14), :wins(15), :loses(16), :unknown])
}

test "an announcement covers the move before it, and those played or open to the player since" {
  var game = Game(openings.position(5), :red)
  game.play_all("15 2, 8 2, 14 15, 15 16, 2 1, 0 17")
  expect game.announcement()?.moves_played == 5
  expect verdict_on(game, 4, 18, 17) == :unknown
  expect verdict_on(game, 5, 14, 15) == :loses(12)
  expect verdict_on(game, 6, 5, 1) == :wins(12)
  expect verdict_on(game, 6, 17, 16) == :unknown

  // A sooner win within six moves comes first.
  expect verdict_on(game, 7, 15, 17) == :loses(10)
}

test "an announcement doesn't cover the vaults that the computer passed over" {
  var game = Game(parse_position("2 5 9 / 3 6 18"), :green)
  _ = game.play_computer(:frog)
  expect verdict_on(game, 1, 9, 6) == :wins(7)
  expect verdict_on(game, 1, 9, 5) == :unknown
}

test "an announcement doesn't cover the player's other vaults at the move before it" {
  var game = Game(openings.position(1), :red)
  game.play_all("8 5")
  expect verdict_on(game, 1, 8, 5) == :loses(14)
  expect verdict_on(game, 1, 1, 5) == :unknown
}

test "a hunt's announcement covers the computer's last move, and all of the player's next vaults" {
  set_time_limit(120s)
  var game = Game(openings.position(2), :red)
  game.play_all("8 5")
  expect verdict_on(game, 2, 15, 18) == :unknown
  _ = game.hunt(:bullfrog)
  game.play_all("9 5")
  expect verdict_on(game, 1, 8, 5) == :unknown
  expect verdict_on(game, 2, 15, 18) == :wins(12)
  expect verdict_on(game, 3, 9, 5) == :loses(12)
  expect verdict_on(game, 3, 18, 14) == :loses(12)
}
