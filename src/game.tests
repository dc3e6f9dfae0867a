import ./model
import ./notation { parse_position }
import ./openings

// Tries every pair of meridians at each of the defender's turns, and returns how many games that
// made.
fn play_every_defense(game: Game, deadline: Int) -> Int {
  if game.position.is_over() {
    expect model.winner_within(game.position, 0) == game.computer
    expect game.moves_played <= deadline
    return 1
  }

  var games = 0
  for from in 0..19 {
    if game.position.ring[from] is none { continue }
    for over in 0..19 {
      var next = copy game
      next.play(Move { from, over }) catch _ { continue }
      expect next.play_computer(:tadpole).hunt is none
      games += play_every_defense(next, deadline)
    }
  }

  games
}

test "an announced win is delivered on time against every defense" {
  set_time_limit(120s)
  var games = 0, longest = 0
  for seed in 0..120 {
    position = model.random_position(seed, quiet_moves: 3)
    var game = Game(position, position.to_move)
    _ = game.play_computer(:frog)
    announced = game.announcement else continue
    games += play_every_defense(game, announced.deadline())
    longest = max(longest, announced.deadline())
  }

  expect games > 1000 and longest >= 7
}

test "so is one that a hunt finds on the defender's turn" {
  set_time_limit(120s)
  var games = 0, longest = 0
  for seed in 0..120 {
    position = model.random_position(seed, quiet_moves: 3)
    var game = Game(position, position.to_move.opponent())
    _ = game.hunt(:frog)
    announced = game.announcement else continue
    games += play_every_defense(game, announced.deadline())
    longest = max(longest, announced.deadline())
  }

  expect games > 1000 and longest >= 6
}

test "the computer announces nothing when its search is unfinished" {
  var game = Game(parse_position("1 5 8 16 / 3 7 10 18"), :green)
  expect game.play_computer(:tadpole).hunt?.verdict is some(:unknown)
  expect game.announcement is none and game.moves_played == 1
}

test "the computer announces nothing when the forced win is its opponent's" {
  var game = Game(parse_position("1 2 / 17 18+4"), :green)
  expect game.play_computer(:frog).hunt?.verdict is some(:forced(win)) and win.winner == :red
  expect game.announcement is none and game.moves_played == 1
}

test "the record has both teams' moves, with the positions that they were played from" {
  start = openings.position(1)
  first = Move { from: 1, over: 5 }
  var game = Game(start, :red)
  game.play(first)
  answer = game.play_computer(:tadpole).move
  expect game.record == [
    PlayedMove { position: start, move: first },
    PlayedMove { position: start.after(first), move: answer },
  ]
}

test "a refused move leaves the game as it was" {
  start = Game(parse_position("1 7 / 4 12"), :red)
  var game = copy start
  expect game.play(Move { from: 1, over: 4 }) fails :lands_on_teammate
  expect game == start
}

test "with no forced win, the computer looks as far ahead as its level says" {
  (level, depth) = each((Level.tadpole, 1), (Level.frog, 3))
  position = openings.position(each(1..=4))
  var game = Game(position, :green)
  expect game.play_computer(level).move == lookahead.best_move(position, depth)
}
