import random
import ./model
import ./notation { parse_position }
import ./openings

// Says whether the player lost a frog to two of the computer's moves in a row.
fn has_captured_twice(game: Game) -> Bool {
  var has_captured = false
  for played in game.record {
    if played.position.to_move != game.computer { continue }
    player = played.position.to_move.opponent()
    captures =
      played.position.after(played.move).frog_count(player) < played.position.frog_count(player)
    if has_captured and captures { return true }
    has_captured = captures
  }

  false
}

// Tries every pair of meridians at each of the defender's turns, and returns how many games that
// made.
fn play_every_defense(game: Game, deadline: Int) -> Int {
  if game.position.is_over() {
    expect model.winner_within(game.position, 0) == game.computer
    expect game.moves_played() <= deadline
    expect not (game.is_gentle and has_captured_twice(game))
    return 1
  }

  var games = 0
  for from in 0..19 {
    if game.position.ring[from] is none { continue }
    for over in 0..19 {
      var next = copy game
      next.play(Move { from, over }) catch _ { continue }
      expect next.play_computer(:tadpole).hunt is none
      games += play_every_defense(next, deadline)
    }
  }

  games
}

test "an announced win is delivered on time against every defense" {
  set_time_limit(120s)
  var games = 0, longest = 0
  for seed in 0..120 {
    position = model.random_position(seed, quiet_moves: 3)
    var game = Game(position, position.to_move)
    _ = game.play_computer(:frog)
    announced = game.announcement() else continue
    games += play_every_defense(game, announced.deadline())
    longest = max(longest, announced.deadline())
  }

  expect games > 1000 and longest >= 7
}

test "a win that a hunt finds on the defender's turn is delivered on time against every defense" {
  set_time_limit(120s)
  var games = 0, longest = 0
  for seed in 0..120 {
    position = model.random_position(seed, quiet_moves: 3)
    var game = Game(position, position.to_move.opponent())
    _ = game.hunt(:frog)
    announced = game.announcement() else continue
    games += play_every_defense(game, announced.deadline())
    longest = max(longest, announced.deadline())
  }

  expect games > 1000 and longest >= 6
}

test "the computer announces nothing when its search is unfinished" {
  var game = Game(parse_position("1 5 8 16 / 3 7 10 18"), :green)
  expect game.play_computer(:tadpole).hunt?.finding is some(:unknown)
  expect game.announcement() is none and game.moves_played() == 1
}

test "the computer announces nothing when the forced win is its opponent's" {
  var game = Game(parse_position("1 2 / 17 18+4"), :green)
  expect game.play_computer(:frog).hunt?.finding is some(:forced(win)) and win.winner == :red
  expect game.announcement() is none and game.moves_played() == 1
}

test "the record has both teams' moves, with the positions that they were played from" {
  start = openings.position(1)
  first = Move { from: 1, over: 5 }
  var game = Game(start, :red)
  game.play(first)
  answer = game.play_computer(:tadpole).move
  expect game.record == [
    PlayedMove { position: start, move: first },
    PlayedMove { position: start.after(first), move: answer },
  ]
}

test "a refused move leaves the game as it was" {
  start = Game(parse_position("1 7 / 4 12"), :red)
  var game = copy start
  expect game.play(Move { from: 1, over: 4 }) fails :lands_on_teammate
  expect game == start
}

test "with no forced win, the computer looks as far ahead as its level says" {
  (level, depth) = each((Level.tadpole, 1), (Level.frog, 3))
  position = openings.position(each(1..=4))
  var game = Game(position, :green)
  expect game.play_computer(level).move == lookahead.best_move(position, depth)
}

test "a gentle computer delivers what it announces against every defense, and stays gentle" {
  set_time_limit(120s)
  is_own_turn = each(true, false)
  var games = 0, longest = 0
  for seed in 0..120 {
    position = model.random_position(seed, quiet_moves: 3)
    computer = if is_own_turn { position.to_move } else { position.to_move.opponent() }
    var game = Game(position, computer, is_gentle: true)
    if is_own_turn { _ = game.play_computer(:frog) } else { _ = game.hunt(:frog) }
    announced = game.announcement() else continue
    games += play_every_defense(game, announced.deadline())
    longest = max(longest, announced.deadline())
  }

  expect games > 200 and longest >= 5
}

test "a gentle computer doesn't claim a win that needs two captures running" {
  start = parse_position("2+2 11+1 12+2 15+2 / 16+2 17+3 18+1")
  expect model.winner_within(start, 4, :green, :gentle) == :red
  expect Game(start, :green).play_computer(:frog).hunt?.finding is some(:forced(_))

  var game = Game(start, :green, is_gentle: true)
  turn = game.play_computer(:frog)
  expect turn.hunt?.finding is some(:unknown) and game.announcement() is none
  expect turn.move == lookahead.best_move(start, 3)
}

test "with budget to spare, a gentle computer announces the quickest gentle win that there is" {
  set_time_limit(120s)
  is_own_turn = each(true, false)
  var past_rough_plans = 0
  for seed in 0..120 {
    start = model.random_position(seed, quiet_moves: 2)
    computer = if is_own_turn { start.to_move } else { start.to_move.opponent() }

    // In some games, it has just captured.
    var game = Game(start, computer, is_gentle: true), manner = model.Manner.gentle
    if is_own_turn and seed % 2 == 0 {
      vault = start.moves().max_by(move => start.is_capture(move)) else panic("no move")
      manner = manner.after(start.is_capture(vault))
      game.advance(vault)
    }

    if game.position.is_over() { continue }
    first = proof_search.hunt(game.position, Level.frog.budget)
    report = game.hunt(:frog)
    expect report.positions >= first.positions
    if report.positions >= Level.frog.budget { continue }
    for moves in 1..=5 {
      expect (game.announcement() is some(announced) and announced.win.plan.length <= moves)
        == (model.winner_within(game.position, moves, computer, manner) == computer)
    }

    if report != first and game.announcement() is not none { past_rough_plans += 1 }
  }

  expect past_rough_plans >= 3
}

test "a gentle computer still names its opponent's win, however rough" {
  start = parse_position("2 5 9 / 3 6 18")
  var game = Game(start, :red, is_gentle: true)
  expect game.hunt(:frog) == proof_search.hunt(start, Level.frog.budget)
}

test "a gentle computer plays as any other does, except where that would capture twice running" {
  set_time_limit(120s)
  level = each(Level.tadpole, Level.frog)
  var held_back = 0, announced = 0
  for seed in 0..40 {
    var game = Game(openings.position(seed % 8 + 1), Team.all[seed / 8 % 2], is_gentle: true)
    var rng = random.new(seed), has_captured = false
    while rng.choice(game.position.moves()) is some(move) {
      if not game.is_computers_turn() {
        game.play(move)
        continue
      }

      position = game.position
      restraint = Restraint { team: position.to_move, has_captured }
      turn = game.play_computer(level)
      if game.announcement() is none {
        expect turn.move == lookahead.best_move(position, level.depth, restraint)
        if turn.move != lookahead.best_move(position, level.depth) { held_back += 1 }
      } else if turn.hunt is some(report) {
        usual = proof_search.hunt(position, level.budget)
        :forced(win) = usual.finding else panic("no win was found")
        if win.plan.is_gentle(position, restraint) {
          expect report == usual
        } else {
          expect report.positions > usual.positions
        }

        announced += 1
      }

      has_captured = position.ring[turn.move.landing()] is not none
    }

    expect not has_captured_twice(game)
  }

  expect held_back >= 10 and announced >= 10
}
