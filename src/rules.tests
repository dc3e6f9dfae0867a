import random
import ./model
import ./notation { parse_position }

test "every vault matches a frog that walks it a step at a time" {
  move = Move { from: each(0..19), over: each(0..19) }
  var gap = 0
  while (move.from + gap) % 19 != move.over { gap += 1 }

  var at: Int = move.from, laps = 0
  for _ in 0..2 * gap {
    at += 1
    if at == 19 {
      at = 0
      laps += 1
    }
  }

  expect (move.landing(), Int(move.laps())) == (at, laps)
}

test "a frog vaults friend or foe, and captures only where it lands" {
  start = parse_position("1 2 / 4 7 12")
  expect start.after(Move { from: 1, over: 2 }).ring == parse_position("2 3 / 4 7 12").ring
  expect start.after(Move { from: 1, over: 4 }).ring == parse_position("2 7 / 4 12").ring
  expect start.after(Move { from: 1, over: 12 }).ring == parse_position("2 4+1 / 7 12").ring
  expect start.after(Move { from: 2, over: 1 }).ring == parse_position("0+2 1 / 4 7 12").ring
}

test "each refusal gives its reason" {
  start = parse_position("1 7 / 4 12")
  expect start.refusal(Move { from: each(0, 4), over: 1 }) == :not_own_frog
  expect start.refusal(Move { from: 1, over: each(1, 2) }) == :no_partner
  expect start.refusal(Move { from: each(1, 7), over: 4 }) == :lands_on_teammate
}

test "leaving the enemy one frog wins, and ends the game" {
  end = parse_position("1 2 / 4 7").after(Move { from: 1, over: 4 })
  expect end.winner() == :green
  expect end.refusal(Move { from: 4, over: 7 }) == :game_over
  expect end.moves().is_empty()
}

test "five laps by one frog win, and a team's laps don't add up" {
  start = Position { ..parse_position("1 2 / 10+3 17+4"), to_move: :red }
  expect start.after(Move { from: 10, over: 17 }).winner() is none
  expect start.after(Move { from: 17, over: each(1, 10) }).winner() == :red
}

test "a game ends just when the plain model says so, and with the same winner" (seed: Int) {
  var position = model.random_position(seed, quiet_moves: 0), rng = random.new(seed)
  while rng.choice(position.moves()) is some(move) {
    position = position.after(move)
    expect position.winner() == model.winner_within(position, 0)
  }

  expect position.winner() == position.to_move.opponent()
}
