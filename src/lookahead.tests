import ./model
import ./notation { parse_position }

test "the lookahead takes a frog when nothing else is at stake" {
  expect best_move(parse_position("1 2 / 4 7 9"), 1) == Move { from: 1, over: 4 }
}

test "within its depth, the lookahead never misses a win or walks into a loss" {
  position = model.random_position(each(0..100), quiet_moves: each(0, 2))
  depth = each(1..=4)
  next = position.after(best_move(position, depth))
  expect model.winner_within(next, depth - 1) == model.winner_within(position, depth)
}

// Negamax with no pruning.
fn plain_score(position: Position, depth: Int) -> Int {
  if position.is_over() { return -win_value - depth }
  if depth == 0 { return estimate(position) }
  position.moves().map(move => -plain_score(position.after(move), depth - 1)).max()
    else panic("no move")
}

test "pruning never changes the lookahead's choice, which is the first of the best moves" {
  position = model.random_position(each(0..40), quiet_moves: 2)
  depth = each(1..=3)
  plain_choice = position.moves().min_by(move => plain_score(position.after(move), depth - 1))
  expect best_move(position, depth) == plain_choice
}

fn after_capture(position: Position) -> Restraint {
  Restraint { team: position.to_move, has_captured: true }
}

test "a lookahead that may not capture picks the first of the best vaults to an empty meridian" {
  position = model.random_position(each(0..40), quiet_moves: each(0, 2))
  depth = each(1..=3)
  quiet_moves = position.moves().filter(move => position.ring[move.landing()] is none)
  plain_choice = quiet_moves.min_by(move => plain_score(position.after(move), depth - 1))
  expect best_move(position, depth, after_capture(position)) == plain_choice
}

test "a lookahead that may not capture passes up even a capture that would win" {
  position = parse_position("1 2 / 4 7")
  expect position.after(best_move(position, 1)).is_over()
  expect position.after(best_move(position, 1, after_capture(position))).frog_count(:red) == 2
}

test "an estimate counts frogs, and values laps more when one frog has them all" {
  expect estimate(parse_position("1 2 3 / 4 7")) == frog_value
  expect estimate(parse_position("1+4 2 / 4+2 7+2")) > 0
}
