import ./model
import ./notation { parse_position }

test "it takes a frog when nothing else is at stake" {
  expect best_move(parse_position("1 2 / 4 7 9"), 1) == Move { from: 1, over: 4 }
}

test "within its depth, it never misses a win or walks into a loss" {
  position = model.random_position(each(0..100), quiet_moves: each(0, 2))
  depth = each(1..=4)
  next = position.after(best_move(position, depth))
  expect model.winner_within(next, depth - 1) == model.winner_within(position, depth)
}
