test "a position has the frogs and laps that were written" {
  position = parse_position("0 5+4/ 3  18")
  expect position.ring[0] == Frog { team: :green }
  expect position.ring[5] == Frog { team: :green, laps: 4 }
  expect position.ring[each(3, 18)] == Frog { team: :red }
  expect position.ring.count(spot => spot is none) == 15
  expect position.to_move == :green
}

test "a position that can't be played is refused" {
  expect parse_position(each("", "1 2 3 4")) fails :no_slash
  expect parse_position("1 {each("19", "-1", "x", "+2")} / 3 4") fails :bad_meridian
  expect parse_position("1 2+{each("5", "", "-1", "256")} / 3 4") fails :bad_laps
  expect parse_position(each("1 1 / 3 4", "1 2 / 2 4")) fails :shared_meridian
  expect parse_position(each("1 / 3 4", "1 2 / 3", "/")) fails :too_few_frogs
  expect parse_position(each("1 2 3 4 5 / 6 7", "1 2 / 3 4 5 6 7")) fails :too_many_frogs
}

test "a move is two meridians" (move: Move) {
  expect parse_move("{move.from} {move.over}") == move
  expect parse_move(" {move.from}  over {move.over} ") == move
}

expect parse_move(each("", "1", "1 19", "-1 2", "1 to 2", "1 2 3", "99999999999999999999 1"))
  is none
