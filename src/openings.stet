// The starting positions. Scattering the frogs at random nearly always hands Green a quick win, so
// these were picked for giving a long fight.
import ./notation { parse_position }
import ./rules { Position }

const layouts: List<Text> = [
  "1 5 8 16 / 3 7 10 18",
  "0 8 9 18 / 5 6 14 15",
  "0 1 5 10 / 3 7 8 12",
  "0 4 8 15 / 2 10 14 17",
  "1 2 14 15 / 4 11 17 18",
  "0 1 10 18 / 4 6 14 15",
  "1 4 8 12 / 2 6 10 18",
  "0 7 10 13 / 2 8 15 18",
]

pub const count = 8

pub type Number = Int where 1 <= it <= count

pub fn position(number: Number) -> Position {
  claim not result.is_over()

  parse_position(layouts[number - 1]) catch _ { panic("an opening is miswritten") }
}

expect layouts.size == count

test "every opening has full teams, and no capture on the first move" {
  start = position(each(1..=count))
  expect start.frog_count(:green) == 4
  for move in start.moves() { expect start.after(move).frog_count(:red) == 4 }
}
