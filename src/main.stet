// Leapfrog Around the World. For now, it shows one opening and its first moves.
import ./display
import ./notation

fn main() {
  position = notation.parse_position("1 5 8 16 / 3 7 10 18")
  Console.print(display.board(position) + display.move_list(position))
}
