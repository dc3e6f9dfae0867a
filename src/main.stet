// Leapfrog Around the World. For now, it lists the first moves of one opening.
import ./notation

fn main() {
  for move in notation.parse_position("1 5 8 16 / 3 7 10 18").moves() {
    Console.print("{move.from} over {move.over} to {move.landing()}")
  }
}
