// Chooses a move by looking a few moves ahead, for when no forced win has been found.
import ./rules { Move, Position }

const frog_value = 12
const win_value = 10_000  // This is more than a ring full of frogs is worth.
const unbounded = Int.max_value()

// Guesses how good an unfinished position is for the team to move. Laps are squared because only
// one frog has to finish, so one with four is worth more than two with two.
fn estimate(position: Position) -> Int {
  position.ring.sum(spot => {
    frog = spot else return 0
    value = frog_value + Int(frog.laps).pow(2)
    if frog.team == position.to_move { value } else { -value }
  })
}

// Negamax with alpha-beta pruning. The sooner a loss comes, the worse it scores.
fn score(position: Position, depth: Int, alpha: Int, beta: Int) -> Int {
  // Only the team that just moved can have won.
  if position.is_over() { return -win_value - depth }
  if depth <= 0 { return estimate(position) }

  var best = alpha
  for move in position.moves() {
    best = max(best, -score(position.after(move), depth - 1, -beta, -best))
    if best >= beta { break }
  }

  best
}

// `depth` counts the moves of both teams. Of equally good moves, it picks the first.
pub fn best_move(position: Position, depth: Int) -> Move {
  require not position.is_over()

  claim position.allows(result)

  moves = position.moves()
  var best = moves[0], best_score = -unbounded
  for move in moves {
    move_score = -score(position.after(move), depth - 1, -unbounded, -best_score)
    if move_score > best_score {
      best = move
      best_score = move_score
    }
  }

  best
}
