// Chooses a move by looking a few moves ahead, for when no forced win has been found.
import ./restraint { Restraint, has_room, restraint_leaves_a_move, unrestrained }
import ./rules { Move, Position }

const frog_value = 12
const win_value = 10_000  // This is more than a ring full of frogs is worth.
const unbounded = Int.max_value()

// A score can always be negated, to see it from the other team's side.
type Score = Int where -unbounded <= it

// Guesses how good an unfinished position is for the team to move. Laps are squared because only
// one frog has to finish, so one with four is worth more than two with two.
fn estimate(position: Position) -> Int {
  // No guess outweighs a win or a loss.
  claim if not position.is_over() { -win_value < result < win_value }

  position.ring.sum(spot => {
    frog = spot else return 0
    value = frog_value + Int(frog.laps).pow(2)
    if frog.team == position.to_move { value } else { -value }
  })
}

// Negamax with alpha-beta pruning. The sooner a loss comes, the worse it scores.
fn score(position: Position, depth: Size, alpha: Score, beta: Score) -> Score {
  // Only the team that just moved can have won.
  if position.is_over() { return -win_value - depth }
  if depth <= 0 { return estimate(position) }

  var best = alpha
  for move in position.moves() {
    best = max(best, -score(position.after(move), depth - 1, -beta, -best))
    if best >= beta { break }
  }

  best
}

// `depth` counts the moves of both teams. Of equally good moves, it picks the first.
// `restraint` only limits this move, and doesn't change how any move is rated.
pub fn best_move(position: Position, depth: Size, restraint: Restraint = unrestrained) -> Move {
  require not position.is_over(), depth > 0
  proved require has_room(restraint, position)

  claim restraint.allows(position, result)

  proof restraint_leaves_a_move(restraint, position)
  moves = restraint.moves(position)
  var best = moves[0], best_score = -unbounded
  for move in moves {
    move_score = -score(position.after(move), depth - 1, -unbounded, -best_score)
    if move_score > best_score {
      best = move
      best_score = move_score
    }
  }

  best
}
