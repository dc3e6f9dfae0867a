// Proofs that every game ends with a winner. The search relies on this, since it takes "I can't
// win" to mean "you can".
import ./rules {
  Frog, Meridian, Move, Position, is_won_by, laps_to_win, meridian_count, steps_east,
}

spec fn steps_to_finish(spot: Frog?, at: Int) -> Int {
  frog = spot else return 0
  max((laps_to_win - frog.laps) * meridian_count - at, 0)
}

// Adds up how far each frog is from finishing the race.
pub spec fn distance_left(position: Position) -> Int {
  range_list(0, meridian_count).sum(at => steps_to_finish(position.ring[at], at))
}

pub proof fn every_move_nears_the_end(position: Position, move: Move) {
  require position.allows(move)

  claim 0 <= distance_left(position.after(move)) < distance_left(position)
}

// Nobody loses by their own vault. So no game ends with both teams having won, and the lookahead
// may take any finished game as lost for the team to move.
pub proof fn only_the_mover_can_win(position: Position, move: Move) {
  require position.allows(move)

  claim not is_won_by(position.after(move), position.to_move.opponent())
}

// If two teammates couldn't move, their team would fill every meridian that's a whole number of
// their gaps further on.
proof fn blocked_frogs_repeat(position: Position, first: Meridian, second: Meridian, gaps: Int) {
  require not position.is_over(), every move: Move { not position.allows(move) }
  require position.has_frog(position.to_move, first), position.has_frog(position.to_move, second)
  require first != second, 0 <= gaps < meridian_count
  decreases gaps

  claim position.has_frog(
    position.to_move,
    (first + gaps * (second - first)).floor_mod(meridian_count),
  )

  if gaps > 0 {
    move = Move { from: first, over: second }
    blocked_frogs_repeat(position, second, move.landing(), gaps - 1)
  }
}

// The ring's size is prime, so repeating any gap reaches every meridian.
spec fn gaps_to_cover(distance: Int, gap: Int) -> Int {
  require 0 <= distance < meridian_count, 0 < gap < meridian_count

  claim 0 <= result < meridian_count
  claim (result * gap) % meridian_count == distance by { cases gap }

  // This divides by the gap, using Fermat's little theorem.
  inverse = gap.power(meridian_count - 2) % meridian_count
  (distance * inverse) % meridian_count
}

pub proof fn nobody_is_ever_stuck(position: Position) {
  require not position.is_over()

  claim any move: Move { position.allows(move) }

  if every move: Move { not position.allows(move) } {
    team = position.to_move
    first = position.ring.find_where(spot => spot is some(frog) and frog.team == team) else return
    second =
      position.ring.find_last_where(spot => spot is some(frog) and frog.team == team) else return
    enemy = position.ring.find_where(spot => spot is some(frog) and frog.team == team.opponent())
      else return
    gaps = gaps_to_cover(steps_east(first, enemy), steps_east(first, second))
    blocked_frogs_repeat(position, first, second, gaps)
  }
}

// A frog lands twice as far away as its partner is, and doubling any gap again and again reaches
// every other meridian. So if none of a frog's vaults lands on an empty one, the ring is full.
proof fn doubling_fills_the_ring(position: Position, from: Meridian, partner: Meridian) {
  require partner != from, position.ring[from] is not none, position.ring[partner] is not none
  require every over in 0..meridian_count {
    over == from
      or position.ring[over] is none
      or position.ring[Move { from, over }.landing()] is not none
  }

  claim not position.ring.has(none)
}

pub proof fn nobody_has_to_capture(position: Position) {
  require not position.is_over()

  claim if position.ring.has(none) {
    any move: Move { position.allows(move) and not position.is_capture(move) }
  }

  if every move: Move { not position.allows(move) or position.is_capture(move) } {
    team = position.to_move
    from = position.ring.find_where(spot => spot is some(frog) and frog.team == team) else return
    enemy = position.ring.find_where(spot => spot is some(frog) and frog.team == team.opponent())
      else return
    doubling_fills_the_ring(position, from, enemy)
  }
}
