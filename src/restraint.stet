// What holds a gentle computer back: it never captures on two of its moves in a row.
import ./endings { nobody_has_to_capture, nobody_is_ever_stuck }
import ./rules { Move, Position, Team, most_moves }

// `team` is the gentle one, if there is one, and `has_captured` is whether its last move captured.
pub data Restraint { team: Team? = none, has_captured: Bool = false }

pub const unrestrained = Restraint {}

// Says whether the team to move may capture.
pub fn Restraint.may_capture(self, position: Position) -> Bool {
  not (@has_captured and @team == position.to_move)
}

pub fn Restraint.allows(self, position: Position, move: Move) -> Bool {
  position.allows(move) and (@may_capture(position) or not position.is_capture(move))
}

pub fn Restraint.moves(self, position: Position) -> List<Move> {
  claim every move: Move { result.has(move) == @allows(position, move) }
  claim result.size <= most_moves

  var moves = position.moves()
  if not @may_capture(position) { moves.retain(move => not position.is_capture(move)) }
  moves
}

pub fn Restraint.after(self, position: Position, move: Move) -> Restraint {
  if @team != position.to_move { return self }
  Restraint { ..self, has_captured: position.is_capture(move) }
}

// Says that if the gentle team has just captured, the ring has an empty meridian, so that it
// needn't capture again. That's always so in a real game, since the frog that moved last left one
// empty.
pub spec fn has_room(restraint: Restraint, position: Position) -> Bool {
  not restraint.has_captured or position.ring.has(none)
}

pub proof fn restraint_leaves_a_move(restraint: Restraint, position: Position) {
  require not position.is_over(), has_room(restraint, position)

  claim any move: Move { restraint.allows(position, move) }

  nobody_is_ever_stuck(position)
  nobody_has_to_capture(position)
}
