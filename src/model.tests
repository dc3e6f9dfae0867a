// A slow, plain version of the game for tests to compare with. It calls none of the real rules.
import random
import ./rules { Frog, Position, Team }

type Piece { at: Int, laps: Int }

fn pieces(position: Position, team: Team) -> List<Piece> {
  var found = List<Piece>()
  for at, spot in position.ring {
    if spot is some(frog) and frog.team == team { found.push(Piece { at, laps: frog.laps }) }
  }

  found
}

// A gentle team is held back from capturing on the move after it has captured.
pub type Manner = free | gentle | held_back

pub fn Manner.after(self, captures: Bool) -> Manner {
  if self == :free { :free } else if captures { :held_back } else { :gentle }
}

// Returns 1 if the movers can force a win within `moves`, -1 if the others can, and otherwise 0.
fn minimax(
  movers: [Piece],
  others: [Piece],
  moves: Int,
  own_manner: Manner,
  other_manner: Manner,
) -> Int {
  if movers.size < 2 or others.any(piece => piece.laps >= 5) { return -1 }
  if moves == 0 { return 0 }

  var best = -1
  for jumper in movers {
    teammates = movers.filter(piece => piece != jumper)
    for partner in teammates + others {
      end = jumper.at + 2 * ((partner.at - jumper.at + 19) % 19)
      landed = Piece { at: end % 19, laps: jumper.laps + end / 19 }
      if teammates.any(piece => piece.at == landed.at) { continue }
      survivors = others.filter(piece => piece.at != landed.at)
      captures = survivors.size < others.size
      if captures and own_manner == :held_back { continue }
      manner = own_manner.after(captures)
      best = max(best, -minimax(survivors, teammates + [landed], moves - 1, other_manner, manner))
      if best == 1 { return 1 }
    }
  }

  best
}

// Returns the team that can force a win within this many moves, by trying them all. Only
// `computer` has to keep to `manner`.
pub fn winner_within(
  position: Position,
  moves: Int,
  computer: Team? = none,
  manner: Manner = :free,
) -> Team? {
  mover = position.to_move
  other: Team = if mover == :red { :green } else { :red }
  own_manner: Manner = if mover == computer { manner } else { :free }
  other_manner: Manner = if other == computer { manner } else { :free }
  match minimax(pieces(position, mover), pieces(position, other), moves, own_manner, other_manner) {
    1 => mover
    -1 => other
    else => none
  }
}

// Makes a position with two to four frogs a side, in which nobody can force a win within
// `quiet_moves`. With none of those, most positions are won at once.
pub fn random_position(seed: Int, quiet_moves: Int) -> Position {
  var rng = random.new(seed)
  loop {
    position = scatter_frogs(edit rng)
    if winner_within(position, quiet_moves) is none { return position }
  }
}

fn scatter_frogs(edit rng: random.Rng) -> Position {
  var position = Position { ring: [none; 19], to_move: Team.all[rng.below(2)] }
  for index, team in Team.all {
    for frog in 0..rng.between(2, 4) {
      position.ring[4 * index + frog] = Frog { team, laps: u8(rng.below(4)) }
    }
  }

  rng.shuffle(edit position.ring)
  position
}
