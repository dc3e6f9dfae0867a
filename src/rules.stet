// The rules of the game: where a frog may vault, what that does, and who has won.

pub const meridian_count = 19
pub const laps_to_win = 5
pub const most_frogs = 4
pub const most_moves = meridian_count * meridian_count  // A move is a pair of meridians.
pub const fewest_frogs = 2                              // A team with fewer than this has lost.

// Meridians are numbered eastward, and the date line lies between the last one and 0.
pub type Meridian = Int where 0 <= it < meridian_count

pub table Team | title: Str {
  green        | "Green"
  red          | "Red"
}

pub fn Team.opponent(self) -> Team {
  claim result != self

  if self == :green { :red } else { :green }
}

pub data Frog { team: Team, laps: u8 = 0 }

// The frog on `from` vaults east over its partner on `over`.
pub data Move { from: Meridian, over: Meridian }

pub data Position { ring: [Frog?; meridian_count], to_move: Team }

pub type Refusal = game_over | not_own_frog | no_partner | lands_on_teammate

pub spec fn steps_east(from: Int, to: Int) -> Int { (to - from).floor_mod(meridian_count) }

// Returns where the frog would land if the numbering carried on past the date line.
fn Move.unwrapped_landing(self) -> Int {
  partner = if @over < @from { @over + meridian_count } else { @over }
  2 * partner - @from
}

pub fn Move.landing(self) -> Meridian {
  // A frog lands as far beyond its partner as it started behind.
  claim steps_east(@over, result) == steps_east(@from, @over)

  @unwrapped_landing() % meridian_count
}

// Returns how many times the vault crosses the date line.
pub fn Move.laps(self) -> u8 {
  claim result <= 2
  claim Int(result) * meridian_count + @landing() == @from + 2 * steps_east(@from, @over)

  u8(@unwrapped_landing() / meridian_count)
}

pub fn Position.has_frog(self, team: Team, at: Meridian) -> Bool {
  @ring[at] is some(frog) and frog.team == team
}

pub fn Position.frog_count(self, team: Team) -> Int {
  @ring.count(spot => spot is some(frog) and frog.team == team)
}

// These say what winning means. They use none of the code's constants or helpers, so that a slip in
// one of those can't change the meaning too.
pub spec fn has_five_laps(position: Position, team: Team) -> Bool {
  any spot in position.ring { spot is some(frog) and frog.team == team and frog.laps >= 5 }
}

pub spec fn faces_two_enemies(position: Position, team: Team) -> Bool {
  position.ring.count(spot => spot is some(frog) and frog.team != team) >= 2
}

pub spec fn is_won_by(position: Position, team: Team) -> Bool {
  has_five_laps(position, team) or not faces_two_enemies(position, team)
}

pub fn Position.has_won_race(self, team: Team) -> Bool {
  claim result == has_five_laps(self, team)

  @ring.any(spot => spot is some(frog) and frog.team == team and frog.laps >= laps_to_win)
}

fn Position.has_won(self, team: Team) -> Bool {
  claim result == is_won_by(self, team)

  @has_won_race(team) or @frog_count(team.opponent()) < fewest_frogs
}

pub fn Position.winner(self) -> Team? {
  claim if result is some(team) { is_won_by(self, team) }
  claim (result is not none) == (is_won_by(self, :green) or is_won_by(self, :red))

  if @has_won(:green) { :green } else if @has_won(:red) { :red } else { none }
}

pub fn Position.is_over(self) -> Bool {
  claim result == (is_won_by(self, :green) or is_won_by(self, :red))

  @winner() is not none
}

pub spec fn has_both_teams(position: Position) -> Bool {
  position.frog_count(:green) > 0 and position.frog_count(:red) > 0
}

// Returns why a vault isn't allowed, supposing that the game is still going.
fn Position.obstacle(self, move: Move) -> Refusal? {
  if not @has_frog(@to_move, move.from) { return :not_own_frog }
  if move.over == move.from or @ring[move.over] is none { return :no_partner }
  if @has_frog(@to_move, move.landing()) { return :lands_on_teammate }
  none
}

pub fn Position.refusal(self, move: Move) -> Refusal? {
  if @is_over() { :game_over } else { @obstacle(move) }
}

pub fn Position.allows(self, move: Move) -> Bool {
  claim result
    == (not @is_over()
      and @ring[move.from]?.team == @to_move
      and move.over != move.from
      and @ring[move.over] is not none
      and @ring[move.landing()]?.team != @to_move)

  @refusal(move) is none
}

// Says whether an allowed vault takes a frog.
pub fn Position.is_capture(self, move: Move) -> Bool {
  claim if @allows(move) {
    enemy = @to_move.opponent()
    result == (@after(move).frog_count(enemy) < @frog_count(enemy))
  }

  @ring[move.landing()] is not none
}

pub fn Position.moves(self) -> List<Move> {
  claim every move: Move { result.has(move) == @allows(move) }
  claim result.size <= most_moves

  var moves = List<Move>()
  if @is_over() { return moves }
  for from in 0..meridian_count {
    invariant moves.size <= from * meridian_count

    if not @has_frog(@to_move, from) { continue }
    for over in 0..meridian_count {
      invariant every move: Move {
        moves.has(move) == (@allows(move) and (move.from, move.over) < (from, over))
      }

      move = Move { from, over }
      if @obstacle(move) is none { moves.push(move) }
    }
  }

  moves
}

pub fn Position.after(self, move: Move) -> Position {
  require @allows(move)

  // The frog leaves, arrives with the laps that it earned, and disturbs no other meridian.
  claim result.ring[move.from] is none
  claim @ring[move.from] is some(frog)
    and result.ring[move.landing()] is some(landed)
    and landed.team == frog.team
    and landed.laps == frog.laps + move.laps()
  claim every at in 0..meridian_count {
    at == move.from or at == move.landing() or result.ring[at] == @ring[at]
  }

  claim result.to_move != @to_move

  // A vault never costs a team one of its own frogs.
  claim result.frog_count(@to_move) == @frog_count(@to_move)

  // The game ends before a team's last frog can be captured.
  claim has_both_teams(result)

  var ring = @ring
  jumper = ring[move.from] else panic("an allowed move starts from a frog")
  ring[move.from] = none
  ring[move.landing()] = Frog { ..jumper, laps: jumper.laps + move.laps() }
  Position { ring, to_move: @to_move.opponent() }
}
