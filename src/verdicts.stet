// Judges the vaults that were open in a game, by what best play could have forced after each.
import ./endings { nobody_is_ever_stuck }
import ./forced_win { can_force_win, only_one_can_force_win }
import ./game { Game, announcement_stays_true }
import ./rules { Move, Position, Team, fewest_frogs, laps_to_win }

// A review looks this many moves ahead, counting the vault that it judges.
const horizon = 6

// A verdict is for the vault's own team, and holds the move by which the game can be ended.
pub type Verdict = wins(Int) | loses(Int) | unknown

// Says that a verdict's win or loss can be forced against any defense, by the move that it names.
pub spec fn is_true(verdict: Verdict, position: Position, number: Int, vault: Move) -> Bool {
  team = position.to_move
  position.allows(vault) and match verdict {
    :wins(last) => last >= number and can_force_win(team, position.after(vault), last - number)
    :loses(last) =>
      last >= number and can_force_win(team.opponent(), position.after(vault), last - number)
    :unknown => true
  }
}

// Says that a verdict names any win that can be forced by five moves after the vault, and no later
// than it can be. It doesn't use `horizon`, so that a slip there can't change the meaning too.
pub spec fn misses_nothing(verdict: Verdict, position: Position, number: Int, vault: Move) -> Bool {
  team = position.to_move
  position.allows(vault) and every moves in 0..=5 {
    (if can_force_win(team, position.after(vault), moves) {
      verdict is :wins(last) and last <= number + moves
    })
      and (if can_force_win(team.opponent(), position.after(vault), moves) {
        verdict is :loses(last) and last <= number + moves
      })
  }
}

// A vault captures at most one frog and earns at most two laps, so a team may be too far from both
// ways of winning to get there in its share of the moves.
fn is_out_of_reach(team: Team, position: Position, moves: Size) -> Bool {
  vaults = if position.to_move == team { (moves + 1) / 2 } else { moves / 2 }
  position.frog_count(team.opponent()) - vaults >= fewest_frogs and not position.ring.any(spot => {
    spot is some(frog) and frog.team == team and frog.laps + 2 * vaults >= laps_to_win
  })
}

proof fn out_of_reach_cannot_win(team: Team, position: Position, moves: Size) {
  require is_out_of_reach(team, position, moves)
  decreases moves

  claim not can_force_win(team, position, moves)

  if moves > 0 and not position.is_over() {
    nobody_is_ever_stuck(position)
    prove every move: Move {
      if position.allows(move) { not can_force_win(team, position.after(move), moves - 1) }
    } by {
      if position.allows(move) {
        out_of_reach_cannot_win(team, position.after(move), moves - 1)
      }
    }
  }
}

// A capture is the likeliest move to settle a position, and so to save trying the others.
fn captures_first(position: Position) -> List<Move> {
  claim every move: Move { result.has(move) == position.allows(move) }

  position.moves().sorted_by(move => position.ring[move.landing()] is none)
}

// Tries every line of play that could matter. Unlike a hunt, it has no budget and misses nothing.
fn wins_within(team: Team, position: Position, moves: Size) -> Bool {
  decreases moves

  claim result == can_force_win(team, position, moves)
  claim terminates
  claim never panics except ["deep recursion"]

  if is_out_of_reach(team, position, moves) {
    proof out_of_reach_cannot_win(team, position, moves)
    return false
  }

  if position.winner() is some(winner) { return winner == team }
  if moves == 0 { return false }

  // The team needs one move that wins, and its opponent needs one that doesn't lose.
  is_own_turn = position.to_move == team
  for move in captures_first(position) {
    if wins_within(team, position.after(move), moves - 1) == is_own_turn { return is_own_turn }
  }

  not is_own_turn
}

// Judges a vault from `position` as move `number`, by the soonest win that's within the horizon.
fn look_ahead(position: Position, number: Int, vault: Move) -> Verdict {
  require position.allows(vault)

  claim is_true(result, position, number, vault)
  claim misses_nothing(result, position, number, vault)
  claim if result is :wins(last) | :loses(last) { last <= number + 5 }

  team = position.to_move
  next = position.after(vault)
  prove every own in 0..=5 {
    every other in 0..=5 {
      not (can_force_win(team, next, own) and can_force_win(team.opponent(), next, other))
    }
  } by {
    only_one_can_force_win(next, other, own)
  }

  for moves in 0..horizon {
    if wins_within(team, next, moves) { return :wins(number + moves) }
    if wins_within(team.opponent(), next, moves) { return :loses(number + moves) }
  }

  :unknown
}

// An announcement says nothing of the vaults that the computer passed over, or of those that the
// player had before it was made.
fn by_announcement(game: Game, number: Int, vault: Move) -> Verdict {
  proved require 1 <= number <= game.moves_played
  proved require game.record[number - 1].position.allows(vault)

  claim is_true(result, game.record[number - 1].position, number, vault)

  proof announcement_stays_true(game)
  announced = game.announcement else return :unknown
  played = game.record[number - 1]
  is_players = played.position.to_move != game.computer
  is_covered = (vault == played.move and number >= announced.moves_played)
    or (is_players and number > announced.moves_played)
  if not is_covered { return :unknown }
  if is_players { :loses(announced.deadline()) } else { :wins(announced.deadline()) }
}

// Judges one of the vaults that were open at move `number`.
pub fn judge(game: Game, number: Int, vault: Move) -> Verdict {
  require 1 <= number <= game.moves_played
  require game.record[number - 1].position.allows(vault)

  claim is_true(result, game.record[number - 1].position, number, vault)
  claim misses_nothing(result, game.record[number - 1].position, number, vault)

  // Only the announcement lets it name a move that's further ahead.
  claim if result is :wins(last) | :loses(last) {
    last <= number + 5 or (game.announcement is some(announced) and last == announced.deadline())
  }

  verdict = look_ahead(game.record[number - 1].position, number, vault)
  if verdict is :unknown { by_announcement(game, number, vault) } else { verdict }
}
