// Judges the vaults that were open in a game, by what best play could have forced after each.
import ./forced_win { can_force_win, only_one_can_force_win }
import ./game { Game, announcement_stays_true, restraint_after }
import ./restraint { Restraint, has_room, restraint_leaves_a_move }
import ./rules { Move, Position, Team, fewest_frogs, laps_to_win }

// A review looks this many moves ahead, counting the vault that it judges.
const horizon = 6

// A verdict is for the vault's own team, and holds the move by which the game can be ended.
pub type Verdict = wins(Int) | loses(Int) | unknown

// Says that a verdict's win or loss can be forced against any defense, by the move that it names.
// `restraint` is what held the computer back before the vault.
pub spec fn is_true(
  verdict: Verdict,
  position: Position,
  restraint: Restraint,
  number: Int,
  vault: Move,
) -> Bool {
  if not restraint.allows(position, vault) { return false }
  (team, next, later) = (position.to_move, position.after(vault), restraint.after(position, vault))
  match verdict {
    :wins(last) => last >= number and can_force_win(team, next, last - number, later)
    :loses(last) => last >= number and can_force_win(team.opponent(), next, last - number, later)
    :unknown => true
  }
}

// Says that a verdict names any win that can be forced by five moves after the vault, and no later
// than it can be. It doesn't use `horizon`, so that a slip there can't change the meaning too.
pub spec fn misses_nothing(
  verdict: Verdict,
  position: Position,
  restraint: Restraint,
  number: Int,
  vault: Move,
) -> Bool {
  if not restraint.allows(position, vault) { return false }
  (team, next, later) = (position.to_move, position.after(vault), restraint.after(position, vault))
  every moves in 0..=5 {
    (if can_force_win(team, next, moves, later) {
      verdict is :wins(last) and last <= number + moves
    })
      and (if can_force_win(team.opponent(), next, moves, later) {
        verdict is :loses(last) and last <= number + moves
      })
  }
}

// A vault captures at most one frog and earns at most two laps, so a team may be too far from both
// ways of winning to get there in its share of the moves.
fn is_out_of_reach(team: Team, position: Position, moves: Size) -> Bool {
  vaults = if position.to_move == team { (moves + 1) / 2 } else { moves / 2 }
  position.frog_count(team.opponent()) - vaults >= fewest_frogs and not position.ring.any(spot => {
    spot is some(frog) and frog.team == team and frog.laps + 2 * vaults >= laps_to_win
  })
}

proof fn out_of_reach_cannot_win(
  team: Team,
  position: Position,
  moves: Size,
  restraint: Restraint,
) {
  require is_out_of_reach(team, position, moves), has_room(restraint, position)
  decreases moves

  claim not can_force_win(team, position, moves, restraint)

  if moves > 0 and not position.is_over() {
    restraint_leaves_a_move(restraint, position)
    prove every move: Move {
      if position.allows(move) {
        not can_force_win(team, position.after(move), moves - 1, restraint.after(position, move))
      }
    } by {
      if position.allows(move) {
        out_of_reach_cannot_win(
          team,
          position.after(move),
          moves - 1,
          restraint.after(position, move),
        )
      }
    }
  }
}

// A capture is the likeliest move to settle a position, and so to save trying the others.
fn captures_first(position: Position, restraint: Restraint) -> List<Move> {
  claim every move: Move { result.has(move) == restraint.allows(position, move) }

  restraint.moves(position).sorted_by(move => not position.is_capture(move))
}

// Tries every line of play that could matter. Unlike a hunt, it has no budget and misses nothing.
fn wins_within(team: Team, position: Position, moves: Size, restraint: Restraint) -> Bool {
  proved require has_room(restraint, position)
  decreases moves

  claim result == can_force_win(team, position, moves, restraint)
  claim terminates
  claim never panics except ["deep recursion"]

  if is_out_of_reach(team, position, moves) {
    proof out_of_reach_cannot_win(team, position, moves, restraint)
    return false
  }

  if position.winner() is some(winner) { return winner == team }
  if moves == 0 { return false }

  // The team needs one move that wins, and its opponent needs one that doesn't lose.
  is_own_turn = position.to_move == team
  vaults = captures_first(position, restraint)
  for at, move in vaults {
    invariant every tried in vaults[..at] {
      position.allows(tried)
        and is_own_turn
          != can_force_win(team, position.after(tried), moves - 1, restraint.after(position, tried))
    }

    wins = wins_within(team, position.after(move), moves - 1, restraint.after(position, move))
    if wins == is_own_turn { return is_own_turn }
  }

  not is_own_turn
}

// Judges a vault from `position` as move `number`, by the soonest win that's within the horizon.
fn look_ahead(position: Position, restraint: Restraint, number: Int, vault: Move) -> Verdict {
  require restraint.allows(position, vault)

  claim is_true(result, position, restraint, number, vault)
  claim misses_nothing(result, position, restraint, number, vault)
  claim if result is :wins(last) | :loses(last) { last <= number + 5 }

  team = position.to_move
  next = position.after(vault)
  later = restraint.after(position, vault)
  prove every own in 0..=5 {
    every other in 0..=5 {
      not (can_force_win(team, next, own, later)
        and can_force_win(team.opponent(), next, other, later))
    }
  } by {
    only_one_can_force_win(next, other, own, later)
  }

  for moves in 0..horizon {
    if wins_within(team, next, moves, later) { return :wins(number + moves) }
    if wins_within(team.opponent(), next, moves, later) { return :loses(number + moves) }
  }

  :unknown
}

// An announcement says nothing of the vaults that the computer passed over, or of those that the
// player had before it was made.
fn by_announcement(game: Game, number: Int, vault: Move) -> Verdict {
  proved require 1 <= number <= game.moves_played()
  proved require restraint_after(game, number - 1).allows(game.record[number - 1].position, vault)

  spec position = game.record[number - 1].position
  claim is_true(result, position, restraint_after(game, number - 1), number, vault)

  proof announcement_stays_true(game)
  announced = game.announcement() else return :unknown
  played = game.record[number - 1]
  is_players = played.position.to_move != game.computer
  is_covered = (vault == played.move and number >= announced.moves_played)
    or (is_players and number > announced.moves_played)
  if not is_covered { return :unknown }
  if is_players { :loses(announced.deadline()) } else { :wins(announced.deadline()) }
}

// Judges one of the vaults that were open at move `number`.
pub fn judge(game: Game, number: Int, vault: Move) -> Verdict {
  require 1 <= number <= game.moves_played()
  require game.restraint(number - 1).allows(game.record[number - 1].position, vault)

  // The verdict is about the opponent that was really played, gentle or not.
  spec position = game.record[number - 1].position
  claim is_true(result, position, restraint_after(game, number - 1), number, vault)
  claim misses_nothing(result, position, restraint_after(game, number - 1), number, vault)

  // Only the announcement lets it name a move that's further ahead.
  claim if result is :wins(last) | :loses(last) {
    last <= number + 5 or (game.announcement() is some(announced) and last == announced.deadline())
  }

  verdict = look_ahead(game.record[number - 1].position, game.restraint(number - 1), number, vault)
  if verdict is :unknown { by_announcement(game, number, vault) } else { verdict }
}
