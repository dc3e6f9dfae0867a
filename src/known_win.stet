// Follows a forced win through the game, for the computer to play and for `proof` to show.
import ./forced_win { ForcedWin, can_force_win, only_one_can_force_win, winning_plan_forces_win }
import ./restraint { unrestrained }
import ./rules { Move }

// A forced win for either team, from where the game stood after `moves_played` moves.
pub data DatedWin { win: ForcedWin, moves_played: Size }

// Returns the number of the move by which the win comes, counted from the game's start.
pub fn DatedWin.deadline(self) -> Int { @moves_played + @win.plan.length }

pub type KnownWin {
  pub readonly found: DatedWin,
  pub readonly rest: DatedWin?,  // This is none once the winner has left the plan.
}
  claim if @rest is some(rest) { is_no_slower(rest, @found) }

// Says that a win is for the same team as an earlier one, and by the same move or a sooner one.
pub spec fn is_no_slower(later: DatedWin, earlier: DatedWin) -> Bool {
  later.win.winner == earlier.win.winner and later.deadline() <= earlier.deadline()
}

pub fn KnownWin.new(found: DatedWin) -> KnownWin { KnownWin { found, rest: found } }

// Chooses between the known win and one that has just been found. The known one only stays if the
// game has kept to it, and its rest wins sooner.
pub fn quicker_win(known: KnownWin?, found: DatedWin) -> KnownWin {
  proved require if known?.rest is some(rest) {
    rest.win.position == found.win.position and rest.moves_played == found.moves_played
  }

  claim result.rest is some(kept)
    and is_no_slower(kept, found)
    and if known?.rest is some(rest) { is_no_slower(kept, rest) }
  claim can_force_win(
    found.win.winner,
    found.win.position,
    result.found.deadline() - found.moves_played,
    unrestrained,
  )

  if known is some(earlier) and earlier.rest is some(rest) {
    proof only_one_can_force_win(
      found.win.position, rest.win.plan.length, found.win.plan.length, unrestrained,
    )
    proof only_one_can_force_win(
      found.win.position, found.win.plan.length, rest.win.plan.length, unrestrained,
    )
    proof winning_plan_forces_win(
      rest.win.plan,
      rest.win.winner,
      rest.win.position,
      earlier.found.deadline() - rest.moves_played,
      unrestrained,
    )
    if rest.deadline() < found.deadline() { return earlier }
  }

  KnownWin(found)
}

// Steps the rest of the win past a move by either team.
pub fn KnownWin.follow(edit self, move: Move) {
  proved require if @rest is some(rest) { rest.win.position.allows(move) }

  rest = @rest else return
  @rest = rest.win.after(move).map(win => DatedWin { win, moves_played: rest.moves_played + 1 })
}

// Returns what's left of the win, or else the whole of it if the game has ended or left the plan.
pub fn KnownWin.to_show(self) -> DatedWin {
  if @rest is some(rest) and not rest.win.position.is_over() { rest } else { @found }
}
