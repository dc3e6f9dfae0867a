// Forced wins. A search may propose any plan, but it only becomes a ForcedWin once it has been
// replayed against every defense.
import ./restraint { Restraint, unrestrained }
import ./rules { Move, Position, Team }

// What it means to have a forced win. `moves` counts the moves of both teams.
pub spec fn can_force_win(
  team: Team,
  position: Position,
  moves: Int,
  restraint: Restraint,
) -> Bool {
  decreases max(moves, 0)

  if position.is_over() { return position.winner() == team }
  if moves <= 0 { return false }
  if position.to_move == team {
    any move: Move {
      restraint.allows(position, move)
        and can_force_win(team, position.after(move), moves - 1, restraint.after(position, move))
    }
  } else {
    every move: Move {
      if restraint.allows(position, move) {
        can_force_win(team, position.after(move), moves - 1, restraint.after(position, move))
      }
    }
  }
}

// Two teams can't both have a forced win, however long each is given.
pub proof fn only_one_can_force_win(
  position: Position,
  own_moves: Int,
  other_moves: Int,
  restraint: Restraint,
) {
  decreases max(own_moves + other_moves, 0)

  spec team = position.to_move
  claim not (can_force_win(team, position, own_moves, restraint)
    and can_force_win(team.opponent(), position, other_moves, restraint))

  if own_moves > 0 and other_moves > 0 {
    prove every move: Move {
      if position.allows(move) {
        (next, later) = (position.after(move), restraint.after(position, move))
        not (can_force_win(team, next, own_moves - 1, later)
          and can_force_win(team.opponent(), next, other_moves - 1, later))
      }
    } by {
      if position.allows(move) {
        only_one_can_force_win(
          position.after(move),
          other_moves - 1,
          own_moves - 1,
          restraint.after(position, move),
        )
      }
    }
  }
}

// A plan has one branch on the winner's turn, and a branch for each defense on the loser's.
// `length` is the most moves that the game can still last.
pub data Plan { length: Size = 0, branches: List<Branch> = [] }
pub data Branch { move: Move, rest: Plan }

pub spec fn is_winning(plan: Plan, team: Team, position: Position) -> Bool {
  decreases plan.length

  if position.is_over() { return position.winner() == team }
  plan.branches.size > 0
    and (position.to_move == team or has_every_move(plan, position))
    and every branch in plan.branches {
      position.allows(branch.move)
        and branch.rest.length < plan.length
        and is_winning(branch.rest, team, position.after(branch.move))
    }
}

pub spec fn has_every_move(plan: Plan, position: Position) -> Bool {
  every move: Move {
    if position.allows(move) {
      any branch in plan.branches { branch.move == move }
    }
  }
}

fn Plan.answers_every_move(self, position: Position) -> Bool {
  claim result == has_every_move(self, position)

  position.moves().all(move => @branches.any(branch => branch.move == move))
}

fn Plan.wins(self, team: Team, position: Position) -> Bool {
  claim result == is_winning(self, team, position)

  if position.is_over() { return position.winner() == team }
  if @branches.is_empty() { return false }
  if position.to_move != team and not @answers_every_move(position) { return false }
  for branch in @branches {
    if not position.allows(branch.move) or branch.rest.length >= @length { return false }
    if not branch.rest.wins(team, position.after(branch.move)) { return false }
  }

  true
}

// Says that no line of a plan has `team` capture on two of its moves in a row. `has_captured` is
// whether its last move before the plan was a capture.
pub spec fn stays_gentle(plan: Plan, team: Team, position: Position, has_captured: Bool) -> Bool {
  decreases plan.length

  every branch in plan.branches {
    position.allows(branch.move)
      and branch.rest.length < plan.length
      and if position.to_move == team {
        not (has_captured and position.is_capture(branch.move))
          and stays_gentle(
            branch.rest,
            team,
            position.after(branch.move),
            position.is_capture(branch.move),
          )
      } else {
        stays_gentle(branch.rest, team, position.after(branch.move), has_captured)
      }
  }
}

// Says whether a restraint allows every move of a plan.
pub fn Plan.is_gentle(self, position: Position, restraint: Restraint) -> Bool {
  decreases @length

  claim if restraint.team is some(team) {
    result == stays_gentle(self, team, position, restraint.has_captured)
  }

  for branch in @branches {
    move = branch.move
    if not restraint.allows(position, move) or branch.rest.length >= @length { return false }
    if not branch.rest.is_gentle(position.after(move), restraint.after(position, move)) {
      return false
    }
  }

  true
}

pub type ForcedWin {
  pub readonly winner: Team,
  pub readonly position: Position,
  pub readonly plan: Plan,
}
  claim is_winning(@plan, @winner, @position)
  claim can_force_win(@winner, @position, @plan.length, unrestrained)

// Returns none unless the plan beats every defense.
pub fn ForcedWin.of(winner: Team, position: Position, take plan: Plan) -> ForcedWin? {
  claim (result is not none) == is_winning(old plan, winner, position)
  claim if result is some(win) { win.winner == winner and win.position == position }

  if not plan.wins(winner, position) { return none }
  proof winning_plan_forces_win(plan, winner, position, plan.length, unrestrained)
  ForcedWin { winner, position, plan }
}

// Returns the winner's next move, or on the loser's turn, the defense that holds out longest.
pub fn ForcedWin.next_move(self) -> Move {
  require not @position.is_over()

  claim @position.allows(result) and @plan.branches.any(branch => branch.move == result)
  claim any chosen in @plan.branches {
    chosen.move == result
      and every other in @plan.branches { other.rest.length <= chosen.rest.length }
  }

  longest = @plan.branches.max_by(branch => branch.rest.length) else panic("a plan ended early")
  longest.move
}

// Returns what's left of the win after a move. That's none only if the winner left the plan.
pub fn ForcedWin.after(self, move: Move) -> ForcedWin? {
  require @position.allows(move)

  claim if @position.to_move != @winner or move == @next_move() { result is not none }
  claim if result is some(rest) {
    rest.winner == @winner
      and rest.position == @position.after(move)
      and rest.plan.length < @plan.length
      and any taken in @plan.branches { taken.move == move and taken.rest == rest.plan }
  }

  branch = try @plan.branches.first_where(branch => branch.move == move)
  position = @position.after(move)
  proof winning_plan_forces_win(branch.rest, @winner, position, branch.rest.length, unrestrained)
  ForcedWin { winner: @winner, position, plan: branch.rest }
}

// A plan still wins if its own team is restrained, provided that it's gentle.
pub proof fn winning_plan_forces_win(
  plan: Plan,
  team: Team,
  position: Position,
  moves: Int,
  restraint: Restraint,
) {
  require is_winning(plan, team, position), moves >= plan.length
  require restraint.team != team or stays_gentle(plan, team, position, restraint.has_captured)
  decreases plan.length

  claim can_force_win(team, position, moves, restraint)

  if not position.is_over() {
    prove every branch in plan.branches {
      can_force_win(
        team,
        position.after(branch.move),
        moves - 1,
        restraint.after(position, branch.move),
      )
    } by {
      winning_plan_forces_win(
        branch.rest,
        team,
        position.after(branch.move),
        moves - 1,
        restraint.after(position, branch.move),
      )
    }
  }
}
