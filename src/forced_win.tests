import ./notation { parse_moves, parse_position }

// Green can't capture anything, and then Red's frog on 18 finishes by vaulting the one on 17.
fn lost_race() -> Position { parse_position("1 2 / 17 18+4") }

const finish = Move { from: 18, over: 17 }

fn race_plan(answer: Move) -> Plan {
  rest = Plan { length: 1, branches: [Branch { move: answer, rest: Plan {} }] }
  Plan { length: 2, branches: lost_race().moves().map(move => Branch { move, rest }) }
}

test "a plan that answers every defense is accepted, and can be followed to the win" {
  win = ForcedWin.of(:red, lost_race(), race_plan(finish)) else panic("refused")
  rest = win.after(each(lost_race().moves())) else panic("no answer")
  expect rest.next_move() == finish
  expect rest.after(finish)?.position.winner() == :red
  expect rest.after(Move { from: 17, over: 18 }) is none
}

test "a plan that overlooks a defense is refused" {
  var plan = race_plan(finish)
  _ = plan.branches.remove(each(0..plan.branches.size))
  expect ForcedWin.of(:red, lost_race(), plan) is none
}

test "a plan is refused if it stops early, cheats, understates its length or loses" {
  expect ForcedWin.of(each(Team.all), lost_race(), Plan { length: 9 }) is none
  expect ForcedWin.of(:red, lost_race(), race_plan(Move { from: 17, over: 18 })) is none
  expect ForcedWin.of(:red, lost_race(), race_plan(Move { from: 18, over: 9 })) is none
  expect ForcedWin.of(:red, lost_race(), Plan { ..race_plan(finish), length: 1 }) is none
  expect ForcedWin.of(:green, lost_race(), race_plan(finish)) is none
}

// Returns a plan with just one line of play.
fn line_of(moves: [Move]) -> Plan {
  move = moves.first() else return Plan {}
  Plan { length: moves.size, branches: [Branch { move, rest: line_of(moves[1..]) }] }
}

test "a plan is gentle unless its team captures on two of its own moves in a row" {
  // Every move but the first is a capture.
  start = parse_position("1 5 8 16 / 3 7 10 18")
  moves = parse_moves("1 8, 3 15, 15 7, 8 16") else panic("miswritten")
  expect not line_of(moves).is_gentle(start, Restraint { team: :red, has_captured: false })
  expect line_of(moves[..3]).is_gentle(start, Restraint { team: :red, has_captured: false })
  expect not line_of(moves[..2]).is_gentle(start, Restraint { team: :red, has_captured: true })
  expect line_of(moves)
    .is_gentle(start, Restraint { team: :green, has_captured: each(false, true) })
}

test "one rough line is enough to make a plan not gentle" {
  // The finishing vault lands on 16, where only one of Green's defenses puts a frog.
  start = parse_position("2 9 / 17 18+4")
  var plan = Plan { length: 2 }
  for move in start.moves() {
    if start.is_capture(move) { continue }
    plan.branches.push(Branch { move, rest: line_of([finish]) })
  }

  expect plan.is_gentle(start, Restraint { team: :red, has_captured: false })
  expect not plan.is_gentle(start, Restraint { team: :red, has_captured: true })
  plan.branches.retain(branch => branch.move.landing() != 16)
  expect plan.branches.size > 1
    and plan.is_gentle(start, Restraint { team: :red, has_captured: true })
}
