import ./notation { parse_position }

// Green can't capture anything, and then Red's frog on 18 finishes by vaulting the one on 17.
fn lost_race() -> Position { parse_position("1 2 / 17 18+4") }

const finish = Move { from: 18, over: 17 }

fn race_plan(answer: Move) -> Plan {
  rest = Plan { length: 1, branches: [Branch { move: answer, rest: Plan {} }] }
  Plan { length: 2, branches: lost_race().moves().map(move => Branch { move, rest }) }
}

test "a plan that answers every defense is accepted, and can be followed to the win" {
  win = ForcedWin.of(:red, lost_race(), race_plan(finish)) else panic("refused")
  rest = win.after(each(lost_race().moves())) else panic("no answer")
  expect rest.next_move() == finish
  expect rest.after(finish)?.position.winner() == :red
  expect rest.after(Move { from: 17, over: 18 }) is none
}

test "a plan that overlooks a defense is refused" {
  var plan = race_plan(finish)
  _ = plan.branches.remove(each(0..plan.branches.size))
  expect ForcedWin.of(:red, lost_race(), plan) is none
}

test "a plan is refused if it stops early, cheats, understates its length or loses" {
  expect ForcedWin.of(each(Team.all), lost_race(), Plan { length: 9 }) is none
  expect ForcedWin.of(:red, lost_race(), race_plan(Move { from: 17, over: 18 })) is none
  expect ForcedWin.of(:red, lost_race(), race_plan(Move { from: 18, over: 9 })) is none
  expect ForcedWin.of(:red, lost_race(), Plan { ..race_plan(finish), length: 1 }) is none
  expect ForcedWin.of(:green, lost_race(), race_plan(finish)) is none
}
