import ./model
import ./notation { parse_position }

test "a hunt finds the quickest win that plain minimax does, and claims none quicker" {
  position = model.random_position(each(0..60), quiet_moves: each(0, 2))
  report = hunt(position, 50_000)
  for moves in 1..=4 {
    found: Team? = if report.finding is :forced(win) and win.plan.length <= moves {
      win.winner
    } else {
      none
    }

    expect found == model.winner_within(position, moves)
  }
}

test "a search that's cut short says unknown, even one step from the end" {
  position = parse_position("2 5 9 / 3 6 18")
  whole = search(position, 100_000, none, unrestrained)
  expect whole.finding is :forced(_) and whole.positions > 100

  // The last expansion adds at most one position for each of three frogs' five partners.
  for budget in [0, 1, 2, 100, whole.positions / 2, whole.positions - 15] {
    expect hunt(position, budget).finding is :unknown
  }
}

test "a hard position uses up the budget, and no more than one expansion beyond it" {
  report = hunt(parse_position("1 5 8 16 / 3 7 10 18"), 5_000)
  expect report.finding is :unknown
  expect 5_000 <= report.positions < 5_000 + 4 * 7
}

test "the search for a gentle plan shares the budget, and counts the positions of both" {
  position = parse_position("4 6+1 1 / 2+1 15+1 3+1")
  gentle = Restraint { team: :green }
  rough = hunt(position, 10_000)
  whole = hunt(position, 10_000, gentle)
  expect rough.positions == 123
  expect whole.finding is :forced(win) and win.plan.length == 3
  expect whole.positions == 123 + quickest_win(position, 10_000, gentle).positions

  for budget in 1..whole.positions {
    report = hunt(position, budget, gentle)
    expect report.positions < budget + 3 * 5
    if report.finding is :unknown { expect report.positions >= budget }
  }

  expect hunt(position, 123, gentle) == Report { finding: :unknown, positions: 123 }
}
