// Proof-number search. It grows a game tree at whichever leaf would do most to settle the root.
part search_tree

import ./forced_win { Branch, ForcedWin, Plan, can_force_win, is_winning, stays_gentle }
import ./restraint { Restraint, has_room, restraint_leaves_a_move, unrestrained }
import ./rules { Move, Position, Team, most_moves }

// What a search says of a position.
pub type Finding = forced(ForcedWin) | unknown

// `positions` is how many the search looked at.
pub data Report { finding: Finding, positions: Int }

// Nodes are numbered by a u32.
const largest_budget = u32.max_value() - most_moves

const infinite = Int.max_value()

// Estimates stop growing here, so that no sum of them can overflow or be taken for infinite. That's
// several times what the largest search can reach.
const most_work = 1 << 40

// `proof` estimates the work that's left to show that the team to move wins, and `disproof` the
// work to show that it loses. There are no draws.
type Node {
  move: Move?,  // This led here, so only the root has none.
  proof: Int,
  disproof: Int,
  first_child: u32 = 0,
  child_count: u16 = 0,
}

fn Node.settled(move: Move?, is_won: Bool) -> Node {
  if is_won {
    Node { move, proof: 0, disproof: infinite }
  } else {
    Node { move, proof: infinite, disproof: 0 }
  }
}

fn Node.is_won(self) -> Bool { @proof == 0 }
fn Node.is_lost(self) -> Bool { @disproof == 0 }
fn Node.is_settled(self) -> Bool { @is_won() or @is_lost() }

// Under a move limit, the team counts as losing unless it wins within this many moves of the root.
type MoveLimit { team: Team, moves: Int }

// The root is the first node, and each node's children are next to each other.
type Tree {
  nodes: List<Node> = [],
  limit: MoveLimit?,
  places: ProofOnly<List<Place>> = proof_only([]),
}

fn Tree.children(self, at: Int) -> [Node] {
  node = @nodes[at]
  @nodes[node.first_child..Int(node.first_child) + node.child_count]
}

fn Tree.new_leaf(self, move: Move?, position: Position, depth: Int) -> Node {
  claim has_sound_numbers(result) and is_sound_leaf(result, position, @limit)
  claim result.move == move and result.first_child == 0 and result.child_count == 0

  team = position.to_move
  if position.winner() is some(winner) { return Node.settled(move, winner == team) }
  if @limit is some(limit) and depth >= limit.moves {
    return Node.settled(move, limit.team != team)
  }

  Node {
    move,
    proof: work_to_beat(team.opponent(), position),
    disproof: work_to_beat(team, position),
  }
}

// A team with more frogs takes far more work to beat. In trials, this estimate settled short wins
// with a half to a sixth of the positions that starting every leaf at 1 did.
fn work_to_beat(team: Team, position: Position) -> Int {
  claim if not position.is_over() { 0 < result <= most_work }

  position.frog_count(team).pow(8)
}

fn Tree.expand(edit self, at: Int, position: Position, restraint: Restraint, depth: Int) {
  proved require is_open(self, at, position, restraint, depth) and @nodes[at].child_count == 0

  claim never panics
  claim is_sound(self, at) and has_grown(old self, self)
  claim @nodes[at].child_count > 0 and not @nodes[at].is_settled()
  claim @nodes[..at] == (old @nodes)[..at]

  proof restraint_leaves_a_move(restraint, position)
  first = @nodes.size
  moves = restraint.moves(position)
  for index, move in moves {
    invariant @nodes.size == first + index and @places.size == @nodes.size
    invariant @nodes[..first] == old @nodes and @places[..first] == old @places
    invariant every child in first..@nodes.size {
      is_child(@nodes[child], @places[child], at, @places[at])
        and @nodes[child].move == moves[child - first]
        and @nodes[child].first_child == 0
        and @nodes[child].child_count == 0
        and has_sound_numbers(@nodes[child])
        and is_sound_leaf(@nodes[child], @places[child].position, @limit)
    }

    next = position.after(move)
    leaf = @new_leaf(move, next, depth + 1)
    @nodes.push(leaf)
    spec place = Place {
      position: next,
      restraint: restraint.after(position, move),
      depth: depth + 1,
      parent: at,
    }

    @places = proof_only(@places + [place])
    if leaf.is_lost() { break }  // One winning move is enough.
  }

  @nodes[at].first_child = u32(first)
  @nodes[at].child_count = u16(@nodes.size - first)

  prove is_linked(@nodes, @places, at)
  prove every other in 0..first { is_linked(@nodes, @places, other) }
}

// A team wins if any move leaves its opponent lost, and loses if they all leave it winning.
fn Tree.update_numbers(edit self, at: Int) {
  proved require is_sound(self, at) and 0 <= at < @nodes.size
  proved require @nodes[at].child_count > 0 and not @nodes[at].is_settled()

  claim never panics
  claim is_sound(self, @places[at].parent)
  claim @nodes.size == old @nodes.size and @places == old @places and @limit == old @limit
  claim @nodes[..at] == (old @nodes)[..at]

  proof = @nodes[@most_proving_child(at)].disproof
  disproof = if proof == 0 {
    infinite
  } else {
    min(@children(at).sum(child => child.proof), most_work)
  }

  @nodes[at].proof = proof
  @nodes[at].disproof = disproof
}

fn Tree.most_proving_child(self, at: Int) -> Int {
  proved require is_linked(@nodes, @places, at) and @nodes[at].child_count > 0

  spec first = @nodes[at].first_child
  claim first <= result < first + @nodes[at].child_count
  claim every child in first..first + @nodes[at].child_count {
    @nodes[result].disproof <= @nodes[child].disproof
  }

  index = @children(at).find_min_by(child => child.disproof) else panic("nobody is ever stuck")
  @nodes[at].first_child + index
}

// Expands the most-proving leaf below a node, and updates the nodes on the way back up.
fn Tree.grow(edit self, at: Int, position: Position, restraint: Restraint, depth: Int) {
  proved require is_open(self, at, position, restraint, depth)
  decreases @nodes.size - at

  claim never panics except ["deep recursion"]
  claim terminates
  claim is_sound(self, @places[at].parent) and has_grown(old self, self)
  claim @nodes[..at] == (old @nodes)[..at]

  if @nodes[at].child_count == 0 {
    @expand(at, position, restraint, depth)
  } else {
    child = @most_proving_child(at)
    move = @move_to(child)
    @grow(child, position.after(move), restraint.after(position, move), depth + 1)
  }

  @update_numbers(at)
}

fn Tree.move_to(self, child: Int) -> Move { @nodes[child].move else panic("the root is no child") }

// Reads the winner's plan out of a settled node.
fn Tree.plan(self, at: Int) -> Plan {
  proved require is_sound(self, -1) and 0 <= at < @nodes.size
  proved require @nodes[at].is_settled()
  decreases @nodes.size - at

  // The plan beats every defense, unless its team only outlasted a move limit or beat a restrained
  // opponent. A restrained team's own plan is gentle.
  spec position = @places[at].position
  spec winner = winner_at(@nodes[at], position)
  spec restraint = @places[at].restraint
  spec is_real = @limit?.team != winner.opponent() and restraint.team != winner.opponent()
  claim if is_real { is_winning(result, winner, position) }
  claim if restraint.team == winner {
    stays_gentle(result, winner, position, restraint.has_captured)
  }

  claim result.length < @nodes.size - at
  claim never panics except ["deep recursion"]

  var plan = Plan {}
  spec first = @nodes[at].first_child
  for index, child in @children(at) {
    invariant every branch in plan.branches {
      restraint.allows(position, branch.move)
        and branch.rest.length < plan.length
        and (not is_real or is_winning(branch.rest, winner, position.after(branch.move)))
        and (restraint.team != winner
          or stays_gentle(
            branch.rest,
            winner,
            position.after(branch.move),
            restraint.after(position, branch.move).has_captured,
          ))
    }

    invariant every done in first..first + index {
      if @nodes[at].is_lost() or @nodes[done].is_lost() {
        any branch in plan.branches { @nodes[done].move == branch.move }
      }
    }

    if @nodes[at].is_won() and not child.is_lost() { continue }
    child_at = @nodes[at].first_child + index
    rest = @plan(child_at)
    plan.length = max(plan.length, rest.length + 1)
    plan.branches.push(Branch { move: @move_to(child_at), rest })
  }

  plan
}

// Says that a finding doesn't have a restrained team capture twice running to win.
pub spec fn respects_restraint(finding: Finding, restraint: Restraint) -> Bool {
  if finding is :forced(win) and win.winner == restraint.team {
    stays_gentle(win.plan, win.winner, win.position, restraint.has_captured)
  }
}

// Says that there's a restrained team, and that it can't force a win however long it's given.
pub spec fn has_no_gentle_win(position: Position, restraint: Restraint) -> Bool {
  restraint.team is some(team)
    and every moves: Int { not can_force_win(team, position, moves, restraint) }
}

// A win over a move limit or a restraint isn't one against every defense, so it's unknown too.
fn search(position: Position, budget: Int, limit: MoveLimit?, restraint: Restraint) -> Report {
  proved require budget <= largest_budget and has_room(restraint, position)

  claim if result.finding is :forced(win) { win.position == position }
  claim respects_restraint(result.finding, restraint)
  claim terminates
  claim never panics except ["deep recursion"]
  claim 1 <= result.positions <= max(budget, 1) + most_moves
  claim if limit is none and result.finding is :unknown {
    result.positions >= budget or has_no_gentle_win(position, restraint)
  }

  var tree = Tree {
    limit,
    places: proof_only([Place { position, restraint, depth: 0, parent: -1 }]),
  }

  tree.nodes.push(tree.new_leaf(none, position, 0))
  while not tree.nodes[0].is_settled() and tree.nodes.size < budget {
    // A sound tree with an unsettled root has a leaf to expand, so each step adds a node.
    invariant is_sound(tree, -1)
    decreases budget + most_moves - tree.nodes.size

    tree.grow(0, position, restraint, 0)
  }

  root = tree.nodes[0]
  unknown = Report { finding: :unknown, positions: tree.nodes.size }
  if not root.is_settled() { return unknown }
  winner = if root.is_won() { position.to_move } else { position.to_move.opponent() }
  loser = winner.opponent()
  if limit?.team == loser { return unknown }
  if restraint.team == loser {
    prove every moves: Int {
      limit is not none or not can_force_win(loser, position, moves, restraint)
    } by {
      if limit is none { loser_cannot_win(tree, 0, loser, moves) }
    }

    return unknown
  }

  win = ForcedWin.of(winner, position, tree.plan(0)) else panic("the search made a faulty plan")
  Report { finding: :forced(win), positions: tree.nodes.size }
}

// The first win that a search finds may dawdle, so this spends what's left on quicker ones.
fn quickest_win(position: Position, budget: Int, restraint: Restraint) -> Report {
  proved require budget <= largest_budget and has_room(restraint, position)

  claim if result.finding is :forced(win) { win.position == position }
  claim respects_restraint(result.finding, restraint)
  claim terminates
  claim never panics except ["deep recursion"]
  claim 1 <= result.positions <= max(budget, 1) + most_moves
  claim if result.finding is :unknown {
    result.positions >= budget or has_no_gentle_win(position, restraint)
  }

  var report = search(position, budget, none, restraint)
  while report.finding is :forced(win) and win.plan.length > 2 and report.positions < budget {
    decreases budget + most_moves - report.positions

    // The winner always makes a game's last move, so the next quicker win is two moves shorter.
    limit = MoveLimit { team: win.winner, moves: win.plan.length - 2 }
    quicker = search(position, budget - report.positions, limit, restraint)
    report.positions += quicker.positions
    if quicker.finding is :unknown { break }
    report.finding = quicker.finding
  }

  report
}

// Hunts for a forced win by either team, and stops once it has looked at `budget` positions. If the
// win is a restrained team's, and captures twice running, it goes on to look for a gentle one.
pub fn hunt(position: Position, budget: Int, restraint: Restraint = unrestrained) -> Report {
  proved require budget <= largest_budget and has_room(restraint, position)

  // A win is only reported if it's real, and its team can deliver it. Anything less is unknown.
  claim if result.finding is :forced(win) {
    win.position == position and can_force_win(win.winner, position, win.plan.length, unrestrained)
  }

  claim respects_restraint(result.finding, restraint)

  // Every plan that it reads out passes the check, and nothing else in it can fail.
  claim never panics except ["deep recursion"]

  // It ends, at most one expansion past its budget. It only gives up once the budget is spent, or
  // there's no gentle win to find.
  claim terminates
  claim result.positions <= max(budget, 1) + most_moves
  claim if result.finding is :unknown {
    result.positions >= budget or has_no_gentle_win(position, restraint)
  }

  // The restraint changes no other finding than its own team's win that isn't gentle.
  spec usual = quickest_win(position, budget, unrestrained)
  claim if respects_restraint(usual.finding, restraint) { result == usual }

  report = quickest_win(position, budget, unrestrained)
  is_rough = report.finding is :forced(win)
    and win.winner == restraint.team
    and not win.plan.is_gentle(position, restraint)
  if not is_rough { return report }
  if report.positions >= budget { return Report { ..report, finding: :unknown } }

  gentle = quickest_win(position, budget - report.positions, restraint)
  Report { ..gentle, positions: report.positions + gentle.positions }
}
