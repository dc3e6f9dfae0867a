// Proof-number search. It grows a game tree at whichever leaf would do most to settle the root.
import ./forced_win { Branch, ForcedWin, Plan, can_force_win }
import ./rules { Move, Position, Team }

pub type Verdict = forced(ForcedWin) | unknown

// `positions` is how many the search looked at.
pub data Report { verdict: Verdict, positions: Int }

const infinite = Int.max_value()

// `proof` estimates the work that's left to show that the team to move wins, and `disproof` the
// work to show that it loses. There are no draws.
type Node {
  move: Move?,  // This led here, so only the root has none.
  proof: Int,
  disproof: Int,
  first_child: u32 = 0,
  child_count: u16 = 0,
}

fn Node.settled(move: Move?, is_won: Bool) -> Node {
  if is_won {
    Node { move, proof: 0, disproof: infinite }
  } else {
    Node { move, proof: infinite, disproof: 0 }
  }
}

fn Node.is_won(self) -> Bool { @proof == 0 }
fn Node.is_lost(self) -> Bool { @disproof == 0 }
fn Node.is_settled(self) -> Bool { @is_won() or @is_lost() }

// Under a deadline, the team counts as losing unless it wins within this many moves of the root.
type Deadline { team: Team, moves: Int }

// The root is the first node, and each node's children are next to each other.
type Tree { nodes: List<Node> = [], deadline: Deadline? }

fn Tree.children(self, at: Int) -> [Node] {
  node = @nodes[at]
  @nodes[node.first_child..node.first_child + node.child_count]
}

fn Tree.new_leaf(self, move: Move?, position: Position, depth: Int) -> Node {
  team = position.to_move
  if position.winner() is some(winner) { return Node.settled(move, winner == team) }
  if @deadline is some(deadline) and depth >= deadline.moves {
    return Node.settled(move, deadline.team != team)
  }

  Node {
    move,
    proof: work_to_beat(team.opponent(), position),
    disproof: work_to_beat(team, position),
  }
}

// A team with more frogs takes far more work to beat. In trials, this estimate settled short wins
// with a half to a sixth of the positions that starting every leaf at 1 did.
fn work_to_beat(team: Team, position: Position) -> Int { position.frog_count(team).pow(8) }

fn Tree.expand(edit self, at: Int, position: Position, depth: Int) {
  @nodes[at].first_child = u32(@nodes.size)
  for move in position.moves() {
    child = @new_leaf(move, position.after(move), depth + 1)
    @nodes.push(child)
    @nodes[at].child_count += 1
    if child.is_lost() { break }  // One winning move is enough.
  }
}

// A team wins if any move leaves its opponent lost, and loses if they all leave it winning.
fn Tree.update_numbers(edit self, at: Int) {
  proof = @nodes[@most_proving_child(at)].disproof
  disproof = if proof == 0 { infinite } else { @children(at).sum(child => child.proof) }
  @nodes[at].proof = proof
  @nodes[at].disproof = disproof
}

fn Tree.most_proving_child(self, at: Int) -> Int {
  index = @children(at).find_min_by(child => child.disproof) else panic("nobody is ever stuck")
  @nodes[at].first_child + index
}

// Expands the most-proving leaf below a node, and updates the nodes on the way back up.
fn Tree.grow(edit self, at: Int, position: Position, depth: Int) {
  if @nodes[at].child_count == 0 {
    @expand(at, position, depth)
  } else {
    child = @most_proving_child(at)
    @grow(child, position.after(@move_to(child)), depth + 1)
  }

  @update_numbers(at)
}

fn Tree.move_to(self, child: Int) -> Move { @nodes[child].move else panic("the root is no child") }

// Reads the winner's plan out of a settled node.
fn Tree.plan(self, at: Int) -> Plan {
  var plan = Plan {}
  for index, child in @children(at) {
    if @nodes[at].is_won() and not child.is_lost() { continue }
    child_at = @nodes[at].first_child + index
    rest = @plan(child_at)
    plan.length = max(plan.length, rest.length + 1)
    plan.branches.push(Branch { move: @move_to(child_at), rest })
  }

  plan
}

// A deadline that's missed says nothing about the real game, so its verdict is unknown too.
fn search(position: Position, budget: Int, deadline: Deadline?) -> Report {
  claim if result.verdict is :forced(win) { win.position == position }

  var tree = Tree { deadline }
  tree.nodes.push(tree.new_leaf(none, position, 0))
  while not tree.nodes[0].is_settled() and tree.nodes.size < budget { tree.grow(0, position, 0) }

  root = tree.nodes[0]
  unknown = Report { verdict: :unknown, positions: tree.nodes.size }
  if not root.is_settled() { return unknown }
  winner = if root.is_won() { position.to_move } else { position.to_move.opponent() }
  if deadline?.team == winner.opponent() { return unknown }

  win = ForcedWin.of(winner, position, tree.plan(0)) else panic("the search made a faulty plan")
  Report { verdict: :forced(win), positions: tree.nodes.size }
}

// Hunts for a forced win by either team, and stops once it has looked at `budget` positions. The
// first win that it finds may dawdle, so it spends what's left on looking for quicker ones.
pub fn hunt(position: Position, budget: Int) -> Report {
  // A win is only reported if it's real. Anything less is unknown.
  claim if result.verdict is :forced(win) {
    win.position == position and can_force_win(win.winner, position, win.plan.length)
  }

  var report = search(position, budget, none)
  while report.verdict is :forced(win) and win.plan.length > 2 and report.positions < budget {
    deadline = Deadline { team: win.winner, moves: win.plan.length - 2 }
    quicker = search(position, budget - report.positions, deadline)
    report.positions += quicker.positions
    if quicker.verdict is :unknown { break }
    report.verdict = quicker.verdict
  }

  report
}
