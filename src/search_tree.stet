// What the search's tree means. Each step of the search keeps it sound, which is why the search
// ends, and why the plan that it reads out always passes its check.
part of proof_search

// Where a node stands in the game. The root's parent is -1.
spec data Place { position: Position, restraint: Restraint, depth: Int, parent: Int }

// A node is won, is lost, or has work left on both sides.
spec fn has_sound_numbers(node: Node) -> Bool {
  (node.proof == 0 and node.disproof == infinite)
    or (node.proof == infinite and node.disproof == 0)
    or (0 < node.proof <= most_work and 0 < node.disproof <= most_work)
}

spec fn winner_at(node: Node, position: Position) -> Team {
  if node.is_won() { position.to_move } else { position.to_move.opponent() }
}

// A finished game is settled for its winner. Only a missed move limit settles any other leaf.
spec fn is_sound_leaf(node: Node, position: Position, limit: MoveLimit?) -> Bool {
  if position.is_over() {
    return node.is_settled() and position.winner() == winner_at(node, position)
  }

  not node.is_settled() or limit?.team == winner_at(node, position).opponent()
}

spec fn is_child(node: Node, place: Place, parent: Int, from: Place) -> Bool {
  node.move is some(move)
    and from.restraint.allows(from.position, move)
    and place.position == from.position.after(move)
    and place.restraint == from.restraint.after(from.position, move)
    and place.depth == from.depth + 1
    and place.parent == parent
}

// A node's children come after it, and it has one for every open move, unless one of them wins.
spec fn is_linked(nodes: [Node], places: [Place], at: Int) -> Bool {
  if not (0 <= at < nodes.size and nodes.size == places.size) { return false }
  first = nodes[at].first_child
  end = first + nodes[at].child_count
  if first == end { return end <= nodes.size }
  at < first
    and end <= nodes.size
    and every child in first..end { is_child(nodes[child], places[child], at, places[at]) }
    and (nodes[end - 1].is_lost() or every move: Move {
      if places[at].restraint.allows(places[at].position, move) {
        any child in first..end { nodes[child].move == move }
      }
    })
}

// A node is won if a child is lost, and lost if they're all won.
spec fn is_up_to_date(nodes: [Node], places: [Place], limit: MoveLimit?, at: Int) -> Bool {
  if not (0 <= at < nodes.size and nodes.size == places.size) { return false }
  node = nodes[at]
  first = node.first_child
  end = first + node.child_count
  if first == end { return is_sound_leaf(node, places[at].position, limit) }
  end <= nodes.size
    and node.is_won() == (any child in first..end { nodes[child].is_lost() })
    and node.is_lost() == (every child in first..end { nodes[child].is_won() })
}

// `stale` is the one node whose numbers may lag behind its children's, or -1 if there's none.
spec fn is_sound(tree: Tree, stale: Int) -> Bool {
  tree.places.size == tree.nodes.size
    and every at in 0..tree.nodes.size { has_sound_numbers(tree.nodes[at]) }
    and every at in 0..tree.nodes.size { is_linked(tree.nodes, tree.places, at) }
    and every at in 0..tree.nodes.size {
      at == stale or is_up_to_date(tree.nodes, tree.places, tree.limit, at)
    }
}

spec fn is_open(tree: Tree, at: Int, position: Position, restraint: Restraint, depth: Int) -> Bool {
  is_sound(tree, -1)
    and 0 <= depth <= at < tree.nodes.size < largest_budget
    and not tree.nodes[at].is_settled()
    and tree.places[at].position == position
    and tree.places[at].restraint == restraint
    and tree.places[at].depth == depth
    and has_room(restraint, position)
}

spec fn has_grown(earlier: Tree, later: Tree) -> Bool {
  earlier.nodes.size < later.nodes.size <= earlier.nodes.size + most_moves
    and earlier.places.is_prefix_of(later.places)
    and later.limit == earlier.limit
}

// Without a move limit, the team that a node is settled against can't win there, however long it
// has.
proof fn loser_cannot_win(tree: Tree, at: Int, team: Team, moves: Int) {
  require is_sound(tree, -1), tree.limit is none, 0 <= at < tree.nodes.size
  require tree.nodes[at].is_settled(), team != winner_at(tree.nodes[at], tree.places[at].position)
  decreases tree.nodes.size - at

  claim not can_force_win(team, tree.places[at].position, moves, tree.places[at].restraint)

  node = tree.nodes[at]
  prove every child in node.first_child..node.first_child + node.child_count {
    if node.is_lost() or tree.nodes[child].is_lost() {
      not can_force_win(team, tree.places[child].position, moves - 1, tree.places[child].restraint)
    }
  } by {
    if node.is_lost() or tree.nodes[child].is_lost() {
      loser_cannot_win(tree, child, team, moves - 1)
    }
  }
}
