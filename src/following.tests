// Plays whole games by what `proof` prints, as a player who trusts it would.
import random
import ./display
import ./model
import ./player { Detour, Onlooker, as_typed, number_in, reply_to }
import ./proof_search
import ./rules { Move, Team }
import ./session { Session }

// The team and the move that `proof` names.
data NamedWin { winner: Team, by_move: Int }

// What a player knows from reading the replies.
type Follower {
  session: Session,
  onlooker: Onlooker,
  is_on_plan: Bool = false,  // A win has been found, and its winner hasn't strayed since.
  named: NamedWin? = none,
}

fn Follower.hear(edit self, reply: Str) {
  for line in reply.lines() {
    if line.contains(" a forced win for ")
        or line.contains(" win, by ")
        or line.contains(" win by ") {
      @is_on_plan = true
    } else if @onlooker.read_move(line) is some(move) {
      @onlooker.follow(move)
    }
  }
}

// Returns the proof's first move, which has to be the game's next one. Its win is never put off.
fn Follower.read_proof(edit self) -> Move {
  heading = "Before move {@onlooker.moves_heard + 1}:\n\n{display.board(@onlooker.position)}\n"
  shown = reply_to(edit @session, "proof")
  expect shown.starts_with(heading)
  [summary, first, ..] = shown[heading.size..].lines() else panic("the proof is too short")
  [team, "wins", "by", "move", number, ..] = summary.words().list() else panic("no move is named")
  winner: Team = if team == "Green" { :green } else { :red }
  by_move = number_in(number)
  if @named is some(earlier) {
    expect winner == earlier.winner and by_move <= earlier.by_move
  }

  @named = NamedWin { winner, by_move }
  @onlooker.read_move(first) else panic("no move is shown")
}

// Once a win has been found, its winner plays the proof's move, and the loser any. Returns how many
// moves were taken from a proof.
fn follow_proofs(seed: Int, computer: Team?, is_gentle: Bool, detours: [Detour]) -> Int {
  start = model.random_position(seed, quiet_moves: 2)
  var follower = Follower {
    session: Session(start, computer, :tadpole, is_gentle),
    onlooker: Onlooker { position: start },
  }

  var rng = random.new(seed), turns = 0, followed = 0
  var before_moves = List<Follower>()
  follower.hear(follower.session.greet())
  while rng.choice(follower.onlooker.position.moves()) is some(any_move) {
    detour = detours.get(turns) else :nothing
    turns += 1
    if detour == :undo and before_moves.pop() is some(earlier) {
      _ = reply_to(edit follower.session, "undo")
      follower = Follower { ..earlier, session: follower.session }
      continue
    }

    if detour == :new {
      follower = Follower { session: follower.session, onlooker: Onlooker { position: start } }
      follower.hear(reply_to(edit follower.session, "new"))
      before_moves.clear()
      continue
    }

    // A hunt that ends as unknown takes seconds.
    if detour == :hunt
        and proof_search.hunt(follower.onlooker.position, 5_000).finding is :forced(_) {
      if follower.is_on_plan { _ = follower.read_proof() }
      follower.hear(reply_to(edit follower.session, "hunt"))
    }

    var move = any_move
    if follower.is_on_plan {
      shown = follower.read_proof()
      if follower.named?.winner == follower.onlooker.position.to_move {
        move = shown
        followed += 1
      } else {
        onlooker = follower.onlooker
        tried = display.numbered_move(onlooker.moves_heard + 1, onlooker.position, move)
        expect reply_to(edit follower.session, "proof {as_typed(move)}")
          .contains("\n  {tried}  (your try)\n")
      }
    }

    before_moves.push(follower)
    follower.hear(reply_to(edit follower.session, as_typed(move)))
  }

  if follower.named is some(named) {
    expect model.winner_within(follower.onlooker.position, 0) == named.winner
    expect follower.onlooker.moves_heard <= named.by_move
  }

  followed
}

test "proof starts from the real board, and whoever follows it wins by the move that it names" (
  seed: Int,
  computer: Team?,
  is_gentle: Bool,
  detours: List<Detour>,
) {
  set_time_limit(120s)
  _ = follow_proofs(seed, computer, is_gentle, detours)
}

test "following proof delivers wins of several moves, against the computer or another person" {
  set_time_limit(120s)
  computer = each<Team?>(:red, none)
  hunts = List.filled(20, Detour.hunt)
  followed = List.filled_by(80, seed => follow_proofs(seed, computer, false, hunts))
  expect followed.count(moves => moves >= 3) >= 3
}
