// Plays whole games by what `proof` prints, as a player who trusts it would.
import random
import ./display
import ./model
import ./player { as_typed, reply_to }
import ./proof_search
import ./rules { Move, Position, Team }
import ./session { Session }

// The team and the move that `proof` names.
data NamedWin { winner: Team, by_move: Int }

// What a player knows from reading the replies.
type Follower {
  session: Session,
  position: Position,
  moves_heard: Int = 0,
  is_on_plan: Bool = false,  // A win has been found, and its winner hasn't strayed since.
  named: NamedWin? = none,
}

fn number_in(word: Str) -> Int {
  word.trim_chars(ascii_set(".,")).to_int() else panic("no number")
}

fn move_in(line: Str) -> Move? {
  [_, _, from, "over", over, "to", ..] = line.words().list() else return none
  Move { from: number_in(from), over: number_in(over) }
}

fn Follower.hear(edit self, reply: Str) {
  for line in reply.lines() {
    if line.contains(" a forced win for ")
        or line.contains(" win, by ")
        or line.contains(" win by ") {
      @is_on_plan = true
    } else if move_in(line) is some(move) {
      @position = @position.after(move)
      @moves_heard += 1
    }
  }
}

// Returns the proof's first move, which has to be the game's next one. Its win is never put off.
fn Follower.read_proof(edit self) -> Move {
  heading = "Before move {@moves_heard + 1}:\n\n{display.board(@position)}\n"
  shown = reply_to(edit @session, "proof")
  expect shown.starts_with(heading)
  [summary, first, ..] = shown[heading.size..].lines() else panic("the proof is too short")
  [team, "wins", "by", "move", number, ..] = summary.words().list() else panic("no move is named")
  winner: Team = if team == "Green" { :green } else { :red }
  by_move = number_in(number)
  if @named is some(earlier) {
    expect winner == earlier.winner and by_move <= earlier.by_move
  }

  @named = NamedWin { winner, by_move }
  move_in(first) else panic("no move is shown")
}

// What the player does at a turn. Otherwise the winner plays the proof's move, and the loser any.
type Detour = nothing | hunt | undo

// Returns how many moves were taken from a proof.
fn follow_proofs(seed: Int, computer: Team?, is_gentle: Bool, detours: [Detour]) -> Int {
  start = model.random_position(seed, quiet_moves: 2)
  var follower = Follower {
    session: Session(start, computer, :tadpole, is_gentle),
    position: start,
  }

  var rng = random.new(seed), turns = 0, followed = 0
  var before_moves = List<Follower>()
  follower.hear(follower.session.greet())
  while rng.choice(follower.position.moves()) is some(any_move) {
    detour = detours.get(turns) else :nothing
    turns += 1
    if detour == :undo and before_moves.pop() is some(earlier) {
      _ = reply_to(edit follower.session, "undo")
      follower = Follower { ..earlier, session: follower.session }
      continue
    }

    // A hunt that ends as unknown takes seconds.
    if detour == :hunt and proof_search.hunt(follower.position, 5_000).verdict is :forced(_) {
      if follower.is_on_plan { _ = follower.read_proof() }
      follower.hear(reply_to(edit follower.session, "hunt"))
    }

    var move = any_move
    if follower.is_on_plan {
      shown = follower.read_proof()
      if follower.named?.winner == follower.position.to_move {
        move = shown
        followed += 1
      } else {
        expect reply_to(edit follower.session, "proof {as_typed(move)}").contains(
          "\n  {display.numbered_move(follower.moves_heard + 1, follower.position, move)}  (your try)\n"
        )
      }
    }

    before_moves.push(follower)
    follower.hear(reply_to(edit follower.session, as_typed(move)))
  }

  if follower.named is some(named) {
    expect model.winner_within(follower.position, 0) == named.winner
    expect follower.moves_heard <= named.by_move
  }

  followed
}

test "proof starts from the real board, and whoever follows it wins by the move that it names" (
  seed: Int,
  computer: Team?,
  is_gentle: Bool,
  detours: List<Detour>,
) {
  set_time_limit(120s)
  _ = follow_proofs(seed, computer, is_gentle, detours)
}

test "that includes wins that take several moves, against the computer or another person" {
  set_time_limit(120s)
  computer = each<Team?>(:red, none)
  hunts = List.filled(20, Detour.hunt)
  followed = List.filled_by(80, seed => follow_proofs(seed, computer, false, hunts))
  expect followed.count(moves => moves >= 3) >= 3
}
