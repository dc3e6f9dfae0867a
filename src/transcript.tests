// Plays whole games, and holds the program to its word. These tests go by the printed text, as a
// player would, and count the moves for themselves.
import random
import ./game { Level }
import ./model
import ./player { Detour, Onlooker, as_typed, number_in, reply_to }
import ./proof_search
import ./rules { Frog, Position, Team }
import ./session { Session }

data Promise { made_after: Int, by_move: Int }

// What a player knows from reading the replies.
type Listener {
  onlooker: Onlooker,
  computer: Team,
  is_gentle: Bool,
  has_computer_just_captured: Bool = false,
  move_lines: List<Text> = [],
  last_to_vault: Frog? = none,
  promise: Promise? = none,
  has_heard_announcement: Bool = false,

  // The lines for the moves since the promise, and the player's own moves among them.
  promised_moves: List<Text> = [],
  defenses: List<Text> = [],
}

// Any words that name a move for the computer's win are a promise, and it never changes.
fn Listener.hear_promise(edit self, by_move: Int) {
  promise = @promise else Promise { made_after: @onlooker.moves_heard, by_move }
  expect promise.by_move == by_move
  @promise = promise
}

fn Listener.hear(edit self, reply: Str) {
  name = if @computer == :green { "Green" } else { "Red" }
  for line in reply.lines() {
    if line.strip_prefix("{name} announces a forced win, by move ") is some(rest) {
      expect not @has_heard_announcement
      @has_heard_announcement = true
      @hear_promise(number_in(rest.cut(' ').0))
    } else if line.strip_prefix("{name} can force a win by move ") is some(rest) {
      @hear_promise(number_in(rest.cut(' ').0))
    } else if line.starts_with("{name}'s hunt ") or line.starts_with("{name} has found ") {
      expect @promise is none
    } else if @onlooker.read_move(line) is some(move) {
      @move_lines.push(line)
      if @promise is not none {
        @promised_moves.push(line)
        if @onlooker.position.to_move != @computer { @defenses.push(as_typed(move)) }
      }

      if @onlooker.position.to_move == @computer {
        captures = line.ends_with(", capture")
        expect not (@is_gentle and @has_computer_just_captured and captures)
        @has_computer_just_captured = captures
      }

      @onlooker.follow(move)
      @last_to_vault = @onlooker.position.ring[move.landing()]
    } else if line.cut_text(" went around the world ").1 is some(rest) {
      expect @last_to_vault is some(frog) and rest == "{frog.laps} times!"
    }
  }
}

// A review lists the moves that stand. It credits a promise from the move before it on, and
// otherwise sees no further than six moves.
fn Listener.hear_review(self, reply: Str) {
  judged = reply.lines().filter(line => line.ends_with(")"))
  expect judged.size == @move_lines.size
  for index, line in judged {
    number = index + 1
    verdict = line.strip_prefix("{@move_lines[index]}  (") else panic("another move is listed")
    last_move = verdict.trim_suffix(")").cut_text(" by move ").1.map(number_in)
    if @promise is some(promise) and number >= promise.made_after {
      is_computers = line.starts_with("{number}. {@computer.title}: ")
      expect verdict.starts_with(if is_computers { "wins " } else { "loses " })
      expect last_move is some(last) and (last == promise.by_move or last <= number + 5)
    } else if last_move is some(last) {
      expect number <= last <= number + 5
    }
  }
}

// A hunt that ends as unknown takes seconds, so test/run.sh tries those.
fn is_quick_to_hunt(position: Position) -> Bool {
  proof_search.hunt(position, Level.frog.budget).finding is :forced(_)
}

// Plays at random against the computer, and returns what was promised.
fn play_and_listen(
  seed: Int,
  computer: Team,
  level: Level,
  detours: [Detour] = [],
  is_gentle: Bool = false,
) -> Promise? {
  start = model.random_position(seed, quiet_moves: 2)
  var session = Session(start, computer, level, is_gentle)
  var listener = Listener { onlooker: Onlooker { position: start }, computer, is_gentle }
  var rng = random.new(seed), reply = session.greet()
  var before_moves = List<Listener>(), detours_left = detours
  listener.hear(reply)
  while rng.choice(listener.onlooker.position.moves()) is some(move) {
    expect reply.ends_with("\n{computer.opponent().title} to move.\n")
    if listener.promise is some(promise) {
      expect reply_to(edit session, "hunt")
        .starts_with("{computer.title} can force a win by move {promise.by_move}.")
    }

    detour = detours_left.first() else :nothing
    if not detours_left.is_empty() { detours_left = detours_left[1..] }
    match detour {
      :nothing => {}
      :hunt => if is_quick_to_hunt(listener.onlooker.position) {
        listener.hear(reply_to(edit session, "hunt"))
      }
      :undo => if before_moves.pop() is some(earlier) {
        reply = reply_to(edit session, "undo")
        listener = earlier
        continue
      }
      :new => {
        reply = reply_to(edit session, "new")
        listener = Listener { onlooker: Onlooker { position: start }, computer, is_gentle }
        listener.hear(reply)
        before_moves.clear()
        continue
      }
    }

    before_moves.push(listener)
    reply = reply_to(edit session, as_typed(move))
    expect reply.cut_text(": ").1 is some(rest)
      and rest.starts_with("{move.from} over {move.over} to ")
    listener.hear(reply)
  }

  winner = model.winner_within(listener.onlooker.position, 0) else panic("the game stopped early")
  expect reply.contains("\n{winner.title} wins, ")
  listener.hear_review(reply_to(edit session, "review"))
  promise = try listener.promise
  expect winner == computer and listener.onlooker.moves_heard <= promise.by_move

  // The proof starts where the promise was made, and its longest defense lasts to the named move.
  shown = reply_to(edit session, "proof")
  expect shown.starts_with("Before move {promise.made_after + 1}:\n")
  expect shown.contains("\n{computer.title} wins by move {promise.by_move}. ")
  [.., last_move, ending] = shown.lines() else panic("the proof is too short")
  expect last_move.starts_with("  {promise.by_move}. {computer.title}: ")
  expect ending.starts_with("  {computer.title} wins, ")

  // Given the same defense, it shows just the moves that were played, and the same result.
  result = reply.lines().first_where(line => line.contains(" wins, ")) else panic("no result")
  replayed = reply_to(edit session, "proof {listener.defenses.join(", ")}")
  played = listener.promised_moves.join("\n  ")
  expect replayed.replace("  (your try)", "").ends_with(" of play.\n  {played}\n  {result}\n")
  promise
}

test "what the player is told comes true" (seed: Int, computer: Team) {
  _ = play_and_listen(seed, computer, :tadpole)
}

test "what the player is told comes true, whenever they hunt, undo or start again" (
  seed: Int,
  computer: Team,
  detours: List<Detour>,
) {
  set_time_limit(120s)
  _ = play_and_listen(seed, computer, :tadpole, detours)
}

test "long wins that are announced in the middle of a game come true" {
  promises = List.filled_by(40, seed => play_and_listen(seed, Team.all[seed % 2], :frog))
  long_and_late = promises.count(made => {
    made is some(promise) and promise.made_after >= 2 and promise.by_move >= promise.made_after + 5
  })

  expect long_and_late > 0
}

test "long wins that a hunt names before the computer has found them come true" {
  set_time_limit(120s)
  hunts = List.filled(20, Detour.hunt)
  var long_wins = 0
  for seed in 0..40 {
    computer = Team.all[seed % 2]
    promise = play_and_listen(seed, computer, :tadpole, hunts) else continue

    // A promise that's made on the player's turn is an even number of moves from its end.
    length = promise.by_move - promise.made_after
    if length % 2 == 0 and length >= 6 { long_wins += 1 }
  }

  expect long_wins > 0
}

test "a gentle computer keeps its word, and never captures twice running" (
  seed: Int,
  computer: Team,
  detours: List<Detour>,
) {
  set_time_limit(120s)
  _ = play_and_listen(seed, computer, :tadpole, detours, is_gentle: true)
}
