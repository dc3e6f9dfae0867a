// A game in progress, with the forced win that has been found in it and the computer's promise.
import ./forced_win { ForcedWin, can_force_win, stays_gentle, winning_plan_forces_win }
import ./known_win { DatedWin, KnownWin, is_no_slower, quicker_win }
import ./lookahead
import ./proof_search { Report }
import ./restraint { Restraint, unrestrained }
import ./rules { Move, Position, Team, has_both_teams }

// `budget` is how many positions it hunts through for a forced win, and `depth` is how many moves
// it looks ahead if it finds none.
pub table Level | budget: Int | depth: Int {
  tadpole       | 300         | 1
  frog          | 20_000      | 3
  bullfrog      | 2_000_000   | 6
}

// A move of the game, and the position that it was played from.
pub data PlayedMove { position: Position, move: Move }

pub type Game {
  pub readonly position: Position,
  pub readonly computer: Team?,  // This is none if two people are playing.
  pub readonly is_gentle: Bool,  // A gentle computer never captures twice running.
  pub readonly record: List<PlayedMove> = [],
  pub readonly known_win: KnownWin? = none,  // This may be either team's.
}
  claim has_both_teams(@position)

  // The record is one game of allowed moves, which leads to where the game stands.
  claim every at, played in @record {
    played.position.allows(played.move)
      and played.position.after(played.move) == position_after(self, at + 1)
  }

  // The known win comes from this game, and counts its moves as the game did. What's left of it
  // starts where the game stands.
  claim if @known_win?.found is some(found) {
    is_dated_rightly(found, self) and not found.win.position.is_over()
  }

  claim if @known_win?.rest is some(rest) {
    rest.win.position == @position and rest.moves_played == @moves_played()
  }

  // After an announcement, either the computer has won, or there's still time for it to.
  claim if @announcement() is some(announced) {
    if @position.is_over() {
      @position.winner() == @computer and @moves_played() <= announced.deadline()
    } else {
      @moves_played() < announced.deadline()
    }
  }

  // That holds because it always has a plan that fits the time that's left.
  claim if @announcement() is some(announced) {
    @known_win?.rest is some(rest) and is_no_slower(rest, announced)
  }

  // The announcement was true before every move that has been played since, even for a computer
  // that had to stay gentle.
  claim if @announcement() is some(announced) {
    announced.moves_played <= @moves_played() and every at in announced.moves_played..@record.size {
      can_force_win(
        announced.win.winner,
        @record[at].position,
        announced.deadline() - at,
        restraint_after(self, at),
      )
    }
  }

  // A gentle computer has never captured on two of its moves in a row, and doesn't plan to.
  claim if @is_gentle {
    every at in 2..@record.size {
      not (is_computers_capture(self, at - 2) and is_computers_capture(self, at))
    }
  }

  claim if @is_gentle and @rest_of_announcement() is some(rest) {
    stays_gentle(rest.plan, rest.winner, @position, has_captured(self, @moves_played()))
  }

  claim every method { @is_gentle == old @is_gentle }

  // An announcement is never withdrawn or changed.
  claim every method {
    old @announcement() is none or @announcement() == old @announcement()
  }

// Returns where the game stood after this many moves.
pub spec fn position_after(game: Game, moves: Int) -> Position {
  if 0 <= moves < game.record.size { game.record[moves].position } else { game.position }
}

// `at` counts the game's moves from 0.
spec fn is_computers_capture(game: Game, at: Int) -> Bool {
  game.record.get(at) is some(played)
    and played.position.to_move == game.computer
    and played.position.is_capture(played.move)
}

// The teams take turns, so the computer's last move is one of the last two.
spec fn has_captured(game: Game, moves: Int) -> Bool {
  is_computers_capture(game, moves - 1) or is_computers_capture(game, moves - 2)
}

// Returns what held the computer back after this many moves.
pub spec fn restraint_after(game: Game, moves: Int) -> Restraint {
  if not game.is_gentle { return unrestrained }
  Restraint { team: game.computer, has_captured: has_captured(game, moves) }
}

// Against a gentle computer, the player never loses two frogs within four moves of the game.
pub proof fn player_has_time_to_recover(game: Game, player: Team, moves: Int) {
  require game.is_gentle, game.computer == player.opponent(), 0 <= moves <= game.moves_played()

  claim every later in moves..=min(moves + 4, game.moves_played()) {
    position_after(game, later).frog_count(player)
      >= position_after(game, moves).frog_count(player) - 1
  }

  only_a_capture_costs_a_frog(game, player, moves)
  only_a_capture_costs_a_frog(game, player, moves + 1)
  only_a_capture_costs_a_frog(game, player, moves + 2)
  only_a_capture_costs_a_frog(game, player, moves + 3)
}

proof fn only_a_capture_costs_a_frog(game: Game, player: Team, at: Int) {
  require game.computer == player.opponent(), at >= 0

  claim position_after(game, at + 1).frog_count(player)
    == position_after(game, at).frog_count(player)
      - if is_computers_capture(game, at) { 1 } else { 0 }
  claim at >= game.moves_played()
    or position_after(game, at + 1).to_move != position_after(game, at).to_move
}

// Says that the game really stood at a win's position after the number of moves that it counts
// from.
spec fn is_dated_rightly(found: DatedWin, game: Game) -> Bool {
  found.moves_played <= game.moves_played()
    and position_after(game, found.moves_played) == found.win.position
}

// Says that a win can be forced from where the game stands now, by the move that it names.
pub spec fn can_be_delivered(found: DatedWin, game: Game) -> Bool {
  can_force_win(
    found.win.winner,
    game.position,
    found.deadline() - game.moves_played(),
    unrestrained,
  )
}

// Says that the game is still on a plan for the same team, which wins no later than the last did.
pub spec fn is_on_course(earlier: Game, later: Game) -> Bool {
  if earlier.known_win?.rest is some(was) {
    later.known_win?.rest is some(rest) and is_no_slower(rest, was)
  }
}

pub proof fn announcement_stays_true(game: Game) {
  spec restraint = restraint_after(game, game.moves_played())
  claim if game.announcement() is some(announced) {
    can_be_delivered(announced, game)
      and can_force_win(
        announced.win.winner,
        game.position,
        announced.deadline() - game.moves_played(),
        restraint,
      )
  }

  if game.announcement() is some(announced) and game.rest_of_announcement() is some(rest) {
    moves = announced.deadline() - game.moves_played()
    winning_plan_forces_win(rest.plan, rest.winner, game.position, moves, unrestrained)
    winning_plan_forces_win(rest.plan, rest.winner, game.position, moves, restraint)
  }
}

pub fn Game.new(position: Position, computer: Team?, is_gentle: Bool = false) -> Game {
  proved require not position.is_over()

  claim result.position == position and result.computer == computer
  claim result.record.is_empty() and result.known_win is none
  claim result.is_gentle == is_gentle

  Game { position, computer, is_gentle }
}

pub fn Game.moves_played(self) -> Size { @record.size }

// Returns the win that the computer has announced, as it was found.
pub fn Game.announcement(self) -> read DatedWin? {
  // The computer only announces its own wins, and none of those is known without binding it.
  claim if @known_win?.found is some(found) and found.win.winner == @computer {
    result == found
  } else {
    result is none
  }

  known = try @known_win
  if known.found.win.winner == @computer { known.found } else { none }
}

// Returns what's left of the announced win, which the computer has to play.
fn Game.rest_of_announcement(self) -> read ForcedWin? {
  if @announcement() is none { none } else { @known_win?.rest?.win }
}

pub fn Game.is_computers_turn(self) -> Bool {
  not @position.is_over() and @computer == @position.to_move
}

// Returns what held the computer back after this many moves, by its own last move until then.
pub fn Game.restraint(self, moves: Size) -> Restraint {
  require moves <= @moves_played()

  claim result == restraint_after(self, moves)

  if not @is_gentle { return unrestrained }
  last = @record[..moves].last_where(played => played.position.to_move == @computer)
  Restraint {
    team: @computer,
    has_captured: last is some(played) and played.position.is_capture(played.move),
  }
}

// Plays a person's move, or fails with a Refusal.
pub fn Game.play(edit self, move: Move) {
  proved require not @is_computers_turn()

  claim succeeds == (old @position).allows(move)
  claim if succeeds { is_one_move_on(old self, move, self) } else { self == old self }

  if @position.refusal(move) is some(reason) { fail reason }
  @advance(move)
}

// Hunts for a forced win by either team, on either's turn. If it finds the computer's, the computer
// announces that win, and follows its plan from then on. A gentle computer's wins only count if
// they never capture twice running.
pub fn Game.hunt(edit self, level: Level) -> Report {
  proved require @announcement() is none and not @position.is_over()

  claim has_same_moves(old self, self)
  claim is_on_course(old self, self)
  claim if result.finding is :forced(win) {
    found = DatedWin { win, moves_played: @moves_played() }
    knows_of_win(self, win, old self)
      and if win.winner == @computer {
        @announcement() == found and @known_win?.rest == found
      } else {
        @announcement() is none
      }
  } else {
    self == old self
  }

  // It only says unknown once the budget is spent, or if a gentle computer has no gentle win.
  claim if result.finding is :unknown and result.positions < level.budget {
    @is_gentle and @computer is some(team) and every moves: Int {
      not can_force_win(team, @position, moves, restraint_after(self, @moves_played()))
    }
  }

  // It holds back nothing that the search found.
  claim last proof_search.hunt returned found and result == found

  report = proof_search.hunt(@position, level.budget, @restraint(@moves_played()))
  if report.finding is :forced(win) {
    @known_win = quicker_win(@known_win, DatedWin { win, moves_played: @moves_played() })
  }

  report
}

// Says that `win` was found where `searched` stands, and that the game's known win names a move by
// which its team could force a win from there.
spec fn knows_of_win(game: Game, win: ForcedWin, searched: Game) -> Bool {
  win.position == searched.position
    and game.known_win?.found is some(found)
    and found.win.winner == win.winner
    and can_be_delivered(found, searched)
}

pub spec fn has_same_moves(earlier: Game, later: Game) -> Bool {
  later.position == earlier.position
    and later.record == earlier.record
    and later.computer == earlier.computer
}

// `hunt` is none if the computer was already following a forced win.
pub data ComputerTurn { move: Move, hunt: Report? }

pub fn Game.play_computer(edit self, level: Level) -> ComputerTurn {
  proved require @is_computers_turn()

  claim is_one_move_on(old self, result.move, self)
  claim not @is_computers_turn()
  claim is_on_course(old self, self)
  claim terminates
  claim never panics except ["deep recursion"]

  // It hunts until it has announced a win, and announces just the wins that it finds for itself.
  claim (result.hunt is none) == (old @announcement() is not none)
  claim if result.hunt?.finding is some(:forced(win)) { knows_of_win(self, win, old self) }
  claim if result.hunt is some(report) {
    if report.finding is :forced(win) and win.winner == @computer {
      @announcement() == DatedWin { win, moves_played: old @moves_played() }
    } else {
      @announcement() is none
    }
  }

  // Once it has announced a win, it plays that plan's move.
  claim if old @rest_of_announcement() is some(rest) {
    result.move == rest.next_move() and @rest_of_announcement() == rest.after(result.move)
  } else if @announcement() is some(announced) {
    result.move == announced.win.next_move()
      and @rest_of_announcement() == announced.win.after(result.move)
  }

  // The lookahead is denied its captures only when a gentle computer has just made one.
  claim before lookahead.best_move(position, _, restraint) {
    restraint.may_capture(position)
      == not (old @is_gentle and has_captured(old self, old @moves_played()))
  }

  hunt: Report? = if @announcement() is none { @hunt(level) } else { none }
  move = if @rest_of_announcement() is some(rest) {
    rest.next_move()
  } else {
    lookahead.best_move(@position, level.depth, @restraint(@moves_played()))
  }

  @advance(move)
  ComputerTurn { move, hunt }
}

pub spec fn is_one_move_on(earlier: Game, move: Move, later: Game) -> Bool {
  earlier.position.allows(move)
    and later.position == earlier.position.after(move)
    and later.record == earlier.record + [PlayedMove { position: earlier.position, move }]
    and later.computer == earlier.computer
}

fn Game.advance(edit self, move: Move) {
  proved require @position.allows(move)
  proved require if @rest_of_announcement() is some(rest) and @is_computers_turn() {
    move == rest.next_move()
  }

  proved require if @is_gentle and @is_computers_turn() and has_captured(self, @moves_played()) {
    not @position.is_capture(move)
  }

  claim is_one_move_on(old self, move, self)
  claim @known_win?.found == old @known_win?.found
  claim if old @known_win?.rest is some(rest) { @known_win?.rest?.win == rest.win.after(move) }

  proof announcement_stays_true(self)
  if edit @known_win is some(known) { known.follow(move) }
  @record.push(PlayedMove { position: @position, move })
  @position = @position.after(move)
}
