// The conversation with the player. It takes lines and returns whole lines, and uses no ports.
import ./display
import ./forced_win { can_force_win }
import ./game {
  Game, Level, announcement_stays_true, can_be_delivered, has_same_moves, is_on_course,
}
import ./help
import ./history { History, leads_to }
import ./hunt_text
import ./notation
import ./openings
import ./replay
import ./restraint { unrestrained }
import ./review
import ./rules { Move, Position, Team }

const nothing_to_undo = "There's no move of yours to take back."

pub type Session {
  first_position: Position,
  pub readonly game: Game,
  level: Level,
  history: History = History(),
}
  claim not @first_position.is_over()
  claim leads_to(@history, @game)

  // No command changes the computer's level, its team or whether it's gentle.
  claim every method {
    @level == old @level
      and @game.computer == old @game.computer
      and @game.is_gentle == old @game.is_gentle
  }

// The computer owes no move, so either the game is over or a person can play.
pub spec fn awaits_player(session: Session) -> Bool {
  session.game.position.is_over() or session.game.computer != session.game.position.to_move
}

pub fn Session.new(
  position: Position,
  computer: Team?,
  level: Level,
  is_gentle: Bool = false,
) -> Session {
  proved require not position.is_over()

  claim result.game.position == position and result.game.computer == computer
  claim result.level == level and result.game.is_gentle == is_gentle

  Session { first_position: position, game: Game(position, computer, is_gentle), level }
}

// Call this before `respond`, since it makes the first move if that's the computer's.
pub fn Session.greet(edit self) -> Text {
  claim awaits_player(self)
  claim terminates
  claim never panics except ["deep recursion"]

  "{help.rules_text}\n\n{help.hint}\n" + @start()
}

// Returns none if the player quits.
pub fn Session.respond(edit self, line: Str) -> Text? {
  proved require awaits_player(self)

  // Whatever is typed, the turn comes back to the player.
  claim awaits_player(self)
  claim terminates

  // Each opening is tested, and no plan that fits in memory has enough endings to overflow a count.
  claim never panics except ["deep recursion", openings.position, replay.ending_count]

  // A review changes nothing at all.
  claim if Session.review called { self == old self }

  command = line.lower_ascii()
  if notation.parse_move(command) is some(move) { return @play(move) }
  match command.words().list() {
    [] => ""
    ["moves"] => display.move_list(@game.position) + @prompt()
    ["board"] => @view()
    ["hunt"] => @hunt()
    ["proof", ..] => @show_proof(command.trim().trim_prefix("proof"))
    ["undo"] => @undo()
    ["review"] => @review(none)
    ["review", number] => @review(number)
    ["retry", number] => @retry(number)
    ["new"] => @restart(@first_position)
    ["new", number] => @start_opening(number)
    ["rules"] => "{help.rules_text}\n"
    ["help"] => "{help.commands_text}\n"
    ["quit"] => none
    else => "{help.hint}\n"
  }
}

fn Session.prompt(self) -> Text { "{display.status(@game.position)}\n" }

fn Session.view(self) -> Text { "\n{display.board(@game.position)}\n{@prompt()}" }

fn Session.start(edit self) -> Text {
  opening = @view()
  if @game.is_computers_turn() { opening + @computer_turn() + @view() } else { opening }
}

fn Session.restart(edit self, position: Position) -> Text {
  proved require not position.is_over()

  self = Session(position, @game.computer, @level, @game.is_gentle)
  @start()
}

fn Session.start_opening(edit self, word: Str) -> Text {
  if word.to_int() is some(typed) and openings.Number.of(typed) is some(number) {
    @restart(openings.position(number))
  } else {
    "The openings are numbered from 1 to {openings.count}.\n"
  }
}

// Says that a session is just as it was before one of its moves, and has no later history.
spec fn is_rewound(before: Session, after: Session) -> Bool {
  before.history.games.get(after.history.games.size) == after.game
    and after.history.games.is_prefix_of(before.history.games)
    and after.first_position == before.first_position
    and after.level == before.level
}

fn Session.undo(edit self) -> Text {
  // It goes back to just how things stood before the player's last move, if there was one.
  claim if (old @history).games.last() is some(earlier) {
    @game == earlier and old @history.games == @history.games + [earlier]
  } else {
    self == old self
  }

  claim if not (old @history).is_empty() { is_rewound(old self, self) and result == @view() }

  @game = @history.undo() else return "{nothing_to_undo}\n"
  @view()
}

// Reads the number of a move that has been played.
fn Session.move_number(self, word: Str) -> Int? {
  number = try word.to_int()
  if 1 <= number <= @game.moves_played() { number } else { none }
}

fn Session.numbering_text(self) -> Text {
  "The moves are numbered from 1 to {@game.moves_played()}.\n"
}

fn Session.review(self, word: Str?) -> Text {
  if not @game.position.is_over() { return "A review has to wait until the game is over.\n" }
  typed = word else return review.whole_game(@game)
  number = @move_number(typed) else return @numbering_text()
  review.one_move(@game, number)
}

fn Session.retry(edit self, word: Str) -> Text {
  // It goes back to just before any move that a person made, and leaves and prints just what `undo`
  // does there. Otherwise it changes nothing.
  claim if word.to_int() is some(number)
      and (old @game).record.get(number - 1) is some(played)
      and played.position.to_move != @game.computer {
    is_rewound(old self, self)
      and @game.moves_played() == number - 1
      and @game.position == played.position
      and result == @view()
  } else {
    self == old self
  }

  if @history.is_empty() { return "{nothing_to_undo}\n" }
  number = @move_number(word) else return @numbering_text()
  if @game.record[number - 1].position.to_move == @game.computer {
    return "Move {number} was the computer's.\n"
  }

  @game = @history.undo_from(number)
  @view()
}

// Says that the game stands at `position`, or one vault on from it if the computer had to move.
spec fn is_answered(position: Position, game: Game) -> Bool {
  if position.is_over() or game.computer != position.to_move { return game.position == position }
  any answer: Move {
    position.allows(answer) and game.position == position.after(answer)
  }
}

fn Session.play(edit self, move: Move) -> Text {
  proved require awaits_player(self)

  // An allowed move can be undone, and a refused one changes nothing.
  claim if (old @game).position.allows(move) {
    @history.games == old @history.games + [old @game]
  } else {
    self == old self
  }

  // The vault that was asked for is played. Nothing else moves, apart from the computer's answer.
  claim if (old @game).position.allows(move) {
    is_answered((old @game).position.after(move), @game)
  }

  // A winner who plays the move that `proof` shows stays on course, whatever the loser plays.
  claim if (old @game).known_win?.rest is some(rest)
      and (old @game).position.allows(move)
      and (rest.win.position.to_move != rest.win.winner or move == rest.win.next_move()) {
    is_on_course(old @game, @game)
  }

  // No move gets the computer out of its promise.
  claim old @game.announcement() is none or @game.announcement() == old @game.announcement()

  earlier = @game
  position = earlier.position
  @game.play(move) catch reason { return "{display.refusal_text(reason, position, move)}\n" }
  @history.remember(earlier)

  var reply = "{display.numbered_move(@game.moves_played(), position, move)}\n"
  if @game.is_computers_turn() { reply += @computer_turn() }
  reply += @view()
  if @game.position.is_over() { reply += help.after_game(@game.announcement() is not none) }
  reply
}

fn Session.computer_turn(edit self) -> Text {
  proved require @game.is_computers_turn()

  claim is_on_course(old @game, @game)

  // It tells the player of an announcement as it makes it, with the move that the game holds it to.
  // Otherwise it admits to a win that its opponent really has, or says unknown.
  spec team = (old @game).position.to_move
  claim if old @game.announcement() is none {
    if @game.announcement() is some(announced) {
      result.starts_with("{team.title} announces a forced win, by move {announced.deadline()} ")
    } else {
      result.starts_with("{team.title}'s hunt for a forced win: unknown ")
        or (result.starts_with("{team.title} has found a forced win for {team.opponent().title}.")
          and @game.known_win?.found is some(found)
          and can_force_win(
            team.opponent(),
            old @game.position,
            found.deadline() - old @game.moves_played(),
            unrestrained,
          ))
    }
  }

  position = @game.position
  turn = @game.play_computer(@level)
  played = "{display.numbered_move(@game.moves_played(), position, turn.move)}\n"
  report = turn.hunt else return played
  hunt_text.computers_remark(position.to_move, report, @game) + played
}

// The player's hunts get the largest budget, whatever the computer's level is.
fn Session.hunt(edit self) -> Text {
  // It says unknown, or names a team and a move by which that team really can force a win.
  claim @game.position.is_over()
    or result.starts_with("The hunt for a forced win: unknown ")
    or ((@game.announcement() else @game.known_win?.rest) is some(found)
      and result.starts_with("{found.win.winner.title} can force a win by move {found.deadline()}.")
      and can_be_delivered(found, @game))

  // If that's the computer's team, the game holds it to that move. The hunt that makes the
  // announcement tells the player so, and a later one only names the move again.
  claim if not @game.position.is_over() and @game.announcement() is some(announced) {
    team = announced.win.winner.title
    if old @game.announcement() is none {
      result
        == hunt_text.can_force(announced)
          + "{team} announces a forced win, by move {announced.deadline()} at the latest.\n"
    } else {
      result == hunt_text.can_force(announced)
    }
  }

  // It never puts off the win that `proof` was showing.
  claim is_on_course(old @game, @game)

  // It moves no frog, and leaves alone what `undo` goes back to. After an announcement it changes
  // nothing.
  claim has_same_moves(old @game, @game) and @history == old @history
  claim if old @game.announcement() is not none { self == old self }

  proof announcement_stays_true(@game)
  if @game.position.is_over() { return @prompt() }
  if @game.announcement() is some(announced) { return hunt_text.can_force(announced) }

  report = @game.hunt(:bullfrog)
  hunt_text.players_answer(report, @game)
}

fn Session.show_proof(self, arguments: Str) -> Text {
  // While an unfinished game has kept to the plan, it starts from the board as it stands.
  claim before replay.show(shown, _) {
    if @game.known_win?.rest is some(rest) and not @game.position.is_over() {
      shown == rest
        and shown.win.position == @game.position
        and shown.moves_played == @game.moves_played()
    } else {
      @game.known_win?.found == shown
    }
  }

  known = @game.known_win else return "No forced win has been found in this game.\n"
  defenses = notation.parse_moves(arguments)
    else return "Put commas between the loser's moves, as in \"proof 1 5, 9 3\".\n"

  replay.show(known.to_show(), defenses)
}
