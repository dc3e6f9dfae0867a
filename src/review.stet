// Puts the verdicts on a finished game into words.
import ./display
import ./game { Game }
import ./rules { Move }
import ./verdicts { Verdict, judge }

fn verdict_text(verdict: Verdict) -> Text {
  match verdict {
    :wins(last_move) => "wins by move {last_move}"
    :loses(last_move) => "loses by move {last_move}"
    :unknown => "unknown"
  }
}

// A gentle computer's captures weren't open to it just after it had made one.
fn open_vaults(game: Game, number: Int) -> List<Move> {
  require 1 <= number <= game.moves_played()

  game.restraint(number - 1).moves(game.record[number - 1].position)
}

// Returns a line that counts the vaults that were better than the one played, if there were any.
fn better_vaults(game: Game, number: Int, played: Verdict) -> Text {
  if played is :wins(_) { return "" }

  open = open_vaults(game, number).map(vault => judge(game, number, vault))
  winning = open.count(verdict => verdict is :wins(_))
  unknown = open.count(verdict => verdict is :unknown)
  if winning > 0 {
    "   Vaults known to win: {winning} of {open.size}.\n"
  } else if played is :loses(_) and unknown > 0 {
    "   Vaults not known to lose: {unknown} of {open.size}.\n"
  } else {
    ""
  }
}

pub fn whole_game(game: Game) -> Text {
  var text = ""
  for index, played in game.record {
    number = index + 1
    verdict = judge(game, number, played.move)
    text += "{display.numbered_move(number, played.position, played.move)}"
    text += "  ({verdict_text(verdict)})\n{better_vaults(game, number, verdict)}"
  }

  text += "{display.status(game.position)}\n"
  text + "Type \"review\" or \"retry\" and a move's number, to look closer or play it again.\n"
}

// Lists every vault that was open at a move, with its verdict.
pub fn one_move(game: Game, number: Int) -> Text {
  require 1 <= number <= game.moves_played()

  played = game.record[number - 1]
  var text = display.board_before(number, played.position)
  for vault in open_vaults(game, number) {
    verdict = verdict_text(judge(game, number, vault))
    mark = if vault == played.move { "  <- played" } else { "" }
    text += "  {display.move_text(played.position, vault)}  ({verdict}){mark}\n"
  }

  text
}
