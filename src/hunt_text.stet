// Puts what a hunt found into words. The game has already kept the find by then.
import ./game { Game }
import ./known_win { DatedWin }
import ./proof_search { Report }
import ./rules { Team }

fn unknown(report: Report) -> Text {
  "unknown (stopped after {report.positions.with_commas()} positions)."
}

fn announces(announced: DatedWin) -> Text {
  name = announced.win.winner.title
  "{name} announces a forced win, by move {announced.deadline()} at the latest.\n"
}

pub fn can_force(found: DatedWin) -> Text {
  "{found.win.winner.title} can force a win by move {found.deadline()}. Type \"proof\" to see how.\n"
}

// Returns what the computer says of the hunt that it made before its move.
pub fn computers_remark(team: Team, report: Report, game: Game) -> Text {
  if game.announcement() is some(announced) { return announces(announced) }
  match report.finding {
    :forced(win) => "{team.title} has found a forced win for {win.winner.title}. Can you?\n"
    :unknown => "{team.title}'s hunt for a forced win: {unknown(report)}\n"
  }
}

// Answers a `hunt` that searched. It names the win that the game kept, which may be an older and
// quicker one than the report's.
pub fn players_answer(report: Report, game: Game) -> Text {
  if report.finding is :unknown { return "The hunt for a forced win: {unknown(report)}\n" }
  kept = game.known_win?.rest else panic("a hunt's find leaves the game with a plan")
  announced = game.announcement() else return can_force(kept)
  can_force(kept) + announces(announced)
}
