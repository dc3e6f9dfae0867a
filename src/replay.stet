// Shows a forced win, against the defenses that the player wants to try.
import ./display
import ./forced_win { Plan }
import ./known_win { DatedWin }
import ./rules { Move }

fn ending_count(plan: Plan) -> Int {
  if plan.branches.is_empty() { return 1 }
  var count = 0
  for branch in plan.branches { count += ending_count(branch.rest) }
  count
}

// The loser plays `defenses` first, and then whatever holds out longest against the plan.
pub fn show(dated: DatedWin, defenses: [Move]) -> Text {
  proved require not dated.win.position.is_over()

  // Whatever the defense, the moves that it shows are allowed, and none comes after the move that
  // was named. The only result that it shows is the promised win.
  claim before display.numbered_move(shown_number, shown_from, shown_move) {
    shown_from.allows(shown_move) and dated.moves_played < shown_number <= dated.deadline()
  }

  claim before display.status(end) { end.winner() == dated.win.winner }

  // They make one game, which starts from the win's own position.
  claim before display.numbered_move(shown_number, shown_from, _) {
    (display.numbered_move never called
        and shown_number == dated.moves_played + 1
        and shown_from == dated.win.position)
      or (last display.numbered_move(last_number, last_from, last_move) returned _
        and shown_number == last_number + 1
        and last_from.allows(last_move)
        and shown_from == last_from.after(last_move))
  }

  // On the winner's turn, it starts with the plan's own move.
  claim before display.numbered_move(shown_number, shown_from, shown_move) {
    if shown_number == dated.moves_played + 1 and shown_from.to_move == dated.win.winner {
      shown_move == dated.win.next_move()
    }
  }

  var win = dated.win, number: Int = dated.moves_played, untried = defenses
  var text = display.board_before(number + 1, win.position)
  text += "{win.winner.title} wins by move {dated.deadline()}. "
  text += "The proof has {ending_count(win.plan).with_noun("line", "lines")} of play.\n"

  while not win.position.is_over() {
    invariant win.winner == dated.win.winner
    invariant dated.moves_played <= number <= dated.deadline() - win.plan.length

    position = win.position
    var move = win.next_move(), note = ""
    if position.to_move != win.winner {
      if untried.first() is some(defense) {
        move = defense
        note = "  (your try)"
        untried = untried[1..]
      } else {
        note = "  (longest of {win.plan.branches.size.with_noun("defense", "defenses")})"
      }
    }

    if position.refusal(move) is some(reason) {
      return "{text}{display.refusal_text(reason, position, move)}\n"
    }

    number += 1
    text += "  {display.numbered_move(number, position, move)}{note}\n"
    win = win.after(move) else panic("a forced win answers every defense")
  }

  text += "  {display.status(win.position)}\n"
  if not untried.is_empty() { text += "The game ended before the rest of your defense.\n" }
  text
}
