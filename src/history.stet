// What `undo` and `retry` go back to.
import ./game { Game }

// Holds the game as it stood before each move that a person made, with the oldest first.
pub type History { pub readonly games: List<Game> = [] }
  // Going back never lands on the computer's turn.
  claim every earlier in @games { not earlier.is_computers_turn() }

  claim every later in 0..@games.size {
    every at in 0..later { @games[at].moves_played() < @games[later].moves_played() }
  }

// Says that a history goes back through this very game, and stops before each move that a person
// made.
pub spec fn leads_to(history: History, game: Game) -> Bool {
  every earlier in history.games { is_earlier_in(earlier, game) }
    and every at, played in game.record {
      played.position.to_move == game.computer
        or any earlier in history.games { earlier.moves_played() == at }
    }
}

spec fn is_earlier_in(earlier: Game, game: Game) -> Bool {
  earlier.moves_played() < game.moves_played()
    and earlier.record.is_prefix_of(game.record)
    and earlier.position == game.record[earlier.moves_played()].position
    and earlier.computer == game.computer
    and earlier.is_gentle == game.is_gentle
}

pub fn History.new() -> History { History {} }

pub fn History.is_empty(self) -> Bool { @games.is_empty() }

// Keeps the game as it stood before a person's move.
pub fn History.remember(edit self, take game: Game) {
  proved require not game.is_computers_turn()
  proved require every earlier in @games { earlier.moves_played() < game.moves_played() }

  @games.push(game)
}

// Forgets a person's last move, and returns the game as it stood before it.
pub fn History.undo(edit self) -> Game? { @games.pop() }

// Undoes every move from `number` on. That one has to be a person's.
pub fn History.undo_from(edit self, number: Int) -> Game {
  proved require any earlier in @games { earlier.moves_played() == number - 1 }

  claim result.moves_played() == number - 1
  claim (old @games).get(@games.size) == result and @games.is_prefix_of(old @games)

  at = @games.find_where(game => game.moves_played() == number - 1)
    else panic("a person's move is in the history")
  @games.truncate(at + 1)
  @games.remove(at)
}
