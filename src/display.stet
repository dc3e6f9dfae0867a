// Puts positions and moves into words and pictures.
import ./rules {
  Meridian, Move, Position, Refusal, Team, has_both_teams, has_five_laps, laps_to_win,
  meridian_count,
}

// The ring runs clockwise from the date line at the top. Each row has a meridian on either side,
// this far from the middle, and the odd one out is at the bottom.
const half_widths = [3, 10, 15, 18, 19, 19, 17, 14, 8]
const middle = 26

// Shows a frog as its team's initial and its laps.
fn symbol(position: Position, at: Meridian) -> Text {
  frog = position.ring[at] else return ".."
  "{frog.team.title[..1]}{frog.laps}"
}

// Returns the laps of the team's leading frog.
fn most_laps(position: Position, team: Team) -> u8 {
  proved require position.frog_count(team) > 0

  claim never panics

  frogs = position.ring.filter_map(spot => spot).filter(frog => frog.team == team)
  frogs.map(frog => frog.laps).max() else panic("a team's last frog is never captured")
}

fn standing(position: Position, team: Team) -> Text {
  proved require has_both_teams(position)

  claim never panics

  count = position.frog_count(team).with_noun("frog", "frogs")
  "{team.title.pad_end(5)}  {count.pad_end(7)}  {most_laps(position, team)}/{laps_to_win} laps"
}

pub fn board(position: Position) -> Text {
  proved require has_both_teams(position)

  var picture = "date | line -->".pad_start(middle + 10) + "\n"
  for east, half_width in half_widths {
    west = meridian_count - 1 - east
    caption: Text = match east {
      0 => "|"
      4 => standing(position, :green)
      5 => standing(position, :red)
      else => ""
    }

    left = "{west} {symbol(position, west)}".pad_start(middle - half_width)
    inside = caption.pad_start(half_width + 1 + caption.size / 2).pad_end(2 * half_width + 1)
    picture += "{left}{inside}{symbol(position, east)} {east}\n"
  }

  bottom = half_widths.size
  picture + "{symbol(position, bottom)} {bottom}".pad_start(middle + 3) + "\n"
}

pub fn board_before(number: Int, position: Position) -> Text {
  proved require has_both_teams(position)

  "Before move {number}:\n\n{board(position)}\n"
}

// Describes a move that's about to be made, as in "1 over 12 to 4, +1 lap, capture".
pub fn move_text(position: Position, move: Move) -> Text {
  var text = "{move.from} over {move.over} to {move.landing()}"
  if move.laps() > 0 { text += ", +{Int(move.laps()).with_noun("lap", "laps")}" }
  if position.is_capture(move) { text += ", capture" }
  text
}

pub fn numbered_move(number: Int, position: Position, move: Move) -> Text {
  "{number}. {position.to_move.title}: {move_text(position, move)}"
}

pub fn move_list(position: Position) -> Text {
  position.moves().map(move => "  {move_text(position, move)}\n").join("")
}

// Says whose turn it is, or who has won and how.
pub fn status(position: Position) -> Text {
  // A win on laps is told with the number of laps that the winning frog has.
  claim if position.winner() is some(team) and has_five_laps(position, team) {
    any spot in position.ring {
      spot is some(frog)
        and frog.team == team
        and frog.laps >= 5
        and result == "{team.title} wins, with a frog that went around the world {frog.laps} times!"
    }
  }

  winner = position.winner() else return "{position.to_move.title} to move."
  if position.has_won_race(winner) {
    "{winner.title} wins, with a frog that went around the world {most_laps(position, winner)} times!"
  } else {
    "{winner.title} wins, since {winner.opponent().title} is down to one frog!"
  }
}

pub fn refusal_text(reason: Refusal, position: Position, move: Move) -> Text {
  match reason {
    :game_over => "The game is over."
    :not_own_frog => "{position.to_move.title} has no frog on {move.from}."
    :no_partner => "There's no other frog on {move.over} to vault over."
    :lands_on_teammate =>
      "{move.from} over {move.over} would land on a teammate, on {move.landing()}."
  }
}
