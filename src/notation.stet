// Reads positions and moves as people write them.
import ./rules { Frog, Meridian, Move, Position, Team, laps_to_win, meridian_count, most_frogs }

pub table PositionError | message: LogLine {
  no_slash              | "write Green's frogs, a slash, and then Red's, as in \"1 5+2 / 3 7\""
  bad_meridian          | "a meridian is a number from 0 to 18"
  bad_laps              | "a frog starts with 0 to 4 laps"
  shared_meridian       | "two frogs can't share a meridian"
  too_few_frogs         | "each team needs at least two frogs"
  too_many_frogs        | "a team has at most four frogs"
}

fn parse_meridian(word: Str) -> Meridian? { Meridian.of(try word.parse_digits(10)) }

fn place_frogs(edit position: Position, team: Team, frogs: Str) {
  for word in frogs.words() {
    (place, suffix) = word.cut('+')
    at = parse_meridian(place) else fail PositionError.bad_meridian
    laps = (suffix else "0").parse_digits(10) else fail PositionError.bad_laps
    if laps >= laps_to_win { fail PositionError.bad_laps }
    if position.ring[at] is not none { fail PositionError.shared_meridian }
    position.ring[at] = Frog { team, laps: u8(laps) }
  }

  if position.frog_count(team) > most_frogs { fail PositionError.too_many_frogs }
}

// Reads Green's frogs and then Red's, as in "1 5+2 / 3 7", where the frog on 5 has two laps. Green
// is to move.
pub fn parse_position(text: Str) -> Position {
  claim if succeeds { not result.is_over() }

  (green, some(red)) = text.cut('/') else fail PositionError.no_slash
  var position = Position { ring: [none; meridian_count], to_move: :green }
  place_frogs(edit position, :green, green)
  place_frogs(edit position, :red, red)
  if position.is_over() { fail PositionError.too_few_frogs }
  position
}

// Reads "1 5" or "1 over 5".
pub fn parse_move(text: Str) -> Move? {
  match text.words().list() {
    [from, over] | [from, "over", over] => Move {
      from: try parse_meridian(from),
      over: try parse_meridian(over),
    }
    else => none
  }
}

// Reads any number of moves, with commas between them.
pub fn parse_moves(text: Str) -> List<Move>? {
  var moves = List<Move>()
  for part in text.split(',') {
    if not part.is_blank() { moves.push(try parse_move(part)) }
  }

  moves
}
