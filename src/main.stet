// Reads the command line, and then passes each line of input to the session.
import cli
import io
import ./game { Level }
import ./notation
import ./openings
import ./rules { Position, Team }
import ./session { Session }

table Computer | team: Team? {
  red          | :red
  green        | :green
  off          | none
}

// Leapfrog Around the World: a capture game on a circular track.
data Options {
  level: Level = :frog,          // how well the computer plays
  computer: Computer = :red,     // the computer's team
  gentle: Bool,                  // the computer never captures on two of its moves in a row
  opening: openings.Number = 1,  // which opening to start from
  position: Text?,               // start from these frogs instead, as in "1 5+2 / 3 7"
}

Options is cli.Cli { level as "--level", computer as "--computer" }

fn Options.start(self) -> Position {
  if @position is some(text) { notation.parse_position(text) } else { openings.position(@opening) }
}

fn converse(edit session: Session) {
  var input = io.stdin()
  io.write_stdout(session.greet())
  while input.read_line() is some(line) {
    reply = session.respond(line.utf8_lossy()) else return
    io.write_stdout(reply)
  }
}

// The library would exit with 101 if it couldn't print this.
fn print_help(lines: [LogLine]) -> u8 {
  io.write_stdout(lines.map(line => "{line}\n").join("")) catch e {
    return io.report(1, "leapfrog: {e}")
  }

  0
}

fn main() -> u8 {
  options = cli.read<Options>("leapfrog", prints_help: false) catch e {
    return if e.reason == :help { print_help(e.help) } else { cli.report(e) }
  }

  start = options.start() catch e { return io.report(2, "leapfrog: --position: {e.message}") }
  var session = Session(start, options.computer.team, options.level, options.gentle)
  converse(edit session) catch e { return io.report(1, "leapfrog: {e}") }

  0
}
