// These tests run the real main on a simulated machine.
import server/scenarios { CommandResult, run_command }
import ./player { without_pictures }

test "the program plays until quit or the end of the input" with scenarios {
  scenarios.run(main, autostart: false, () => {
    ended = run_command("--computer off --opening 2", input: "0 5\r\n5 6")
    expect ended.exit_code == 0
    expect ended.stdout.contains("\n2. Red: 5 over 6 to 7\n")
    expect run_command("--computer off --opening 2", input: "0 5\n5 6\nquit\n8 10\n") == ended
  })
}

test "the computer moves first when it's Green" with scenarios {
  scenarios.run(main, autostart: false, () => {
    output = run_command("--computer green --level tadpole").stdout
    expect output.contains("\n1. Green: ") and output.ends_with("\nRed to move.\n")
  })
}

test "the level sets how far the computer hunts, in a new game too" with scenarios {
  (option, budget) = each(("--level tadpole", 300), ("--level frog", 20_000), ("", 20_000))
  scenarios.run(main, autostart: false, () => {
    output = run_command("--computer green {option}", input: "new\nnew 2\n").stdout
    hunts = output.lines().filter_map(positions_hunted)
    expect hunts.size == 3 and hunts.all(positions => budget <= positions < budget + 4 * 7)
  })
}

fn positions_hunted(line: Str) -> Int? {
  rest = try line.strip_prefix("Green's hunt for a forced win: unknown (stopped after ")
  rest.trim_suffix(" positions).").replace(",", "").to_int()
}

test "the computer is Red unless it's told otherwise" with scenarios {
  scenarios.run(main, autostart: false, () => {
    by_default = run_command("--level tadpole", input: "1 5\n")
    expect by_default.stdout.contains("\n1. Green: 1 over 5 to 9\nRed's hunt for a forced win: ")
    expect run_command("--level tadpole --computer red --opening 1", input: "1 5\n") == by_default
  })
}

test "a position overrides an opening" with scenarios {
  scenarios.run(main, autostart: false, () => {
    output = run_command(`--opening 2 --position "1 2 / 4 7"`, input: "1 4\n").stdout
    expect output.contains("\n1. Green: 1 over 4 to 7, capture\n")
  })
}

test "a bad option exits with 2" with scenarios {
  scenarios.run(main, autostart: false, () => {
    for arguments in ["--level toad", "--opening 0", "--opening 9", "--computer blue"] {
      expect run_command(arguments).exit_code == 2
    }

    expect run_command("--position 1/2") == CommandResult {
      exit_code: 2,
      stderr: "leapfrog: --position: each team needs at least two frogs\n",
    }

    expect run_command(`--position "1 2 / 2 4"`) == CommandResult {
      exit_code: 2,
      stderr: "leapfrog: --position: two frogs can't share a meridian\n",
    }
  })
}

// Returns the lines of the output that tell of a move.
fn moves_played(arguments: Str, input: Str) -> List<Text> {
  ended = run_command(arguments, input: input)
  expect ended.exit_code == 0
  ended.stdout.lines().filter(line => line.cut('.').0.to_int() is not none).map(line => "{line}")
}

test "with --gentle, the computer waits a move between captures, and without it, it doesn't"
    with scenarios {
  scenarios.run(main, autostart: false, () => {
    expect moves_played("--gentle --level tadpole --opening 1", "1 8\n5 15\n16 4\n") == [
      "1. Green: 1 over 8 to 15",
      "2. Red: 3 over 15 to 8, +1 lap, capture",
      "3. Green: 5 over 15 to 6, +1 lap",
      "4. Red: 8 over 6 to 4, +2 laps",
      "5. Green: 16 over 4 to 11, +1 lap",
      "6. Red: 18 over 7 to 15, +1 lap, capture",
    ]

    expect moves_played("--level tadpole --opening 1", "1 8\n5 15\n") == [
      "1. Green: 1 over 8 to 15",
      "2. Red: 3 over 15 to 8, +1 lap, capture",
      "3. Green: 5 over 15 to 6, +1 lap",
      "4. Red: 8 over 7 to 6, +2 laps, capture",
    ]
  })
}

test "the player's captures don't hold a gentle computer back, and aren't held back"
    with scenarios {
  scenarios.run(main, autostart: false, () => {
    expect moves_played(`--gentle --position "2 5 9 11 / 0 10 15 16"`, "2 9\n9 10\n") == [
      "1. Green: 2 over 9 to 16, capture",
      "2. Red: 0 over 15 to 11, +1 lap, capture",
      "3. Green: 9 over 10 to 11, capture",
      "4. Red: 15 over 11 to 7, +2 laps",
    ]
  })
}

test "a capture that undo takes back doesn't hold back a gentle Red, and one that stands does"
    with scenarios {
  scenarios.run(main, autostart: false, () => {
    expect moves_played(
      "--gentle --level tadpole --opening 1",
      "1 8\nundo\n1 8\n5 15\nundo\n5 15\n",
    )
      == [
        "1. Green: 1 over 8 to 15",
        "2. Red: 3 over 15 to 8, +1 lap, capture",
        "1. Green: 1 over 8 to 15",
        "2. Red: 3 over 15 to 8, +1 lap, capture",
        "3. Green: 5 over 15 to 6, +1 lap",
        "4. Red: 8 over 6 to 4, +2 laps",
        "3. Green: 5 over 15 to 6, +1 lap",
        "4. Red: 8 over 6 to 4, +2 laps",
      ]
  })
}

test "a capture that retry takes back doesn't hold back a gentle Green, and one that stands does"
    with scenarios {
  scenarios.run(main, autostart: false, () => {
    expect moves_played(
      "--gentle --level tadpole --opening 7 --computer green",
      "10 12\n2 6\n10 0\nretry 4\n2 6\n",
    )
      == [
        "1. Green: 4 over 2 to 0, +2 laps",
        "2. Red: 10 over 12 to 14",
        "3. Green: 1 over 0 to 18, +1 lap, capture",
        "4. Red: 2 over 6 to 10",
        "5. Green: 18 over 10 to 2, +2 laps",
        "6. Red: 10 over 0 to 9, +1 lap",
        "7. Green: 0 over 14 to 9, +1 lap, capture",
        "4. Red: 2 over 6 to 10",
        "5. Green: 18 over 10 to 2, +2 laps",
      ]
  })
}

test "a new game has no capture to count, and the computer stays gentle" with scenarios {
  scenarios.run(main, autostart: false, () => {
    expect moves_played("--gentle --level tadpole --opening 1", "1 8\nnew\n1 8\n5 15\n") == [
      "1. Green: 1 over 8 to 15",
      "2. Red: 3 over 15 to 8, +1 lap, capture",
      "1. Green: 1 over 8 to 15",
      "2. Red: 3 over 15 to 8, +1 lap, capture",
      "3. Green: 5 over 15 to 6, +1 lap",
      "4. Red: 8 over 6 to 4, +2 laps",
    ]
  })
}

test "two people may capture as often as they like with --gentle" with scenarios {
  scenarios.run(main, autostart: false, () => {
    expect moves_played("--gentle --opening 1 --computer off", "1 8\n3 15\n15 7\n8 16\n") == [
      "1. Green: 1 over 8 to 15",
      "2. Red: 3 over 15 to 8, +1 lap, capture",
      "3. Green: 15 over 7 to 18, +1 lap, capture",
      "4. Red: 8 over 16 to 5, +1 lap, capture",
    ]
  })
}

test "--gentle takes no value, and --help lists it" with scenarios {
  scenarios.run(main, autostart: false, () => {
    expect run_command("--gentle yes").exit_code == 2
    expect run_command("--help").stdout.contains("\n  --gentle  ")
  })
}

// Returns what's printed after the greeting, without the pictures of the ring.
fn conversation(arguments: Str, input: Str) -> Text {
  ended = run_command(arguments, input: input)
  expect ended.exit_code == 0
  rest = ended.stdout.cut_text("or type \"help\".\n").1 else panic("no greeting")
  without_pictures(rest).join("\n")
}

test "refused moves and stray lines are explained, and nothing after quit is read" with scenarios {
  scenarios.run(main, autostart: false, () => {
    arguments = `--position "1 7 / 4 12" --computer off`
    input = "1 4\n4 1\n1 1\n1 2\n1 19\n  \nquit now\n1 OVER 7\nboard\nrules\nquit\n4 7\n"
    expect conversation(arguments, input) == """
      Green to move.
      1 over 4 would land on a teammate, on 7.
      Green has no frog on 4.
      There's no other frog on 1 to vault over.
      There's no other frog on 2 to vault over.
      Type a vault as two meridians, your frog's and then its partner's, or type "help".
      Type a vault as two meridians, your frog's and then its partner's, or type "help".
      1. Green: 1 over 7 to 13
      Red to move.
      Red to move.
      LEAPFROG AROUND THE WORLD
      Vault one of your frogs clockwise over any other frog, near or far. It lands as
      far beyond its partner as it started behind: 1 over 5 lands on 9. It captures
      an enemy there, and may never land on a teammate.
      The ring has 19 meridians, so 16 over 1 wraps around to 5. Each time a frog
      crosses the date line, it earns a lap. G2 is a green frog with two laps.
      To win, leave the enemy with one frog, or earn 5 laps with one of yours.
      """
  })
}

test "new goes back to the given position, until another opening is chosen" with scenarios {
  scenarios.run(main, autostart: false, () => {
    arguments = `--position "1 2 / 4 12" --opening 2 --computer off`
    input = "1 2\nnew\nnew 3\n0 1\nnew 9\nnew\nundo\n"
    expect conversation(arguments, input) == """
      Green to move.
      1. Green: 1 over 2 to 3
      Red to move.
      Green to move.
      Green to move.
      1. Green: 0 over 1 to 2
      Red to move.
      The openings are numbered from 1 to 8.
      Green to move.
      There's no move of yours to take back.
      """
  })
}

test "proof refuses a defense that's miswritten or not allowed, and says if one was too long"
    with scenarios {
  scenarios.run(main, autostart: false, () => {
    arguments = `--position "1 2 / 17 18+4" --computer off`
    input = "hunt\nproof 1 2 3\nproof 5 1\nproof 2 1, 0 1\n"
    expect conversation(arguments, input) == """
      Green to move.
      Red can force a win by move 2. Type "proof" to see how.
      Put commas between the loser's moves, as in "proof 1 5, 9 3".
      Before move 1:
      Red wins by move 2. The proof has 6 lines of play.
      Green has no frog on 5.
      Before move 1:
      Red wins by move 2. The proof has 6 lines of play.
        1. Green: 2 over 1 to 0, +2 laps  (your try)
        2. Red: 17 over 18 to 0, +1 lap, capture
        Red wins, since Green is down to one frog!
      The game ended before the rest of your defense.
      """
  })
}

test "a game that the computer wins at once still has a proof and a review" with scenarios {
  scenarios.run(main, autostart: false, () => {
    arguments = `--position "1 2 / 4 7" --computer green`
    input = "4 7\nhunt\nproof\nreview\n"
    expect conversation(arguments, input) == """
      Green to move.
      Green announces a forced win, by move 1 at the latest.
      1. Green: 1 over 4 to 7, capture
      Green wins, since Red is down to one frog!
      The game is over.
      Green wins, since Red is down to one frog!
      Before move 1:
      Green wins by move 1. The proof has 1 line of play.
        1. Green: 1 over 4 to 7, capture
        Green wins, since Red is down to one frog!
      1. Green: 1 over 4 to 7, capture  (wins by move 1)
      Green wins, since Red is down to one frog!
      Type "review" or "retry" and a move's number, to look closer or play it again.
      """
  })
}

test "proof starts from the latest hunt once the winner leaves the plan" with scenarios {
  scenarios.run(main, autostart: false, () => {
    arguments = `--position "10 12 / 7+1 11+2 17+2" --computer off`
    input = "hunt\n10 12\nhunt\n7 11\nproof\n"
    expect conversation(arguments, input) == """
      Green to move.
      Red can force a win by move 4. Type "proof" to see how.
      1. Green: 10 over 12 to 14
      Red to move.
      Red can force a win by move 4. Type "proof" to see how.
      2. Red: 7 over 11 to 15
      Green to move.
      Before move 2:
      Red wins by move 4. The proof has 8 lines of play.
        2. Red: 17 over 11 to 5, +2 laps
        3. Green: 12 over 5 to 17, +1 lap  (longest of 8 defenses)
        4. Red: 5 over 11 to 17, capture
        Red wins, since Green is down to one frog!
      """
  })
}

test "a gentle computer that can only win by capturing twice running says unknown" with scenarios {
  scenarios.run(main, autostart: false, () => {
    arguments = `--position "2+2 11+1 12+2 15+2 / 16+2 17+3 18+1" --gentle --computer green`
    input = "hunt\nproof\n16 11\n"
    expect conversation(arguments, input) == """
      Green to move.
      Green's hunt for a forced win: unknown (stopped after 1,117 positions).
      1. Green: 15 over 16 to 17, capture
      Red to move.
      The hunt for a forced win: unknown (stopped after 932 positions).
      No forced win has been found in this game.
      2. Red: 16 over 11 to 6, +2 laps
      Green's hunt for a forced win: unknown (stopped after 47 positions).
      3. Green: 2 over 6 to 10
      Red to move.
      """
  })
}
