// These tests run the real main on a simulated machine.
import server/scenarios { CommandResult, run_command }

test "it plays until quit or the end of the input" with scenarios {
  scenarios.run(main, autostart: false, () => {
    ended = run_command("--computer off --opening 2", input: "0 5\r\n5 6")
    expect ended.exit_code == 0
    expect ended.stdout.contains("\n2. Red: 5 over 6 to 7\n")
    expect run_command("--computer off --opening 2", input: "0 5\n5 6\nquit\n8 10\n") == ended
  })
}

test "the computer moves first when it's Green" with scenarios {
  scenarios.run(main, autostart: false, () => {
    output = run_command("--computer green --level tadpole").stdout
    expect output.contains("\n1. Green: ") and output.ends_with("\nRed to move.\n")
  })
}

test "the level sets how far the computer hunts, in a new game too" with scenarios {
  (option, budget) = each(("--level tadpole", 300), ("--level frog", 20_000), ("", 20_000))
  scenarios.run(main, autostart: false, () => {
    output = run_command("--computer green {option}", input: "new\nnew 2\n").stdout
    hunts = output.lines().filter_map(positions_hunted)
    expect hunts.size == 3 and hunts.all(positions => budget <= positions < budget + 4 * 7)
  })
}

fn positions_hunted(line: Str) -> Int? {
  rest = try line.strip_prefix("Green's hunt for a forced win: unknown (stopped after ")
  rest.trim_suffix(" positions).").replace(",", "").to_int()
}

test "the computer is Red unless it's told otherwise" with scenarios {
  scenarios.run(main, autostart: false, () => {
    by_default = run_command("--level tadpole", input: "1 5\n")
    expect by_default.stdout.contains("\n1. Green: 1 over 5 to 9\nRed's hunt for a forced win: ")
    expect run_command("--level tadpole --computer red --opening 1", input: "1 5\n") == by_default
  })
}

test "a position overrides an opening" with scenarios {
  scenarios.run(main, autostart: false, () => {
    output = run_command(`--opening 2 --position "1 2 / 4 7"`, input: "1 4\n").stdout
    expect output.contains("\n1. Green: 1 over 4 to 7, capture\n")
  })
}

test "a bad option exits with 2" with scenarios {
  scenarios.run(main, autostart: false, () => {
    for arguments in ["--level toad", "--opening 0", "--opening 9", "--computer blue"] {
      expect run_command(arguments).exit_code == 2
    }

    expect run_command("--position 1/2") == CommandResult {
      exit_code: 2,
      stderr: "leapfrog: --position: each team needs at least two frogs\n",
    }
  })
}
