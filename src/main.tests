// These tests run the real main on a simulated machine.
import server/scenarios { CommandResult, run_command }

test "it plays until quit or the end of the input" with scenarios {
  scenarios.run(main, autostart: false, () => {
    ended = run_command("--computer off --opening 2", input: "0 5\r\n5 6")
    expect ended.exit_code == 0
    expect ended.stdout.contains("\n2. Red: 5 over 6 to 7\n")
    expect run_command("--computer off --opening 2", input: "0 5\n5 6\nquit\n8 10\n") == ended
  })
}

test "the computer moves first when it's Green" with scenarios {
  scenarios.run(main, autostart: false, () => {
    output = run_command("--computer green --level tadpole").stdout
    expect output.contains("\n1. Green: ") and output.ends_with("\nRed to move.\n")
  })
}

test "a bad option exits with 2" with scenarios {
  scenarios.run(main, autostart: false, () => {
    for arguments in ["--level toad", "--opening 0", "--opening 9", "--computer blue"] {
      expect run_command(arguments).exit_code == 2
    }

    expect run_command("--position 1/2") == CommandResult {
      exit_code: 2,
      stderr: "leapfrog: --position: each team needs at least two frogs\n",
    }
  })
}
