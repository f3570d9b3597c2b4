// These tests run the real main on a simulated machine.
import server/scenarios { run_command }

fn with_tool(scene: fn()) { scenarios.run(main, autostart: false, scene) }

test "the output is the same for any number of workers" with scenarios {
  with_tool(() => {
    alone = run_command("breed 7 -g 3 -t 10 -w 1")
    expect alone.exit_code == 0 and alone.stdout.contains("Champion")
    for workers in [2, 3, 10, 1000] {
      expect run_command("breed 7 -g 3 -t 10 -w {workers}").stdout == alone.stdout
    }
  })
}

test "the smallest run and the largest seed work" with scenarios {
  with_tool(() => {
    expect run_command("breed 18446744073709551615 -g 1 -t 1").exit_code == 0
  })
}

test "a bad command line is refused" with scenarios {
  with_tool(() => {
    for arguments in [
      "", "breed", "breed x", "breed -1", "breed 1 -g 0", "breed 1 -t 0", "breed 1 -w 0",
    ] {
      refusal = run_command(arguments)
      expect refusal.exit_code == 2 and refusal.stdout == "" and refusal.stderr != ""
    }
  })
}
