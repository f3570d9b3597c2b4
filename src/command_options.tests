// What the command line accepts, and what it refuses.
import server/scenarios { run_command, write_file }
import ./main { old_file, with_tool }

const largest_seed_output: [u8] = embed "../test/largest-seed.out"

test "the smallest run and the largest seed work, and a larger seed is refused" with scenarios {
  with_tool(() => {
    bred = run_command("breed 18446744073709551615 -g 1 -t 1")
    expect bred.exit_code == 0 and bred.stdout.bytes == largest_seed_output
    refusal = run_command("breed 18446744073709551616")
    expect refusal.exit_code == 2 and refusal.stdout == "" and refusal.stderr.contains("SEED")
  })
}

test "a bad command line is refused" with scenarios {
  with_tool(() => {
    for arguments in [
      "", "breed", "breed x", "breed -1", "breed 1 -g 0", "breed 1 -t 0", "breed 1 -w 0",
    ] {
      refusal = run_command(arguments)
      expect refusal.exit_code == 2 and refusal.stdout == "" and refusal.stderr != ""
    }
  })
}

test "a count that's out of range is told the range that's really accepted" (beyond: u32)
    with scenarios {
  with_tool(() => {
    for option in ["--generations", "--trials"] {
      for count in [-Int(beyond), (1 << 32) + Int(beyond)] {
        refusal = run_command("breed 1 {option} {count}")
        expect refusal.exit_code == 2
        expect refusal.stderr == "aeroplane: {option} must be 1 to 4294967295 (see --help)\n"
      }
    }
  })
}

test "throws go from 1 to 256" with scenarios {
  with_tool(() => {
    write_file("old", old_file)
    for command in ["breed 7", "fly old"] {
      for count in ["0", "257", "-1", "1.5", "x"] {
        refusal = run_command("{command} --throws {count}")
        expect refusal.exit_code == 2 and refusal.stdout == ""
        expect refusal.stderr.contains(if count.to_int() is none { "--throws" } else { "1 to 256" })
      }
    }
  })
}

test "a time limit is a whole number from 1 to 1000000, and only breed takes one" with scenarios {
  with_tool(() => {
    write_file("old", old_file)
    for (arguments, message) in [
      ("breed 7 --time-limit 0", "1 to 1000000"),
      ("breed 7 -l 1000001", "1 to 1000000"),
      ("breed 7 -l -1", "1 to 1000000"),
      ("breed 7 --time-limit 1.5", "time-limit"),
      ("breed 7 --time-limit 60s", "time-limit"),
      ("fly old --time-limit 5", "time-limit"),
    ] {
      refusal = run_command(arguments)
      expect refusal.exit_code == 2 and refusal.stdout == "" and refusal.stderr.contains(message)
    }

    expect run_command("breed --help").stdout.contains("-l, --time-limit SECONDS")
  })
}
