// Breeding with --time-limit.
import server/scenarios { CommandResult, read_file, run_command, start_command }
import ./main {
  UpToThree, fill_disk, fly_output, paste, read_saved, seed_7_output, with_slow_tool, with_tool,
}
import ./pedigree { Pedigree }

const seed_3_output: [u8] = embed "../test/seed-3.out"
const seed_11_output: [u8] = embed "../test/seed-11-throws-4.out"

test "a time limit that isn't reached changes nothing" with scenarios {
  with_tool(() => {
    for (arguments, output) in [
      ("7 -g 5 -t 40 --time-limit 60", seed_7_output),
      ("3 -g 1 -t 9 -w 2 -l 1", seed_3_output),
      ("11 -g 7 -t 21 -n 4 -w 3 -l 1000000 -s timed", seed_11_output),
    ] {
      bred = run_command("breed {arguments}")
      expect bred.exit_code == 0 and bred.stdout.bytes == output
    }

    plain = run_command("breed 11 -g 7 -t 21 -n 4 -s plain")
    expect plain.stdout.bytes == seed_11_output and read_file("timed") == read_file("plain")
    stdout = fly_output(plain, "11 -g 7 -t 21 -n 4")
    expect run_command("fly timed") == CommandResult { exit_code: 0, stdout }
  })
}

// The limits fall at every point of every generation, up to one that the last generation overruns.
test "a run that's out of time shows and saves what fewer generations would" with scenarios {
  set_time_limit(120s)
  with_slow_tool(() => {
    var counts = List<Int>(), limit = 0
    while not counts.has(4) {
      limit += 1
      timed = run_command("breed 7 -g 4 -t 3 -w 1 -l {limit} -s timed")
      saved = read_saved("timed")
      finished = Pedigree.from_json(saved).recipe.generations
      counts.push_unique(finished)

      plain = run_command("breed 7 -g {finished} -t 3 -w 1 -s plain")
      below_heading = plain.stdout.cut('\n').1 else panic("nothing was printed")
      again = "To breed the same champion again:\n  aeroplane breed 7 -g {finished} -t 3 -n 1\n\n"
      notice = match finished {
        1 => "Time ran out after 1 generation.\n{again}"
        4 => ""
        else => "Time ran out after {finished} generations.\n{again}"
      }

      expect timed.exit_code == 0 and read_file("plain") == saved
      expect timed.stdout
        == "Seed 7: 4 generations of 3 trials\n{below_heading.replace("Champion", "{notice}Champion")}"
    }

    expect counts == [1, 2, 3, 4]
  })
}

test "pasting a timed run's command breeds its champion" (
  seed: u64,
  trials: UpToThree,
  throws: UpToThree,
  limit: UpToThree,
) with scenarios {
  with_slow_tool(() => {
    arguments = "{seed} -g 4294967295 -t {trials} -n {throws} -l {5 * limit}"
    timed = run_command("breed {arguments} -s timed")
    expect paste(timed.stdout) == read_file("timed")
  })
}

test "a run that's out of time is saved even if the reader of the output has left" with scenarios {
  with_slow_tool(() => {
    arguments = "breed 7 -t 3 -w 1 -l 15"
    expect run_command("{arguments} -s expected").stdout.contains("ran out after 3 generations")
    run = start_command("{arguments} -s champion")
    run.close_output()
    expect run.wait_for_exit(1m) == 141
    expect read_file("champion") == read_file("expected")
    expect run_command("fly champion").exit_code == 0
    expect run_command("{arguments} -s nowhere/champion").exit_code == 3
    fill_disk()
    unsaved = run_command("{arguments} -s champion")
    expect unsaved.exit_code == 3 and unsaved.stdout.contains("ran out after 3 generations")
  })
}
