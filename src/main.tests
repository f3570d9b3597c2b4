// These tests run the real main on a simulated machine.
import clock { FakeClock }
import file_details
import server/scenarios {
  CommandResult, check_all_or_nothing, check_concurrent, main_host, read_file, run_command,
  start_command, write_file,
}

fn with_tool(scene: fn()) { scenarios.run(main, autostart: false, scene) }

fn read_saved(path: Str) -> Text { read_file(path) else panic("it wasn't saved") }

// Looking ahead lets a full disk pass, so the save fails at the end.
fn fill_disk() {
  main_host().edit_disk(disk => { disk.free_bytes = 0 })
}

test "the output is the same for any number of workers" with scenarios {
  with_tool(() => {
    alone = run_command("breed 7 -g 3 -t 10 -w 1")
    expect alone.exit_code == 0 and alone.stdout.contains("Champion")
    for workers in [2, 3, 10, 1000] {
      expect run_command("breed 7 -g 3 -t 10 -w {workers}").stdout == alone.stdout
      expect run_command("breed 7 -g 3 -t 10 -w {workers} -s champion").stdout == alone.stdout
    }
  })
}

test "the smallest run and the largest seed work" with scenarios {
  with_tool(() => {
    expect run_command("breed 18446744073709551615 -g 1 -t 1").exit_code == 0
  })
}

test "a bad command line is refused" with scenarios {
  with_tool(() => {
    for arguments in [
      "", "breed", "breed x", "breed -1", "breed 1 -g 0", "breed 1 -t 0", "breed 1 -w 0",
    ] {
      refusal = run_command(arguments)
      expect refusal.exit_code == 2 and refusal.stdout == "" and refusal.stderr != ""
    }
  })
}

test "a count that's out of range is told the range that's really accepted" (beyond: u32)
    with scenarios {
  with_tool(() => {
    for option in ["--generations", "--trials"] {
      for count in [-Int(beyond), (1 << 32) + Int(beyond)] {
        refusal = run_command("breed 1 {option} {count}")
        expect refusal.exit_code == 2
        expect refusal.stderr == "aeroplane: {option} must be 1 to 4294967295 (see --help)\n"
      }
    }
  })
}

// What `fly` says after a match, for a file with these settings.
fn verdict(settings: Str) -> Text {
  "That matches its recorded score.\n"
    + "Only the score was checked. To check the seed, breed it again:\n"
    + "  aeroplane breed {settings}\n"
}

// What `fly` prints for the file of a run that finished its generations: the run's own heading and
// portrait, without the progress between them, and then the verdict.
fn fly_output(bred: CommandResult, settings: Str) -> Text {
  heading = bred.stdout.cut('\n').0
  portrait = bred.stdout.cut_text("Champion").1 else panic("no champion was printed")
  "{heading}\n\nChampion{portrait}{verdict(settings)}"
}

test "a saved champion flies its recorded score" (seed: u64, more: u8) with scenarios {
  with_tool(() => {
    settings = "{seed} -g 2 -t 5 -n {1 + more % 4}"
    bred = run_command("breed {settings} --save champion")
    stdout = fly_output(bred, settings)
    expect run_command("fly champion") == CommandResult { exit_code: 0, stdout }
  })
}

test "a record that the plane can't match is exposed" with scenarios {
  with_tool(() => {
    expect run_command("breed 7 -g 2 -t 5 --save champion").exit_code == 0
    var boast = Pedigree.from_json(read_saved("champion"))
    earned = display.distance(boast.champion.score)
    boast.champion.score = :landed(99_000)
    write_file("boast", boast.to_json())
    flown = run_command("fly boast")
    expect flown.exit_code == 1 and not flown.stdout.contains("99.000")
    expect flown.stderr == "aeroplane: it flew {earned}, but its record says 99.000 m\n"
  })
}

test "a file with no distance is a bad file, and not a false record" with scenarios {
  with_tool(() => {
    expect run_command("breed 7 -g 2 -t 5 --save champion").exit_code == 0
    saved = read_saved("champion")
    write_file("damaged", saved.replace("distance_mm", "distance_m"))
    refusal = run_command("fly damaged")
    expect refusal.exit_code == 2 and refusal.stdout == ""
    expect refusal.stderr.contains("isn't a saved champion")
      and refusal.stderr.contains("distance_mm")
  })
}

test "a champion's file can have a megabyte, and no more" with scenarios {
  with_tool(() => {
    expect run_command("breed 7 -g 2 -t 5 --save champion").exit_code == 0
    saved = read_saved("champion")
    for (size, exit_code) in [(1_000_000, 0), (1_000_001, 2)] {
      write_file("padded", saved.pad_end(size))
      expect run_command("fly padded").exit_code == exit_code
    }
  })
}

test "a file that can't be read or saved is reported" with scenarios {
  with_tool(() => {
    expect run_command("fly x")
      == CommandResult { exit_code: 2, stderr: "aeroplane: \"x\": no such file or folder\n" }

    write_file("empty", "")
    refusal = run_command("fly empty")
    expect refusal.exit_code == 2 and refusal.stderr.contains("isn't a saved champion")

    fill_disk()
    unsaved = run_command("breed 7 -g 1 -t 1 --save champion")
    expect unsaved.exit_code == 3 and unsaved.stdout.contains("Champion")
  })
}

test "whatever fails during a save, the file has the old champion or the new one" with scenarios {
  with_tool(() => {
    expect run_command("breed 1 -g 1 -t 1 --save champion").exit_code == 0
    check_all_or_nothing("breed 2 -g 1 -t 1 --save champion", reads: ["fly champion"])
  })
}

test "the champion is saved even if the reader of the output has left" with scenarios {
  with_tool(() => {
    expect run_command("breed 7 -g 2 -t 5 --save expected").exit_code == 0
    write_file("champion", "an older one")
    run = start_command("breed 7 -g 2 -t 5 -w {each(1, 3)} --save champion")
    run.close_output()
    expect run.wait_for_exit(1m) == 141
    expect read_file("champion") == read_file("expected")
  })
}

// If this fails, seeds that people have shared no longer breed their champions. Only update the
// file for a change to the display, or if that break is meant.
const seed_7_output: [u8] = embed "../test/seed-7.out"

test "a seed still breeds the champion that it always has" with scenarios {
  with_tool(() => {
    expect run_command("breed 7 -g 5 -t 40").stdout.bytes == seed_7_output
  })
}

// This was saved before there were throws.
const old_file = """
  \{
    "seed": 2,
    "generations": 200,
    "trials": 512,
    "born_in_generation": 187,
    "distance_mm": 74012,
    "design": \{
      "nose_folds": 1,
      "fold_depth": 21.555484430903306,
      "corner_folds": 95,
      "keel_depth": 26.197684705347598,
      "winglet_height": 29.93847292350778,
      "dihedral": 20.840812298475438,
      "nose_droop": 15,
      "elevator_depth": 24.53514779286867,
      "elevator_angle": 6.305076476434748,
      "clip_mass": 0,
      "clip_position": 56.813264794194296,
      "throw_angle": 50.85714744522643
    }
  }
  """

test "fly shows how an old champion bears slips" with scenarios {
  with_tool(() => {
    write_file("old", old_file)
    stdout = run_command("fly old").stdout
      + "\nOver 16 throws it averaged 47.347 m, from 22.709 m to 74.012 m.\n"
      + "Take most care with the elevator angle: at 5.31 deg it flies 24.140 m.\n"
    expect stdout.contains("a height of 7.5 m.\n{verdict("2 -g 200 -t 512 -n 1")}\nOver")
    expect run_command("fly old -n 16") == CommandResult { exit_code: 0, stdout }
  })
}

fn old_file_with_throws(throws: Int) -> Text {
  old_file.replace(`"trials": 512,`, "\"trials\": 512, \"throws\": {throws},")
}

test "a record is checked with the file's own throws, and a mismatch adds nothing" with scenarios {
  with_tool(() => {
    write_file("boast", old_file_with_throws(16))
    flown = run_command("fly boast")
    expect flown.exit_code == 1
    expect flown.stderr == "aeroplane: it averaged 47.347 m, but its record says 74.012 m\n"
    expect flown.stdout.starts_with("Seed 2: 200 generations of 512 trials, 16 throws each\n\n")
    expect flown.stdout.ends_with(
      "It flew 74.012 m in 14.1 s, and reached a height of 7.5 m.\n"
        + "Over 16 throws it averaged 47.347 m, from 22.709 m to 74.012 m.\n"
        + "Take most care with the elevator angle: at 5.31 deg it flies 24.140 m.\n"
    )
    expect run_command("fly boast -n 1") == flown
  })
}

// Its three throws average -660.3 mm.
const backward_file = """
  \{
    "seed": 1, "generations": 1, "trials": 1, "throws": 3,
    "born_in_generation": 0, "distance_mm": -661,
    "design": \{
      "nose_folds": 0, "fold_depth": 28, "corner_folds": 0, "keel_depth": 45,
      "winglet_height": 11, "dihedral": 40, "nose_droop": 0, "elevator_depth": 5,
      "elevator_angle": -5, "clip_mass": 3, "clip_position": 100, "throw_angle": 60
    }
  }
  """

test "a backward score rounds down, and the advice is only given once" with scenarios {
  with_tool(() => {
    write_file("backward", backward_file)
    flown = run_command("fly backward -n 1")
    expect flown.exit_code == 0
    expect flown.stdout.starts_with("Seed 1: 1 generation of 1 trial, 3 throws each\n\n")
    expect flown.stdout.ends_with(
      "It flew -0.761 m in 1.8 s, and reached a height of 5.7 m.\n"
        + "Over 3 throws it averaged -0.661 m, from -0.776 m to -0.444 m.\n"
        + "Take most care with the elevator angle: at -4.00 deg it flies -0.854 m.\n"
        + verdict("1 -g 1 -t 1 -n 3")
        + "\nOver 1 throw it averaged -0.761 m, from -0.761 m to -0.761 m.\n"
    )
  })
}

test "a file whose throws are out of range is a bad file" with scenarios {
  with_tool(() => {
    write_file("bad", old_file_with_throws(each(0, 257)))
    refusal = run_command("fly bad -n 16")
    expect refusal.exit_code == 2 and refusal.stdout == ""
    expect refusal.stderr.contains("isn't a saved champion") and refusal.stderr.contains("1 to 256")
  })
}

// These are promises too, like seed_7_output.
const four_throws_output: [u8] = embed "../test/seed-7-throws-4.out"
const seventeen_throws_output: [u8] = embed "../test/seed-2-throws-17.out"

test "a champion of several throws is bred, saved and flown again" with scenarios {
  with_tool(() => {
    bred = run_command("breed 7 -g 3 -t 8 --throws 4 -w {each(1, 3)} -s hand")
    expect bred.exit_code == 0 and bred.stdout.bytes == four_throws_output
    saved = read_saved("hand")
    expect saved.contains(`"throws": 4,`) and saved.contains(`"distance_mm": 27598,`)

    stdout = fly_output(bred, "7 -g 3 -t 8 -n 4")
    expect run_command("fly hand") == CommandResult { exit_code: 0, stdout }
    expect run_command("fly hand --throws 256") == CommandResult {
      exit_code: 0,
      stdout: "{stdout}\nOver 256 throws it averaged 26.902 m, from 21.206 m to 31.064 m.\n",
    }
  })
}

test "throws that don't fill whole vectors breed the champion that they should" with scenarios {
  set_time_limit(120s)
  with_tool(() => {
    bred = run_command("breed 2 -g 12 -t 37 -n 17 -w 5")
    expect bred.exit_code == 0 and bred.stdout.bytes == seventeen_throws_output
  })
}

test "breeding with one throw is breeding without the option" with scenarios {
  with_tool(() => {
    one = run_command("breed 7 -g 3 -t 8 -n 1 -s one")
    expect one.exit_code == 0 and one.stdout.contains("Champion 3d29f77febc0072b,")
    expect one.stdout == run_command("breed 7 -g 3 -t 8 -s plain").stdout
    expect read_file("one") == read_file("plain")
  })
}

test "throws go from 1 to 256" with scenarios {
  with_tool(() => {
    write_file("old", old_file)
    for command in ["breed 7", "fly old"] {
      for count in ["0", "257", "-1", "1.5", "x"] {
        refusal = run_command("{command} --throws {count}")
        expect refusal.exit_code == 2 and refusal.stdout == ""
        expect refusal.stderr.contains(if count.to_int() is none { "--throws" } else { "1 to 256" })
      }
    }
  })
}

const seed_3_output: [u8] = embed "../test/seed-3.out"
const seed_11_output: [u8] = embed "../test/seed-11-throws-4.out"

test "a time limit that isn't reached changes nothing" with scenarios {
  with_tool(() => {
    for (arguments, output) in [
      ("7 -g 5 -t 40 --time-limit 60", seed_7_output),
      ("3 -g 1 -t 9 -w 2 -l 1", seed_3_output),
      ("11 -g 7 -t 21 -n 4 -w 3 -l 1000000 -s timed", seed_11_output),
    ] {
      bred = run_command("breed {arguments}")
      expect bred.exit_code == 0 and bred.stdout.bytes == output
    }

    plain = run_command("breed 11 -g 7 -t 21 -n 4 -s plain")
    expect plain.stdout.bytes == seed_11_output and read_file("timed") == read_file("plain")
    stdout = fly_output(plain, "11 -g 7 -t 21 -n 4")
    expect run_command("fly timed") == CommandResult { exit_code: 0, stdout }
  })
}

test "a time limit is a whole number from 1 to 1000000, and only breed takes one" with scenarios {
  with_tool(() => {
    write_file("old", old_file)
    for (arguments, message) in [
      ("breed 7 --time-limit 0", "1 to 1000000"),
      ("breed 7 -l 1000001", "1 to 1000000"),
      ("breed 7 -l -1", "1 to 1000000"),
      ("breed 7 --time-limit 1.5", "time-limit"),
      ("breed 7 --time-limit 60s", "time-limit"),
      ("fly old --time-limit 5", "time-limit"),
    ] {
      refusal = run_command(arguments)
      expect refusal.exit_code == 2 and refusal.stdout == "" and refusal.stderr.contains(message)
    }

    expect run_command("breed --help").stdout.contains("-l, --time-limit SECONDS")
  })
}

// Flying takes no time in a test, so this clock moves on a second whenever it's read.
fn slow_main() -> u8 {
  with Clock = FakeClock { step: 1000 } { main() }
}

// The limits fall at every point of every generation, up to one that the last generation overruns.
test "a run that's out of time shows and saves what fewer generations would" with scenarios {
  set_time_limit(120s)
  scenarios.run(slow_main, autostart: false, () => {
    var counts = List<Int>(), limit = 0
    while not counts.has(4) {
      limit += 1
      timed = run_command("breed 7 -g 4 -t 3 -w 1 -l {limit} -s timed")
      saved = read_saved("timed")
      finished = Pedigree.from_json(saved).recipe.generations
      counts.push_unique(finished)

      plain = run_command("breed 7 -g {finished} -t 3 -w 1 -s plain")
      below_heading = plain.stdout.cut('\n').1 else panic("nothing was printed")
      again = "To breed the same champion again:\n  aeroplane breed 7 -g {finished} -t 3 -n 1\n\n"
      notice = match finished {
        1 => "Time ran out after 1 generation.\n{again}"
        4 => ""
        else => "Time ran out after {finished} generations.\n{again}"
      }

      expect timed.exit_code == 0 and read_file("plain") == saved
      expect timed.stdout
        == "Seed 7: 4 generations of 3 trials\n{below_heading.replace("Champion", "{notice}Champion")}"
    }

    expect counts == [1, 2, 3, 4]
  })
}

test "a run that's out of time is saved even if the reader of the output has left" with scenarios {
  scenarios.run(slow_main, autostart: false, () => {
    arguments = "breed 7 -t 3 -w 1 -l 15"
    expect run_command("{arguments} -s expected").stdout.contains("ran out after 3 generations")
    run = start_command("{arguments} -s champion")
    run.close_output()
    expect run.wait_for_exit(1m) == 141
    expect read_file("champion") == read_file("expected")
    expect run_command("fly champion").exit_code == 0
    expect run_command("{arguments} -s nowhere/champion").exit_code == 3
    fill_disk()
    unsaved = run_command("{arguments} -s champion")
    expect unsaved.exit_code == 3 and unsaved.stdout.contains("ran out after 3 generations")
  })
}

test "a save that can't work is refused before any breeding" with scenarios {
  with_tool(() => {
    write_file("planes/notes.txt", "mine\n")
    write_file("notes.txt", "mine\n")
    for (path, reason) in [
      ("nodir/x.json", "no such file or folder"),
      ("notes.txt/x.json", "it isn't a folder"),
      ("planes", "it's a folder"),
      ("planes/", "it's a folder"),
    ] {
      stderr = "aeroplane: the champion can't be saved: \"{path}\": {reason}\n"
      expect run_command("breed 2 -g 3 -t 8 -s {path}") == CommandResult { exit_code: 3, stderr }
    }

    expect read_file("planes/notes.txt") == "mine\n" and read_file("notes.txt") == "mine\n"
  })
}

// What may be at "planes" and at "planes/best" when a run starts.
type Folder = missing | file | read_only(Name) | shut(Name) | open(Name)
type Name = free | file | read_only_file | folder

fn lay_out(folder: Folder) {
  match folder {
    :missing => {}
    :file => io.save("planes", "mine")
    :read_only(name) => make_planes(name, 0o555)
    :shut(name) => make_planes(name, 0o000)
    :open(name) => make_planes(name, 0o755)
  }
}

fn make_planes(name: Name, mode: Int) {
  io.make_folders(if name is :folder { "planes/best" } else { "planes" })
  if name is :file | :read_only_file { io.save("planes/best", "old") }
  if name is :read_only_file { file_details.chmod("planes/best", 0o444) }
  file_details.chmod("planes", mode)
}

fn all_files() -> Map<Text, List<u8>> { main_host().edit_disk(disk => copy disk.files) }

test "a run is saved or never starts, and touches no other file" (folder: Folder, by_link: Bool)
    with scenarios {
  with_tool(() => {
    main_host().run_function(() => {
      lay_out(folder) catch e { panic("{e}") }
      file_details.make_symlink("planes/best", "link") catch e { panic("{e}") }
    })

    good = run_command("breed 7 -g 1 -t 1 -s expected")
    var files = all_files()
    path = if by_link { "link" } else { "planes/best" }
    bred = run_command("breed 7 -g 1 -t 1 -s {path}")
    if folder is :open(:free | :file) {
      expect bred.exit_code == 0 and bred.stdout == good.stdout
      files["planes/best"] = copy files["expected"]
    } else {
      expect bred.exit_code == 3 and bred.stdout == "" and not bred.stderr.contains("Bred by")
      expect bred.stderr.contains(path) or bred.stderr.contains("planes/best")
    }

    expect all_files() == files
  })
}

// Runs the one command that's in this output, as a friend would, and returns the file that it
// saves.
fn paste(stdout: Str) -> Text {
  commands = stdout.lines().filter_map(line => line.strip_prefix("  aeroplane "))
  expect commands.size == 1
  expect run_command("{commands[0]} -s pasted").exit_code == 0
  read_saved("pasted")
}

type UpToThree = u8 where 1 <= it <= 3

test "pasting a timed run's command breeds its champion" (
  seed: u64,
  trials: UpToThree,
  throws: UpToThree,
  limit: UpToThree,
) with scenarios {
  scenarios.run(slow_main, autostart: false, () => {
    arguments = "{seed} -g 4294967295 -t {trials} -n {throws} -l {5 * limit}"
    timed = run_command("breed {arguments} -s timed")
    expect paste(timed.stdout) == read_file("timed")
  })
}

test "fly doesn't vouch for a seed that it hasn't checked" with scenarios {
  with_tool(() => {
    changed = old_file
      .replace(`"seed": 2,`, `"seed": 39,`)
      .replace("200,", "2214,")
      .replace("512,", "1024,")
    write_file("changed", changed)
    flown = run_command("fly changed")
    expect flown.exit_code == 0
    expect flown.stdout.starts_with("Seed 39: 2,214 generations of 1,024 trials\n\n")
    expect flown.stdout.ends_with("a height of 7.5 m.\n{verdict("39 -g 2214 -t 1024 -n 1")}")
  })
}

const big_seed_output: [u8] = embed "../test/big-seed.out"

test "fly's command has every digit of the seed, and the file's own throws" with scenarios {
  with_tool(() => {
    write_file("planes/big.json", "old\n")
    settings = "12345678901234567891 -g 3 -t 16 -n 2"
    bred = run_command("breed {settings} -s planes/big.json")
    expect bred.exit_code == 0 and bred.stdout.bytes == big_seed_output
    expect bred.stderr.contains("by 1 worker ")

    stdout = fly_output(bred, settings)
      + "\nOver 5 throws it averaged 30.160 m, from 29.493 m to 30.774 m.\n"
    expect run_command("fly planes/big.json -n 5") == CommandResult { exit_code: 0, stdout }
  })
}

test "pasting fly's command breeds the file's champion, unless its seed was changed" (
  seed: u64,
  claimed_seed: u64?,
  generations: UpToThree,
  trials: UpToThree,
  throws: UpToThree,
  shown_throws: UpToThree,
) with scenarios {
  with_tool(() => {
    expect run_command("breed {seed} -g {generations} -t {trials} -n {throws} -s real").exit_code
      == 0
    var sent = Pedigree.from_json(read_saved("real"))
    sent.recipe.seed = claimed_seed else seed
    write_file("sent", sent.to_json())
    again = Pedigree.from_json(paste(run_command("fly sent -n {shown_throws}").stdout))
    expect again.recipe == sent.recipe
    expect (again.champion == sent.champion) == (sent.recipe.seed == seed)
  })
}

// Checks what "Bred by" says on a computer with this many cores.
fn expect_workers(core_count: Int, options: Str, workers: Str) {
  scenarios.run(main, autostart: false, settings: ["STET_CORES={core_count}"], () => {
    bred = run_command("breed 2 -g 1 {options}")
    expect bred.exit_code == 0 and bred.stderr.starts_with("Bred by {workers} in ")
  })
}

test "by default there's a worker for each core, but only one for every 32 flights" with scenarios {
  (core_count, options, workers) = each(
    (1, "-t 200", "1 worker"),
    (3, "-t 200", "3 workers"),
    (8, "-t 200", "7 workers"),
    (4, "-t 16", "1 worker"),
    (4, "-t 32", "1 worker"),
    (4, "-t 33", "2 workers"),
    (4, "-t 16 -n 2", "1 worker"),
    (4, "-t 13 -n 5", "3 workers"),
    (4, "-t 2 -n 100", "2 workers"),
    (4, "-t 8 -w 3", "3 workers"),
    (2, "-t 8 -w 7", "7 workers"),
  )
  expect_workers(core_count, options, workers)
}

const many_workers_output: [u8] = embed "../test/many-workers.out"

test "asking for too many workers gets 1,024, and the same champion" with scenarios {
  set_time_limit(120s)
  with_tool(() => {
    bred = run_command("breed 7 -g 1 -t 1500 -w 100000")
    expect bred.exit_code == 0 and bred.stdout.bytes == many_workers_output
    expect bred.stderr.starts_with("Bred by 1,024 workers in ")

    help = run_command("breed --help").stdout
    expect help.contains("one for every 32 flights") and help.contains("at most 1024")
  })
}

test "looking ahead doesn't upset another run's save of the same file" with scenarios {
  with_tool(() => {
    write_file("champion", old_file)
    check_concurrent("breed 1 -g 1 -t 1 -s champion", "breed 2 -g 1 -t 1 -s champion")
  })
}
