// Flying a saved champion: matches, then mismatches, then files that are refused.
import server/scenarios { CommandResult, run_command, write_file }
import ./display
import ./main { UpToThree, fly_output, old_file, paste, read_saved, verdict, with_tool }
import ./pedigree { Pedigree }

test "a saved champion flies its recorded score" (seed: u64, more: u8) with scenarios {
  with_tool(() => {
    settings = "{seed} -g 2 -t 5 -n {1 + more % 4}"
    bred = run_command("breed {settings} --save champion")
    stdout = fly_output(bred, settings)
    expect run_command("fly champion") == CommandResult { exit_code: 0, stdout }
  })
}

test "fly shows how an old champion bears slips" with scenarios {
  with_tool(() => {
    write_file("old", old_file)
    stdout = run_command("fly old").stdout
      + "\nOver 16 throws it averaged 47.347 m, from 22.709 m to 74.012 m.\n"
      + "Take most care with the elevator angle: at 5.31 deg it flies 24.140 m.\n"
    expect stdout.contains("a height of 7.5 m.\n{verdict("2 -g 200 -t 512 -n 1")}\nOver")
    expect run_command("fly old -n 16") == CommandResult { exit_code: 0, stdout }
  })
}

// Its three throws average -660.3 mm.
const backward_file = """
  \{
    "seed": 1, "generations": 1, "trials": 1, "throws": 3,
    "born_in_generation": 0, "distance_mm": -661,
    "design": \{
      "nose_folds": 0, "fold_depth": 28, "corner_folds": 0, "keel_depth": 45,
      "winglet_height": 11, "dihedral": 40, "nose_droop": 0, "elevator_depth": 5,
      "elevator_angle": -5, "clip_mass": 3, "clip_position": 100, "throw_angle": 60
    }
  }
  """

test "a backward score rounds down, and the advice is only given once" with scenarios {
  with_tool(() => {
    write_file("backward", backward_file)
    flown = run_command("fly backward -n 1")
    expect flown.exit_code == 0
    expect flown.stdout.starts_with("Seed 1: 1 generation of 1 trial, 3 throws each\n\n")
    expect flown.stdout.ends_with(
      "It flew -0.761 m in 1.8 s, and reached a height of 5.7 m.\n"
        + "Over 3 throws it averaged -0.661 m, from -0.776 m to -0.444 m.\n"
        + "Take most care with the elevator angle: at -4.00 deg it flies -0.854 m.\n"
        + verdict("1 -g 1 -t 1 -n 3")
        + "\nOver 1 throw it averaged -0.761 m, from -0.761 m to -0.761 m.\n"
    )
  })
}

test "fly doesn't vouch for a seed that it hasn't checked" with scenarios {
  with_tool(() => {
    changed = old_file
      .replace(`"seed": 2,`, `"seed": 39,`)
      .replace("200,", "2214,")
      .replace("512,", "1024,")
    write_file("changed", changed)
    flown = run_command("fly changed")
    expect flown.exit_code == 0
    expect flown.stdout.starts_with("Seed 39: 2,214 generations of 1,024 trials\n\n")
    expect flown.stdout.ends_with("a height of 7.5 m.\n{verdict("39 -g 2214 -t 1024 -n 1")}")
  })
}

const big_seed_output: [u8] = embed "../test/big-seed.out"

test "fly's command has every digit of the seed, and the file's own throws" with scenarios {
  with_tool(() => {
    write_file("planes/big.json", "old\n")
    settings = "12345678901234567891 -g 3 -t 16 -n 2"
    bred = run_command("breed {settings} -s planes/big.json")
    expect bred.exit_code == 0 and bred.stdout.bytes == big_seed_output
    expect bred.stderr.contains("by 1 worker ")

    stdout = fly_output(bred, settings)
      + "\nOver 5 throws it averaged 30.160 m, from 29.493 m to 30.774 m.\n"
    expect run_command("fly planes/big.json -n 5") == CommandResult { exit_code: 0, stdout }
  })
}

test "pasting fly's command breeds the file's champion, unless its seed was changed" (
  seed: u64,
  claimed_seed: u64?,
  generations: UpToThree,
  trials: UpToThree,
  throws: UpToThree,
  shown_throws: UpToThree,
) with scenarios {
  with_tool(() => {
    expect run_command("breed {seed} -g {generations} -t {trials} -n {throws} -s real").exit_code
      == 0
    var sent = Pedigree.from_json(read_saved("real"))
    sent.recipe.seed = claimed_seed else seed
    write_file("sent", sent.to_json())
    again = Pedigree.from_json(paste(run_command("fly sent -n {shown_throws}").stdout))
    expect again.recipe == sent.recipe
    expect (again.champion == sent.champion) == (sent.recipe.seed == seed)
  })
}

test "a record that the plane can't match is exposed" with scenarios {
  with_tool(() => {
    expect run_command("breed 7 -g 2 -t 5 --save champion").exit_code == 0
    var boast = Pedigree.from_json(read_saved("champion"))
    earned = display.distance(boast.champion.score)
    boast.champion.score = :landed(99_000)
    write_file("boast", boast.to_json())
    flown = run_command("fly boast")
    expect flown.exit_code == 1 and not flown.stdout.contains("99.000")
    expect flown.stderr == "aeroplane: it flew {earned}, but its record says 99.000 m\n"
  })
}

const seed_5_file = """
  \{
    "seed": 5, "generations": 4, "trials": 12, "born_in_generation": 4, "distance_mm": 33895,
    "design": \{
      "nose_folds": 4.0, "fold_depth": 28.0, "corner_folds": 76.54580997570405,
      "keel_depth": 28.20937143659252, "winglet_height": 30.0, "dihedral": 11.974842605757846,
      "nose_droop": 13.165814187363496, "elevator_depth": 22.879556652646535,
      "elevator_angle": 25.970708461654905, "clip_mass": 0.8095305937805588,
      "clip_position": 35.75888584012641, "throw_angle": 6.784764328075313
    }
  }
  """

const mismatch_output: [u8] = embed "../test/mismatch.out"

test "a record that's a millimetre out, or says that it blew up, is exposed" with scenarios {
  (distance, options, recorded) =
    each(("33896", " -n 8", "33.896 m"), ("null", "", "no distance (it blew up)"))
  with_tool(() => {
    write_file("wrong", seed_5_file.replace("33895", distance))
    flown = run_command("fly wrong{options}")
    expect flown.exit_code == 1 and flown.stdout.bytes == mismatch_output
    expect flown.stderr == "aeroplane: it flew 33.895 m, but its record says {recorded}\n"
  })
}

fn old_file_with_throws(throws: Int) -> Text {
  old_file.replace(`"trials": 512,`, "\"trials\": 512, \"throws\": {throws},")
}

test "a record is checked with the file's own throws, and a mismatch adds nothing" with scenarios {
  with_tool(() => {
    write_file("boast", old_file_with_throws(16))
    flown = run_command("fly boast")
    expect flown.exit_code == 1
    expect flown.stderr == "aeroplane: it averaged 47.347 m, but its record says 74.012 m\n"
    expect flown.stdout.starts_with("Seed 2: 200 generations of 512 trials, 16 throws each\n\n")
    expect flown.stdout.ends_with(
      "It flew 74.012 m in 14.1 s, and reached a height of 7.5 m.\n"
        + "Over 16 throws it averaged 47.347 m, from 22.709 m to 74.012 m.\n"
        + "Take most care with the elevator angle: at 5.31 deg it flies 24.140 m.\n"
    )
    expect run_command("fly boast -n 1") == flown
  })
}

test "a file that can't be read is reported" with scenarios {
  with_tool(() => {
    expect run_command("fly x")
      == CommandResult { exit_code: 2, stderr: "aeroplane: \"x\": no such file or folder\n" }

    write_file("empty", "")
    refusal = run_command("fly empty")
    expect refusal.exit_code == 2 and refusal.stderr.contains("isn't a saved champion")
  })
}

test "a file with no distance is a bad file, and not a false record" with scenarios {
  with_tool(() => {
    expect run_command("breed 7 -g 2 -t 5 --save champion").exit_code == 0
    saved = read_saved("champion")
    write_file("damaged", saved.replace("distance_mm", "distance_m"))
    refusal = run_command("fly damaged")
    expect refusal.exit_code == 2 and refusal.stdout == ""
    expect refusal.stderr.contains("isn't a saved champion")
      and refusal.stderr.contains("distance_mm")
  })
}

test "a file whose throws are out of range is a bad file" with scenarios {
  with_tool(() => {
    write_file("bad", old_file_with_throws(each(0, 257)))
    refusal = run_command("fly bad -n 16")
    expect refusal.exit_code == 2 and refusal.stdout == ""
    expect refusal.stderr.contains("isn't a saved champion") and refusal.stderr.contains("1 to 256")
  })
}

test "half a fold, or a birth after the last generation, makes a bad file" with scenarios {
  (good, bad, message) = each(
    (`"nose_folds": 4.0`, `"nose_folds": 2.5`, "nose_folds"),
    (`"born_in_generation": 4`, `"born_in_generation": 5`, "born"),
  )
  with_tool(() => {
    write_file("bad", seed_5_file.replace(good, bad))
    refusal = run_command("fly bad")
    expect refusal.exit_code == 2 and refusal.stdout == "" and refusal.stderr.contains(message)
  })
}

test "a champion's file can have a megabyte, and no more" with scenarios {
  with_tool(() => {
    expect run_command("breed 7 -g 2 -t 5 --save champion").exit_code == 0
    saved = read_saved("champion")
    for (size, exit_code) in [(1_000_000, 0), (1_000_001, 2)] {
      write_file("padded", saved.pad_end(size))
      expect run_command("fly padded").exit_code == exit_code
    }
  })
}
