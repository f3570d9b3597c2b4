// Seeds breed the champions that they always have, with one throw or several.
import server/scenarios { CommandResult, read_file, run_command }
import ./main { fly_output, read_saved, seed_7_output, with_tool }

test "a seed still breeds the champion that it always has" with scenarios {
  with_tool(() => {
    expect run_command("breed 7 -g 5 -t 40").stdout.bytes == seed_7_output
  })
}

test "breeding with one throw is breeding without the option" with scenarios {
  with_tool(() => {
    one = run_command("breed 7 -g 3 -t 8 -n 1 -s one")
    expect one.exit_code == 0 and one.stdout.contains("Champion 3d29f77febc0072b,")
    expect one.stdout == run_command("breed 7 -g 3 -t 8 -s plain").stdout
    expect read_file("one") == read_file("plain")
  })
}

// These are promises to everyone who has shared a seed, like seed_7_output.
const four_throws_output: [u8] = embed "../test/seed-7-throws-4.out"
const seventeen_throws_output: [u8] = embed "../test/seed-2-throws-17.out"

test "a champion of several throws is bred, saved and flown again" with scenarios {
  with_tool(() => {
    bred = run_command("breed 7 -g 3 -t 8 --throws 4 -w {each(1, 3)} -s hand")
    expect bred.exit_code == 0 and bred.stdout.bytes == four_throws_output
    saved = read_saved("hand")
    expect saved.contains(`"throws": 4,`) and saved.contains(`"distance_mm": 27598,`)

    stdout = fly_output(bred, "7 -g 3 -t 8 -n 4")
    expect run_command("fly hand") == CommandResult { exit_code: 0, stdout }
    expect run_command("fly hand --throws 256") == CommandResult {
      exit_code: 0,
      stdout: "{stdout}\nOver 256 throws it averaged 26.902 m, from 21.206 m to 31.064 m.\n",
    }
  })
}

test "throws that don't fill whole vectors breed the champion that they should" with scenarios {
  set_time_limit(120s)
  with_tool(() => {
    bred = run_command("breed 2 -g 12 -t 37 -n 17 -w 5")
    expect bred.exit_code == 0 and bred.stdout.bytes == seventeen_throws_output
  })
}

const most_throws_output: [u8] = embed "../test/seed-0-throws-256.out"

test "a champion of the most throws is bred, and flown again in as many" with scenarios {
  set_time_limit(120s)
  with_tool(() => {
    settings = "0 -g 50 -t 3 -n 256"
    bred = run_command("breed {settings} -s zero")
    expect bred.exit_code == 0 and bred.stdout.bytes == most_throws_output
    stdout = fly_output(bred, settings)
      + "\nOver 256 throws it averaged 32.486 m, from 28.729 m to 34.099 m.\n"
    expect run_command("fly zero -n 256") == CommandResult { exit_code: 0, stdout }
  })
}
