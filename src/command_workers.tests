// How many workers are started, and that their number changes no output.
import server/scenarios { run_command }
import ./main { with_cores, with_tool }

test "the output is the same for any number of workers" with scenarios {
  with_tool(() => {
    alone = run_command("breed 7 -g 3 -t 10 -w 1")
    expect alone.exit_code == 0 and alone.stdout.contains("Champion")
    for workers in [2, 3, 10, 1000] {
      expect run_command("breed 7 -g 3 -t 10 -w {workers}").stdout == alone.stdout
      expect run_command("breed 7 -g 3 -t 10 -w {workers} -s champion").stdout == alone.stdout
    }
  })
}

// Checks what "Bred by" says on a computer with this many cores.
fn expect_workers(core_count: Int, options: Str, workers: Str) {
  with_cores(core_count, () => {
    bred = run_command("breed 2 -g 1 {options}")
    expect bred.exit_code == 0 and bred.stderr.starts_with("Bred by {workers} in ")
  })
}

test "by default there's a worker for each core, but only one for every 32 flights" with scenarios {
  (core_count, options, workers) = each(
    (1, "-t 200", "1 worker"),
    (3, "-t 200", "3 workers"),
    (8, "-t 200", "7 workers"),
    (4, "-t 16", "1 worker"),
    (4, "-t 32", "1 worker"),
    (4, "-t 33", "2 workers"),
    (4, "-t 16 -n 2", "1 worker"),
    (4, "-t 13 -n 5", "3 workers"),
    (4, "-t 2 -n 100", "2 workers"),
    (4, "-t 8 -w 3", "3 workers"),
    (2, "-t 8 -w 7", "7 workers"),
  )
  expect_workers(core_count, options, workers)
}

const many_workers_output: [u8] = embed "../test/many-workers.out"

test "asking for too many workers gets 1,024, and the same champion" with scenarios {
  set_time_limit(120s)
  with_tool(() => {
    bred = run_command("breed 7 -g 1 -t 1500 -w 100000")
    expect bred.exit_code == 0 and bred.stdout.bytes == many_workers_output
    expect bred.stderr.starts_with("Bred by 1,024 workers in ")

    help = run_command("breed --help").stdout
    expect help.contains("one for every 32 flights") and help.contains("at most 1024")
  })
}
