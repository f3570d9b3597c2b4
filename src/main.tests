// These helpers run the real main on a simulated machine, for the command_*.tests files.
import clock { FakeClock }
import server/scenarios { CommandResult, main_host, read_file, run_command }

pub fn with_tool(scene: fn()) { scenarios.run(main, autostart: false, scene) }

pub fn with_cores(count: Int, scene: fn()) {
  scenarios.run(main, autostart: false, settings: ["STET_CORES={count}"], scene)
}

// Flying takes no time in a test, so this clock moves on a second whenever it's read.
fn slow_main() -> u8 {
  with Clock = FakeClock { step: 1000 } { main() }
}

pub fn with_slow_tool(scene: fn()) { scenarios.run(slow_main, autostart: false, scene) }

pub type UpToThree = u8 where 1 <= it <= 3

pub fn read_saved(path: Str) -> Text { read_file(path) else panic("it wasn't saved") }

// Looking ahead lets a full disk pass, so the save fails at the end.
pub fn fill_disk() {
  main_host().edit_disk(disk => { disk.free_bytes = 0 })
}

// What `fly` says after a match, for a file with these settings.
pub fn verdict(settings: Str) -> Text {
  "That matches its recorded score.\n"
    + "Only the score was checked. To check the seed, breed it again:\n"
    + "  aeroplane breed {settings}\n"
}

// What `fly` prints for the file of a run that finished its generations: the run's own heading and
// portrait, without the progress between them, and then the verdict.
pub fn fly_output(bred: CommandResult, settings: Str) -> Text {
  heading = bred.stdout.cut('\n').0
  portrait = bred.stdout.cut_text("Champion").1 else panic("no champion was printed")
  "{heading}\n\nChampion{portrait}{verdict(settings)}"
}

// Runs the one command that's in this output, as a friend would, and returns the file that it
// saves.
pub fn paste(stdout: Str) -> Text {
  commands = stdout.lines().filter_map(line => line.strip_prefix("  aeroplane "))
  expect commands.size == 1
  expect run_command("{commands[0]} -s pasted").exit_code == 0
  read_saved("pasted")
}

// This was saved before there were throws.
pub const old_file = """
  \{
    "seed": 2,
    "generations": 200,
    "trials": 512,
    "born_in_generation": 187,
    "distance_mm": 74012,
    "design": \{
      "nose_folds": 1,
      "fold_depth": 21.555484430903306,
      "corner_folds": 95,
      "keel_depth": 26.197684705347598,
      "winglet_height": 29.93847292350778,
      "dihedral": 20.840812298475438,
      "nose_droop": 15,
      "elevator_depth": 24.53514779286867,
      "elevator_angle": 6.305076476434748,
      "clip_mass": 0,
      "clip_position": 56.813264794194296,
      "throw_angle": 50.85714744522643
    }
  }
  """

// If the output stops matching one of the .out files, seeds that people have shared no longer breed
// their champions. Only update a file for a change to the display, or if that break is meant.
pub const seed_7_output: [u8] = embed "../test/seed-7.out"
