// Breeding with --save: what is refused beforehand, and what can go wrong at the end.
import file_details
import io
import server/scenarios {
  CommandResult, check_all_or_nothing, check_concurrent, main_host, read_file, run_command,
  start_command, write_file,
}
import ./main { fill_disk, old_file, with_tool }

test "a save that can't work is refused before any breeding" with scenarios {
  with_tool(() => {
    write_file("planes/notes.txt", "mine\n")
    write_file("notes.txt", "mine\n")
    for (path, reason) in [
      ("nodir/x.json", "no such file or folder"),
      ("notes.txt/x.json", "it isn't a folder"),
      ("planes", "it's a folder"),
      ("planes/", "it's a folder"),
    ] {
      stderr = "aeroplane: the champion can't be saved: \"{path}\": {reason}\n"
      expect run_command("breed 2 -g 3 -t 8 -s {path}") == CommandResult { exit_code: 3, stderr }
    }

    expect read_file("planes/notes.txt") == "mine\n" and read_file("notes.txt") == "mine\n"
  })
}

// What may be at "planes" and at "planes/best" when a run starts.
type Folder = missing | file | read_only(Name) | shut(Name) | open(Name)
type Name = free | file | read_only_file | folder

fn lay_out(folder: Folder) {
  match folder {
    :missing => {}
    :file => io.save("planes", "mine")
    :read_only(name) => make_planes(name, 0o555)
    :shut(name) => make_planes(name, 0o000)
    :open(name) => make_planes(name, 0o755)
  }
}

fn make_planes(name: Name, mode: Int) {
  io.make_folders(if name is :folder { "planes/best" } else { "planes" })
  if name is :file | :read_only_file { io.save("planes/best", "old") }
  if name is :read_only_file { file_details.chmod("planes/best", 0o444) }
  file_details.chmod("planes", mode)
}

fn all_files() -> Map<Text, List<u8>> { main_host().edit_disk(disk => copy disk.files) }

test "a run is saved or never starts, and touches no other file" (folder: Folder, by_link: Bool)
    with scenarios {
  with_tool(() => {
    main_host().run_function(() => {
      lay_out(folder) catch e { panic("{e}") }
      file_details.make_symlink("planes/best", "link") catch e { panic("{e}") }
    })

    good = run_command("breed 7 -g 1 -t 1 -s expected")
    var files = all_files()
    path = if by_link { "link" } else { "planes/best" }
    bred = run_command("breed 7 -g 1 -t 1 -s {path}")
    if folder is :open(:free | :file) {
      expect bred.exit_code == 0 and bred.stdout == good.stdout
      files["planes/best"] = copy files["expected"]
    } else {
      expect bred.exit_code == 3 and bred.stdout == "" and not bred.stderr.contains("Bred by")
      expect bred.stderr.contains(path) or bred.stderr.contains("planes/best")
    }

    expect all_files() == files
  })
}

test "looking ahead doesn't upset another run's save of the same file" with scenarios {
  with_tool(() => {
    write_file("champion", old_file)
    check_concurrent("breed 1 -g 1 -t 1 -s champion", "breed 2 -g 1 -t 1 -s champion")
  })
}

test "a save that fails at the end is reported, and the champion is still shown" with scenarios {
  with_tool(() => {
    fill_disk()
    unsaved = run_command("breed 7 -g 1 -t 1 --save champion")
    expect unsaved.exit_code == 3 and unsaved.stdout.contains("Champion")
  })
}

test "whatever fails during a save, the file has the old champion or the new one" with scenarios {
  with_tool(() => {
    expect run_command("breed 1 -g 1 -t 1 --save champion").exit_code == 0
    check_all_or_nothing("breed 2 -g 1 -t 1 --save champion", reads: ["fly champion"])
  })
}

test "the champion is saved even if the reader of the output has left" with scenarios {
  with_tool(() => {
    expect run_command("breed 7 -g 2 -t 5 --save expected").exit_code == 0
    write_file("champion", "an older one")
    run = start_command("breed 7 -g 2 -t 5 -w {each(1, 3)} --save champion")
    run.close_output()
    expect run.wait_for_exit(1m) == 141
    expect read_file("champion") == read_file("expected")
  })
}
