// Saves a champion's file, and finds out beforehand whether that can work.
import io
import system
import ./pedigree { Pedigree }

// Ends a rehearsal just before it would write.
data Rehearsed {}

pub fn save(path: Path, pedigree: Pedigree) {
  claim if succeeds { io.save_or_print returned _ }

  io.save_or_print(path, add => add(pedigree.to_json()))
}

// Fails if a save to `path` can't work. It starts a real save and abandons it, so it has the same
// rules for links and streams, and the file stays as it was.
pub fn look_ahead(path: Path) {
  // If the path can't be looked up, the rehearsal says why.
  stat = io.stat(path) catch _ { none }
  if stat?.kind == :folder { fail io.error(path, :is_folder) }

  // Opening a pipe would wait for its reader, and closing it would end the reader's input.
  if stat is some(found) and found.kind != :file { return }

  io.save_or_print(path, _ => fail Rehearsed {}) catch e {
    if e is io.Error(error) and will_last(error.reason) { fail error }
  }
}

// Other troubles, such as a full or busy disk, may be over by the end of the run.
fn will_last(reason: system.FsError) -> Bool {
  reason is :missing | :not_folder | :is_folder | :denied | :read_only | :invalid
}
