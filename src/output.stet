// Prints the lines of a search, so that losing them can't cost the champion its save.
import io

type FirstError { error: io.Error? = none }

fn FirstError.note(edit self, error: io.Error) {
  if @error is none { @error = error }
}

fn FirstError.get(self) -> io.Error? { @error }

locked port Losses = FirstError { note, get }

default Losses = FirstError {}

// An ordinary print ends the program once its reader has left, as `head` does. While there's a
// champion to save, a line that can't be written is only noted, for `first_loss`.
pub data Printer { is_saving: Bool }

pub fn Printer.print(self, line: Str) {
  if not @is_saving { return Console.print(line) }
  io.write_stdout("{line}\n") catch e { Losses.note(e) }
}

pub fn first_loss() -> io.Error? { Losses.get() }
