// How a thread hands in its reports, and waits for everyone else's.
import ./board { Notices, Posting, Share, are_due }
import ./ranking { Report }
import ./recipe { Recipe }

// Waking a thread can take a tenth of a generation, so one that's waiting stays awake for a while.
pub const most_patience = 1ms

// A wait this long suggests that another thread has no core to run on, and could use ours.
const long_wait = 2ms

// Posts the share's reports, which are at the start of `reports`, and replaces them with
// everyone's.
pub fn exchange(
  recipe: Recipe,
  generation: Size,
  thread: Size,
  share: Share,
  started: MonotonicTime,
  edit reports: [Report],
  edit patience: Duration,
) {
  proved require share.size <= reports.size
    and are_due(reports[..share.size], recipe, generation, share.start)
  claim reports.size == recipe.trials and are_due(reports, recipe, generation, 0)

  ended = Clock.monotonic()
  Notices.post(thread, Posting.new(recipe, generation, share.start, reports[..share.size]), ended)

  // Spinning for longer than it worked would waste most of a core that others may need.
  waited = wait_for(generation, min(patience, ended - started))
  patience = next_patience(patience, waited)
  Notices.read_reports(recipe, generation, edit reports)
}

// Sleeps once its patience has run out. Returns how long the wait was.
fn wait_for(generation: Size, patience: Duration) -> Duration {
  start = Clock.monotonic()
  while not Notices.has_finished(generation) {
    if Clock.monotonic() - start > patience {
      _ = board.generation_ended.wait_until(forever, () => Notices.has_finished(generation))
    }
  }

  Clock.monotonic() - start
}

fn next_patience(patience: Duration, waited: Duration) -> Duration {
  if waited > long_wait { patience / 4 } else { min(patience + most_patience / 50, most_patience) }
}
