// Decides whether there's time for another generation. Threads reach one at different moments, and
// a thread that stopped by its own look at the clock would leave the others waiting for its share.
// So the first to ask decides for them all.

// Generations up to `started` have been allowed, and the first always is.
pub type Timer { deadline: MonotonicTime?, started: Size, has_run_out: Bool }

pub locked port Starts = Timer { may_start }

pub fn Timer.new(deadline: MonotonicTime?) -> Timer {
  Timer { deadline, started: 1, has_run_out: false }
}

pub fn Timer.may_start(edit self, generation: Size, now: MonotonicTime) -> Bool {
  if generation > @started and not @has_run_out {
    if has_passed(@deadline, now) { @has_run_out = true } else { @started = generation }
  }

  generation <= @started
}

pub fn has_passed(deadline: MonotonicTime?, now: MonotonicTime) -> Bool {
  deadline is some(end) and now >= end
}
