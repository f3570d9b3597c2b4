// Decides whether there's time for another generation. Threads reach one at different moments, and
// a thread that stopped by its own look at the clock would leave the others waiting for its share.
// So the first to ask decides for them all.

// Generations up to `started` have been allowed, and the first always is.
pub type Timer { deadline: MonotonicTime?, started: Size, has_run_out: Bool }
  claim @started >= 1

pub locked port Starts = Timer { may_start }

pub fn Timer.new(deadline: MonotonicTime?) -> Timer {
  claim result.deadline == deadline and result.decision(2) is none

  Timer { deadline, started: 1, has_run_out: false }
}

pub fn Timer.may_start(edit self, generation: Size, now: MonotonicTime) -> Bool {
  // Everyone who asks about a generation gets the same answer, whatever is asked in between.
  claim @decision(generation) == result and @deadline == old @deadline
  claim every other: Size {
    if (old self).decision(other) is some(answer) { @decision(other) == answer }
  }

  // The first to ask is refused just when the deadline has come.
  claim if generation == 1 { result }
  claim if (old self).decision(generation) is none {
    result == not (@deadline is some(end) and now >= end)
  }

  // Nothing else is refused before the deadline, either.
  claim if @has_run_out and not old @has_run_out { @deadline is some(end) and now >= end }

  if generation > @started and not @has_run_out {
    if has_passed(@deadline, now) { @has_run_out = true } else { @started = generation }
  }

  generation <= @started
}

spec fn Timer.decision(self, generation: Int) -> Bool? {
  if generation <= @started { true } else if @has_run_out { false } else { none }
}

pub fn has_passed(deadline: MonotonicTime?, now: MonotonicTime) -> Bool {
  deadline is some(end) and now >= end
}
