test "a generation may start until the deadline, and not from then on" {
  deadline = Clock.monotonic() + 1s
  var timer = Timer.new(deadline)
  expect timer.may_start(2, deadline - 1us)
  expect not timer.may_start(3, deadline)
}

test "the first generation starts however late it is" {
  deadline = Clock.monotonic()
  var timer = Timer.new(deadline)
  expect timer.may_start(1, deadline + 1h)
  expect not timer.may_start(2, deadline + 1h)
}

test "with no deadline, time never runs out" {
  var timer = Timer.new(none)
  expect timer.may_start(u32.max_value(), MonotonicTime.distant_future())
}

// A thread reads the clock before it asks, so the second to ask may have the earlier time.
test "threads on either side of the deadline get the first one's answer" {
  deadline = Clock.monotonic() + 1s
  (first, second, answer) =
    each((deadline - 1us, deadline, true), (deadline, deadline - 1us, false))
  var timer = Timer.new(deadline)
  expect timer.may_start(2, first) == answer
  expect timer.may_start(2, second) == answer
}
