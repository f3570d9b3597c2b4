import ./ranking { report_of, trial_of }

fn sizes(board: Board) -> List<Size> { board.threads.map(thread => thread.share.size) }

fn recipe_of(trials: Int) -> Recipe {
  Recipe { seed: 1, generations: 1, trials: u32(trials), throws: 1 }
}

fn new_board(trials: Int, threads: Size) -> Board {
  Board.new(recipe_of(trials), threads, Clock.monotonic())
}

// The board never looks at a score, so nothing needs to be flown.
fn Board.post_share(edit self, thread: Size, generation: Size, share: Share, now: MonotonicTime) {
  reports = List.filled_by(share.size, i => report_of(u32(share.start + i), :blew_up))
  @post(thread, Posting.new(@recipe, generation, share.start, reports), now)
}

// Each thread reports in turn, after a time that depends on its number and the size of its share.
fn Board.run_generation(edit self, time_taken: fn(Size, Size) -> Duration) {
  (start, generation) = (@dealt_at, @finished + 1)
  for thread in 0..@threads.size {
    share = @share(thread)
    @post_share(thread, generation, share, start + time_taken(thread, share.size))
  }
}

test "shares start even, in whole packs" {
  expect sizes(new_board(10, 4)) == [4, 2, 2, 2]
  expect sizes(new_board(512, 3)) == [176, 176, 160]
}

test "a slow thread is given less, and one that's only a little slower isn't" {
  (slow_micros, expected) = each((21, [160, 144, 144, 64]), (11, [128, 128, 128, 128]))
  var board = new_board(512, 4)
  for _ in 0..10 {
    board.run_generation(
      (thread, size) => 1us * size * (if thread == 3 { slow_micros } else { 10 })
    )
  }

  expect sizes(board) == expected
}

test "however long the threads take, each has a share, and each trial is flown once" (
  spare_trials: u8,
  delays: List<u32>,
  extra_threads: u8,
) {
  threads = 1 + Int(extra_threads) % 9
  trials = threads + spare_trials
  var board = new_board(trials, threads)
  for generation, delay in delays {
    expect not board.has_finished(generation + 1)
    board.run_generation((thread, _) => 1us * Int(delay.rotate_left(7 * thread % 32)))
    expect board.has_finished(generation + 1)
    var reports = List<Report>.filled(trials, 0)
    board.read_reports(board.recipe, generation + 1, edit reports)
    expect reports.map(report => Int(trial_of(report))) == List.filled_by(trials, i => i)
    expect sizes(board).all(size => size >= 1)
  }
}

test "the order in which threads post doesn't move a report" {
  var board = new_board(50, 3)
  for thread in each([0, 2, 1], [1, 0, 2], [1, 2, 0], [2, 0, 1], [2, 1, 0]) {
    expect not board.has_finished(1)
    board.post_share(thread, 1, board.share(thread), Clock.monotonic())
  }

  var reports = List<Report>.filled(50, 0)
  board.read_reports(board.recipe, 1, edit reports)
  expect reports.map(report => Int(trial_of(report))) == List.filled_by(50, i => i)
}

// `deal` isn't proved not to panic, and its floats have the most to round at these sizes.
test "up to the most trials can be dealt to the most threads, at any speeds" (
  slowdowns: List<u8>,
  extra_threads: u8,
) {
  count = 1 + Int(extra_threads)
  rates = List.filled_by(count, i => F64(0.7).powi(Int(slowdowns.get(i) else 0)))
  total = rates.sum()
  for trials in [count, 2 * count - 1, lanes * count + 1, Int(u32.max_value())] {
    var threads = rates.map(rate => Thread { speed: rate / total })
    deal(trials, edit threads)
    expect threads.all(thread => thread.share.size >= 1)
    expect threads.sum(thread => Int(thread.share.size)) == trials
  }
}
