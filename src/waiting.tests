import cores
import tasks
import ./board { Board }
import ./ranking { report_of }

// Nothing is flown here, so a run is short and many orders can be tried. A made-up report says
// which generation it's from, and the threads take different times, so their shares keep changing.
test "in any order, each thread gets all of each generation's reports" {
  (trials, threads) = each((3, 3), (70, 2), (100, 4))
  recipe = Recipe { seed: 1, generations: 3, trials: u32(trials), throws: 1 }
  simulate(only: [], () => {
    with Notices = Board.new(recipe, threads, Clock.monotonic()) {
      cores.each(threads, thread => {
        var reports = List<Report>.filled(trials, 0), patience = 0s
        for generation in 1..=3 {
          (share, started) = (Notices.share(thread), Clock.monotonic())
          for i in 0..share.size {
            reports[i] = report_of(u32(share.start + i), :landed(generation))
          }

          _ = tasks.sleep(1ms * ((thread + generation) % 3 / 2))
          exchange(recipe, generation, thread, share, started, edit reports, edit patience)
          expect reports
            == List.filled_by(trials, trial => report_of(u32(trial), :landed(generation)))
        }
      })
    }
  })
}

expect next_patience(most_patience, 1us) == most_patience
expect next_patience(most_patience, 1s) < most_patience
expect next_patience(0s, 1us) > 0s
