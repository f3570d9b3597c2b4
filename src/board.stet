// The one thing that the workers' threads share. It deals out trial numbers, and collects reports.
import tasks
import ./design { lanes }
import ./ranking { Report }
import ./team { Trials }

// A run of trial numbers.
pub data Share { start: Size, size: Size }

// Any of the threads may be the last to report, and this wakes the others.
pub const generation_ended = tasks.Notify.new()

// `finished` counts the generations whose reports are all in, and `latest` has those of the last.
// They're kept until the next one ends, which can't happen before every thread has read them.
pub type Board {
  trials: Trials,
  shares: List<Share>,
  arriving: List<Report> = [],
  latest: List<Report> = [],
  finished: Size = 0,
}

pub fn Board.new(trials: Trials, threads: Size) -> Board {
  require 1 <= threads <= trials

  Board { trials, shares: deal(trials, threads) }
}

pub fn Board.share(self, thread: Size) -> Share { @shares[thread] }
pub fn Board.has_finished(self, generation: Size) -> Bool { @finished >= generation }
pub fn Board.reports(self) -> List<Report> { @latest }

// Takes the reports of a thread's whole share.
pub fn Board.post(edit self, reports: [Report]) {
  @arriving.reserve(Int(@trials) - @arriving.size)
  @arriving.extend(reports)
  if @arriving.size < @trials { return }

  @latest = replace(edit @arriving, [])
  @finished += 1
  generation_ended.wake_all()
}

// Trials are dealt in packs that fill a vector, if there are enough for every thread to have one.
fn deal(trials: Trials, threads: Size) -> List<Share> {
  require 1 <= threads <= trials

  pack = min(lanes, trials / threads)
  packs = Int(trials).ceil_div(pack)
  var start: Size = 0
  List.filled_by(threads, thread => {
    size = min(pack * (packs / threads + Int(thread < packs % threads)), trials - start)
    start += size
    Share { start: start - size, size }
  })
}
