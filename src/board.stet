// The one thing that the workers' threads share. It deals out trial numbers, and collects reports.
//
// Cores differ in speed, as when some are built for efficiency or are busy with other programs, and
// a generation lasts as long as its slowest share. So a thread that has been reporting sooner gets
// more trials. That can't change a champion, since a trial's score doesn't depend on who flies it.
import tasks
import ./design { lanes }
import ./ranking { Report }
import ./team { Trials }

// A run of trial numbers.
pub data Share { start: Size, size: Size }

// Any of the threads may be the last to report, and this wakes the others.
pub const generation_ended = tasks.Notify.new()

// A thread's `speed` is its part of all the threads' recent speed, so they add up to 1. Its `rate`
// is in trials a second, for the last share that it posted.
data Thread { share: Share = Share { start: 0, size: 0 }, speed: F64, rate: F64 = 0.0 }

// `finished` counts the generations whose reports are all in, and `latest` has those of the last.
// They're kept until the next one ends, which can't happen before every thread has read them.
pub type Board {
  trials: Trials,
  threads: List<Thread>,
  dealt_at: MonotonicTime,
  arriving: List<Report> = [],
  latest: List<Report> = [],
  finished: Size = 0,
}

pub fn Board.new(trials: Trials, thread_count: Size, now: MonotonicTime) -> Board {
  require 1 <= thread_count <= trials

  var threads = List.filled(thread_count, Thread { speed: 1.0 / F64(thread_count) })
  deal(trials, edit threads)
  var board = Board { trials, threads, dealt_at: now }
  board.arriving.reserve(trials)
  board.latest.reserve(trials)
  board
}

pub fn Board.share(self, thread: Size) -> Share { @threads[thread].share }
pub fn Board.has_finished(self, generation: Size) -> Bool { @finished >= generation }
pub fn Board.read_reports(self, edit into: [Report]) { into.copy_from(@latest) }

// Takes the reports of a thread's whole share.
pub fn Board.post(edit self, thread: Size, reports: [Report], now: MonotonicTime) {
  require reports.size == @threads[thread].share.size

  @threads[thread].rate = F64(reports.size) / max(now - @dealt_at, 1us).float_seconds()
  @arriving.extend(reports)
  if @arriving.size < @trials { return }

  total_rate = @threads.sum(other => other.rate)
  for edit other in @threads { other.speed = (other.speed + other.rate / total_rate) / 2.0 }
  deal(@trials, edit @threads)
  @dealt_at = now
  swap(edit @latest, edit @arriving)
  @arriving.clear()
  @finished += 1
  generation_ended.wake_all()
}

// Shares out the trials by speed. They go in packs that fill a vector, if there are enough for
// that, and every thread gets at least one.
fn deal(trials: Trials, edit threads: [Thread]) {
  require 1 <= threads.size <= trials

  pack = min(lanes, trials / threads.size)
  spare = Int(trials).ceil_div(pack) - threads.size
  var packs = threads.map(thread => 1 + Int(thread.speed * F64(spare)))

  // Each pack that rounding left over goes to whoever would finish it first.
  for _ in packs.sum()..spare + threads.size {
    var first = 0
    for i, thread in threads {
      if F64(packs[i] + 1) / thread.speed < F64(packs[first] + 1) / threads[first].speed {
        first = i
      }
    }

    packs[first] += 1
  }

  var start: Size = 0
  for i, edit thread in threads {
    thread.share = Share { start, size: min(pack * packs[i], trials - start) }
    start += thread.share.size
  }
}
