// The workers' threads share this board. It deals out trial numbers, and collects reports.
//
// Cores differ in speed, as when some are built for efficiency or are busy with other programs, and
// a generation lasts as long as its slowest share. So a thread that has been reporting sooner gets
// more trials. That can't change a champion, since a trial's score doesn't depend on who flies it.
import tasks
import ./alone { report_due }
import ./design { lanes }
import ./ranking { Report }
import ./recipe { Recipe, Trials }

// A run of trial numbers.
pub data Share { start: Size, size: Size }

// Any of the threads may be the last to report, and this wakes the others.
pub const generation_ended = tasks.Notify.new()

// The reports of a thread's share, which begins at trial `start`.
pub type Posting { recipe: Recipe, generation: Size, start: Size, reports: [Report] }
  claim are_due(@reports, @recipe, @generation, @start)

pub fn Posting.new(recipe: Recipe, generation: Size, start: Size, reports: [Report]) -> Posting {
  proved require are_due(reports, recipe, generation, start)

  Posting { recipe, generation, start, reports }
}

// Threads say which search and generation they mean, and the board panics if it's at another. So
// whatever order they run in, none can be given the wrong reports.
pub port Notices {
  share(thread: Size) -> Share
  has_finished(generation: Size) -> Bool

  // Takes the reports of a thread's whole share.
  post(thread: Size, posting: Posting, now: MonotonicTime)

  // Gives the report of each of the generation's trials, once each and in order.
  read_reports(recipe: Recipe, generation: Size, edit into: [Report])
    claim into.size == recipe.trials and are_due(into, recipe, generation, 0)
}

// These are the reports that a single copy would have for the trials from `start` on.
pub spec fn are_due(reports: [Report], recipe: Recipe, generation: Int, start: Int) -> Bool {
  every i in 0..reports.size { reports[i] == report_due(recipe, generation, start + i) }
}

// A thread's `speed` is its part of all the threads' recent speed, so they add up to 1. Its `rate`
// is in trials a second, for the last share that it posted.
data Thread {
  share: Share = Share { start: 0, size: 0 },
  has_posted: Bool = false,
  speed: F64,
  rate: F64 = 0.0,
}

// `finished` counts the generations whose reports are all in, and `latest` has those of the last.
// They're kept until the next one ends, which can't happen before every thread has read them.
pub locked type Board {
  recipe: Recipe,
  threads: List<Thread>,
  dealt_at: MonotonicTime,
  arriving: List<Report>,
  latest: List<Report>,
  finished: Size = 0,
}
  claim @arriving.size == @recipe.trials and @latest.size == @recipe.trials
  claim are_dealt(@threads, @recipe.trials)
  claim @finished == 0 or are_due(@latest, @recipe, @finished, 0)
  claim every thread in @threads {
    if thread.has_posted {
      every trial in thread.share.start..thread.share.end() {
        trial < @arriving.size and @arriving[trial] == report_due(@recipe, @finished + 1, trial)
      }
    }
  }

// Each trial is in exactly one share: they follow one another, from the first trial to the last.
spec fn are_dealt(threads: [Thread], trials: Int) -> Bool {
  threads.size >= 1
    and threads[0].share.start == 0
    and threads[threads.size - 1].share.end() == trials
    and every i in 1..threads.size { threads[i].share.start == threads[i - 1].share.end() }
}

spec fn Share.end(self) -> Int { @start + @size }

pub fn Board.new(recipe: Recipe, thread_count: Size, now: MonotonicTime) -> Board {
  require 1 <= thread_count <= recipe.trials

  var threads = List.filled(thread_count, Thread { speed: 1.0 / F64(thread_count) })
  deal(recipe.trials, edit threads)
  Board {
    recipe,
    threads,
    dealt_at: now,
    arriving: List.filled(recipe.trials, 0),
    latest: List.filled(recipe.trials, 0),
  }
}

pub Board is Notices {
  fn share(self, thread: Size) -> Share { @threads[thread].share }
  fn has_finished(self, generation: Size) -> Bool { @finished >= generation }

  fn read_reports(self, recipe: Recipe, generation: Size, edit into: [Report]) {
    if recipe != @recipe or generation != @finished or generation == 0 {
      panic("a thread asked for reports that the board doesn't have")
    }

    into.copy_from(@latest)
  }

  fn post(edit self, thread: Size, posting: Posting, now: MonotonicTime) {
    Posting { recipe, generation, start, reports } = posting
    is_awaited =
      recipe == @recipe and generation == @finished + 1 and not @threads[thread].has_posted
    if not is_awaited or @threads[thread].share != Share { start, size: reports.size } {
      panic("a thread posted reports that the board wasn't waiting for")
    }

    @arriving[start..start + reports.size].copy_from(reports)
    @threads[thread].has_posted = true
    @threads[thread].rate = F64(reports.size) / max(now - @dealt_at, 1us).float_seconds()
    if @threads.all(other => other.has_posted) { @end_generation(now) }
  }
}

fn Board.end_generation(edit self, now: MonotonicTime) {
  proved require @threads.all(thread => thread.has_posted)

  prove are_due(@arriving, @recipe, @finished + 1, 0) by {
    shares_cover(@threads, @threads.size - 1)
  }

  total_rate = @threads.sum(other => other.rate)
  for edit other in @threads { other.speed = (other.speed + other.rate / total_rate) / 2.0 }
  deal(@recipe.trials, edit @threads)
  @dealt_at = now
  swap(edit @latest, edit @arriving)
  @finished += 1
  generation_ended.wake_all()
}

proof fn shares_cover(threads: [Thread], last: Int) {
  require 0 <= last < threads.size, are_dealt(threads, threads[threads.size - 1].share.end())
  decreases last

  claim every trial in 0..threads[last].share.end() {
    any i in 0..threads.size { threads[i].share.start <= trial < threads[i].share.end() }
  }

  if last > 0 { shares_cover(threads, last - 1) }
}

// Shares out the trials by speed. They go in packs that fill a vector, if there are enough for
// that, and every thread gets at least one.
fn deal(trials: Trials, edit threads: [Thread]) {
  require 1 <= threads.size <= trials
  claim are_dealt(threads, trials) and threads.all(thread => not thread.has_posted)

  pack = min(lanes, trials / threads.size)
  spare = trials.ceil_div(pack) - threads.size
  var packs = threads.map(thread => 1 + Int(thread.speed * F64(spare)))

  // Each pack that rounding left over goes to whoever would finish it first.
  for dealt in packs.sum()..spare + threads.size {
    invariant packs.size == threads.size and packs.sum() == dealt

    var first = 0
    for i, thread in threads {
      if F64(packs[i] + 1) / thread.speed < F64(packs[first] + 1) / threads[first].speed {
        first = i
      }
    }

    packs[first] += 1
  }

  var start: Size = 0
  for i in 0..threads.size {
    invariant start == min(pack * packs[..i].sum(), trials)
    invariant if i == 0 { start == 0 } else { are_dealt(threads[..i], start) }

    threads[i].share = Share { start, size: min(pack * packs[i], trials - start) }
    threads[i].has_posted = false
    start += threads[i].share.size
  }
}
