// Shares a search among workers. Each has its own copy of the design, and they exchange only trial
// numbers and scores.
//
// There's a thread for each worker, up to the number of cores. Beyond that, the workers of a thread
// take turns. In each generation a thread flies its share, posts its reports on the board, waits
// for everyone else's, and learns from them all.
import cores
import ./board { Board }
import ./design { lanes }
import ./evolution { Champion, Replica }
import ./flight { Plane }
import ./formation { Formation }
import ./ranking { Report, report_of }
import ./squadron { Hangar }

// The number of flights in each generation.
pub type Trials = u32 where it >= 1
pub type Workers = Int where it >= 1

// Waking a thread can take a tenth of a generation, so one that's waiting stays awake for a while.
const most_patience = 1ms

// A wait this long suggests that another thread has no core to run on, and could use ours.
const long_wait = 2ms

locked port Notices = Board { share, post, has_finished, read_reports }

// The workers' copies as the search ends.
type Finishers { replicas: List<Replica> = [] }

fn Finishers.add(edit self, replicas: [Replica]) { @replicas.extend(replicas) }
fn Finishers.all(self) -> List<Replica> { @replicas }

locked port Finish = Finishers { add, all }

// The workers on one thread.
type Crew { workers: List<Replica> } where workers.size >= 1
  // The copies agree to the last bit.
  claim every replica in @workers { identical(replica, @workers[0]) }

// Flying the champion again gives its score.
pub spec fn is_earned(champion: Champion) -> Bool {
  champion.score == Plane.thrown(champion.design).at_rest().score()
}

// This is the search with no workers and no vectors: one copy, which flies every trial in turn.
pub spec fn bred_alone(seed: u64, trials: Trials, generations: Int) -> Replica {
  if generations <= 0 { return Replica.new(seed) }
  before = bred_alone(seed, trials, generations - 1)
  before.learned(reports_alone(before, trials))
}

pub spec fn reports_alone(replica: Replica, trials: Trials) -> [Report] {
  range_list(0, trials).map(trial => report_alone(replica, trial))
}

pub spec fn report_alone(replica: Replica, trial: Size) -> Report {
  report_of(u32(trial), Plane.thrown(replica.trial_design(trial)).at_rest().score())
}

// Breeds on from `start`, and returns each worker's copy. As each generation ends, one worker shows
// its own to `watch`. A worker that would have no trial to fly isn't started.
pub fn breed(
  start: Replica,
  generations: Size,
  trials: Trials,
  workers: Workers,
  core_count: Workers,
  watch: concurrent fn(Replica),
) -> List<Replica> {
  hired = min(workers, Int(trials))
  threads = min(hired, core_count)
  with Notices = Board.new(trials, threads, Clock.monotonic()), Finish = Finishers {} {
    cores.each(threads, thread => {
      var crew = Crew { workers: List.filled((hired - thread).ceil_div(threads), start) }
      var reports = List<Report>.filled(trials, 0)  // This holds our share's, and then everyone's.
      var patience = most_patience
      for generation in 1..=generations {
        share = Notices.share(thread)
        started = Clock.monotonic()
        crew.fly(share.start, edit reports[..share.size])
        ended = Clock.monotonic()
        Notices.post(thread, reports[..share.size], ended)

        // Spinning for longer than it worked would waste most of a core that others may need.
        waited = wait_for(generation, min(patience, ended - started))
        patience = next_patience(patience, waited)
        Notices.read_reports(edit reports)
        crew.learn(edit reports)
        if thread == 0 { watch(crew.workers[0]) }
      }

      Finish.add(crew.workers)
    })

    Finish.all()
  }
}

// Sleeps once its patience has run out. Returns how long the wait was.
fn wait_for(generation: Size, patience: Duration) -> Duration {
  start = Clock.monotonic()
  while not Notices.has_finished(generation) {
    if Clock.monotonic() - start > patience {
      _ = board.generation_ended.wait_until(forever, () => Notices.has_finished(generation))
    }
  }

  Clock.monotonic() - start
}

fn next_patience(patience: Duration, waited: Duration) -> Duration {
  if waited > long_wait { patience / 4 } else { min(patience + most_patience / 50, most_patience) }
}

// The workers take turns to make a formation of planes, which all fly in one squadron.
Crew is Hangar {
  fn plane(self, trial: Size) -> Plane { Plane.thrown(@workers[0].trial_design(trial)) }

  fn line_up(self, first: Size, edit formation: Formation) {
    formation.line_up(@workers[first / lanes % @workers.size].trial_designs(first))
  }
}

// Fills in the reports of the trials from `start` on.
fn Crew.fly(self, start: Size, edit reports: [Report]) {
  require start + reports.size <= 1 << 32
  claim every i, report in reports { report == report_alone(@workers[0], start + i) }

  squadron.fly_all(self, start, edit reports)
}

fn Crew.learn(edit self, edit reports: [Report]) {
  claim identical(@workers[0], (old self).workers[0].learned(old reports))

  ranking.rank_in_place(edit reports)
  @workers = @workers.map(replica => replica.learned_from_ranking(reports))
}
