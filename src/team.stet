// Shares a search among workers. Each has its own copy of the design, and they exchange only trial
// numbers and scores.
//
// A generation is two parallel loops, with a pass for each worker. The first flies the trials and
// the second learns from them, so no worker goes ahead before it has every report.
import parallel
import ./evolution { Champion, Replica }
import ./flight { Plane }
import ./ranking { Report, report_of, score_of }
import ./squadron

// The number of flights in each generation.
pub type Trials = u32 where it >= 1
pub type Workers = Int where it >= 1

pub type Team { pub readonly trials: Trials, workers: List<Replica> } where workers.size >= 1
  // The copies agree to the last bit.
  claim every replica in @workers { identical(replica, @workers[0]) }
  claim is_earned(@workers[0].champion)

// Flying the champion again gives its score.
pub spec fn is_earned(champion: Champion) -> Bool {
  champion.score == Plane.thrown(champion.design).at_rest().score()
}

// This is the search with no workers and no vectors: one copy, which flies every trial in turn.
pub spec fn bred_alone(seed: u64, trials: Trials, generations: Int) -> Replica {
  if generations <= 0 { return Replica.new(seed) }
  before = bred_alone(seed, trials, generations - 1)
  before.learned(reports_alone(before, trials))
}

pub spec fn reports_alone(replica: Replica, trials: Trials) -> [Report] {
  range_list(0, trials).map(trial => report_alone(replica, trial))
}

pub spec fn report_alone(replica: Replica, trial: Size) -> Report {
  report_of(u32(trial), Plane.thrown(replica.trial_design(trial)).at_rest().score())
}

// A worker that would have no trial to fly isn't started.
pub fn Team.new(seed: u64, trials: Trials, workers: Workers) -> Team {
  claim result.trials == trials and identical(result.replica(), Replica.new(seed))

  Team { trials, workers: List.filled(min(workers, Int(trials)), Replica.new(seed)) }
}

pub fn Team.size(self) -> Size { @workers.size }
pub fn Team.replica(self) -> read Replica { @workers[0] }
pub fn Team.champion(self) -> read Champion { @replica().champion }

pub fn Team.breed_generation(edit self) {
  claim @trials == old @trials
  claim identical(
    @replica(),
    (old self).replica().learned(reports_alone((old self).replica(), @trials)),
  )

  // No flight of this generation, and no earlier champion, beats the champion.
  claim every report in reports_alone((old self).replica(), @trials) {
    not ranking.beats(score_of(report), @champion().score)
  }

  claim not ranking.beats((old self).champion().score, @champion().score)

  reports = @fly_trials()
  @workers.parallel_each((_, edit replica) => replica = replica.learned(reports))
}

fn Team.fly_trials(self) -> List<Report> {
  tested claim result == reports_alone(@replica(), @trials)

  var reports = List<Report>.filled(@trials, 0)
  starts = List.filled_by(@size() + 1, worker => share_start(@trials, @size(), worker))
  parallel.parts(edit reports, starts, (worker, edit share) => {
    fly_share(@workers[worker], starts[worker], edit share)
  })

  reports
}

// The shares are runs of trial numbers, whose sizes differ by at most one.
fn share_start(trials: Trials, workers: Workers, worker: Size) -> Size {
  require worker <= workers

  worker * (trials / workers) + min(worker, trials % workers)
}

// Fills in the reports of the trials from `start` on.
fn fly_share(replica: Replica, start: Size, edit reports: [Report]) {
  tested claim every i, report in reports { report == report_alone(replica, start + i) }

  squadron.fly_all(
    reports.size,
    (i, edit formation) => formation.line_up(replica.trial_designs(start + i)),
    (i, score) => { reports[i] = report_of(u32(start + i), score) },
  )
}
