// Shares a search among workers. Each has its own copy of the design, and they exchange only trial
// numbers and scores.
//
// A generation is two parallel loops, with a pass for each worker. The first flies the trials and
// the second learns from them, so no worker goes ahead before it has every report.
import parallel
import ./evolution { Champion, Replica }
import ./flight { Plane }
import ./ranking { Report }
import ./squadron

// The number of flights in each generation.
pub type Trials = u32 where it >= 1
pub type Workers = Int where it >= 1

pub type Team { trials: Trials, workers: List<Replica> } where workers.size >= 1

// A worker that would have no trial to fly isn't started.
pub fn Team.new(seed: u64, trials: Trials, workers: Workers) -> Team {
  Team { trials, workers: List.filled(min(workers, Int(trials)), Replica.new(seed)) }
}

pub fn Team.size(self) -> Size { @workers.size }
pub fn Team.champion(self) -> read Champion { @workers[0].champion }

pub fn Team.breed_generation(edit self) {
  reports = @fly_trials()
  @workers.parallel_each((_, edit replica) => replica = replica.learned(reports))
}

fn Team.fly_trials(self) -> List<Report> {
  shares = parallel.filled_by(@size(), worker => {
    start = share_start(@trials, @size(), worker)
    end = share_start(@trials, @size(), worker + 1)
    fly_share(@workers[worker], start, end)
  })

  shares.flatten()
}

// The shares are runs of trial numbers, whose sizes differ by at most one.
fn share_start(trials: Trials, workers: Workers, worker: Size) -> Size {
  require worker <= workers

  worker * (trials / workers) + min(worker, trials % workers)
}

fn fly_share(replica: Replica, start: Size, end: Size) -> List<Report> {
  require start <= end

  planes = List.filled_by(end - start, i => Plane.thrown(replica.trial_design(start + i)))
  scores = squadron.scores(planes)
  List.filled_by(end - start, i => Report { trial: start + i, score: scores[i] })
}
