// The workers that take turns on one thread. They fly its share of a generation's trials, a batch
// at a time, and each learns from everyone's reports.
import ./alone { bred_alone, report_due, reports_alone }
import ./board { are_due }
import ./design { Lane, ThrowNumber, lanes }
import ./evolution { Replica }
import ./flight { Plane, Score }
import ./formation { Formation }
import ./hand
import ./ranking { Report, report_of }
import ./recipe { Recipe, Throws }
import ./squadron { Hangar }

// A thread holds the scores of at most this many flights. Smaller batches are slower, since seats
// are left empty as the last planes of each one land.
const batch_flights = 16_384

// `generation` counts those that are finished, and `workers` has each worker's copy.
pub type Crew {
  pub readonly recipe: Recipe,
  pub readonly generation: Size,
  pub readonly workers: List<Replica>,
} where workers.size >= 1
  claim @generation <= @recipe.generations
  // Each copy is, to the last bit, the one that a single copy would be. So all of them agree, on
  // this thread and on every other.
  claim every replica in @workers { identical(replica, bred_alone(@recipe, @generation)) }

pub fn Crew.new(recipe: Recipe, size: Size) -> Crew {
  Crew {
    recipe,
    generation: 0,
    workers: List.filled(size, Replica.new(recipe.seed, recipe.throws)),
  }
}

// The workers take turns to make a formation of planes, which all fly in one squadron. Planes are
// numbered through the first trial's throws, then the second's, and so on.
Crew is Hangar {
  fn plane(self, number: Size) -> Plane {
    Plane.thrown(@workers[0].trial_design(number / @recipe.throws).slipped(number % @recipe.throws))
  }

  fn line_up(self, first: Size, edit formation: Formation) {
    exact = @workers[first / lanes % @workers.size].trial_designs(first / @recipe.throws)
    if @recipe.throws == 1 { return formation.line_up(exact) }
    (sources, throws) = lane_throws(first, @recipe.throws)
    formation.line_up(exact.slipped(sources, throws))
  }
}

// For the planes from number `first` on, returns how many trials each is past the first one's, and
// which throw it is.
fn lane_throws(first: Size, throws: Throws) -> ([Lane; lanes], [ThrowNumber; lanes]) {
  claim every lane in 0..lanes {
    first / throws + result.0[lane] == (first + lane) / throws
      and result.1[lane] == (first + lane) % throws
  }

  var sources: [Lane; lanes] = [0; lanes], numbers: [ThrowNumber; lanes] = [0; lanes]
  for lane in 0..lanes {
    sources[lane] = (first + lane) / throws - first / throws
    numbers[lane] = (first + lane) % throws
  }

  (sources, numbers)
}

// Fills in the reports of the trials from `start` on, a batch at a time.
pub fn Crew.fly(self, start: Size, edit reports: [Report], most_flights: Size = batch_flights) {
  require @generation < @recipe.generations, start + reports.size <= @recipe.trials
  require most_flights >= @recipe.throws
  claim are_due(reports, @recipe, @generation + 1, start)

  var done: Size = 0
  while done < reports.size {
    end = min(done + most_flights / @recipe.throws, reports.size)
    @fly_batch(start + done, edit reports[done..end])
    done = end
  }
}

fn Crew.fly_batch(self, start: Size, edit reports: [Report]) {
  require @generation < @recipe.generations, start + reports.size <= @recipe.trials
  claim are_due(reports, @recipe, @generation + 1, start)

  throws = @recipe.throws
  var scores = List<Score>.filled(reports.size * throws, :blew_up)
  squadron.fly_all(self, start * throws, edit scores)
  for i in 0..reports.size {
    own = scores[i * throws..(i + 1) * throws]
    spec design = @workers[0].trial_design(start + i)
    prove every k in 0..throws { own[k] == hand.throw_due(design, k) } by {
      numbers_name_throws(start + i, k, throws)
      prove own[k] == squadron.score_due(self, (start + i) * throws + k)
    }

    score = hand.mean(own)
    prove score == hand.score_due(design, throws)
    reports[i] = report_of(u32(start + i), score)
  }
}

proof fn numbers_name_throws(trial: Int, throw: Int, throws: Throws) {
  require trial >= 0, 0 <= throw < throws

  claim (trial * throws + throw) / throws == trial and (trial * throws + throw) % throws == throw
}

pub fn Crew.learn(edit self, edit reports: [Report]) {
  require @generation < @recipe.generations
  proved require reports.size == @recipe.trials and are_due(reports, @recipe, @generation + 1, 0)

  spec before = @workers[0]
  prove reports == reports_alone(before, @recipe)
  ranking.rank_in_place(edit reports)
  @workers = @workers.map(replica => replica.learned_from_ranking(reports))
  @generation += 1
  prove identical(@workers[0], before.learned(old reports))
}
