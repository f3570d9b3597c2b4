// Shares a search among workers. Each has its own copy of the design, and they exchange only trial
// numbers and scores.
//
// There's a thread for each worker, up to the number of cores. Beyond that, the workers of a thread
// take turns. In each generation a thread flies its share, posts its reports on the board, waits
// for everyone else's, and learns from them all.
import cores
import ./alone { bred_alone, report_due, reports_alone }
import ./board { Board, Notices, Posting, Share, are_due }
import ./design { Lane, ThrowNumber, lanes }
import ./evolution { Replica }
import ./flight { Plane, Score }
import ./formation { Formation }
import ./hand
import ./ranking { Report, report_of }
import ./recipe { Recipe, Throws }
import ./squadron { Hangar }
import ./timer { Starts, Timer }

pub type Workers = Int where it >= 1

// Every worker learns from all of the trials, so with many more a generation can dwarf a time
// limit.
const most_workers = 1024

type Hired = Int where 1 <= it <= most_workers

// A thread holds the scores of at most this many flights. Smaller batches are slower, since seats
// are left empty as the last planes of each one land.
const batch_flights = 16_384

// Threads wait for one another after every generation. On a busy computer, that takes longer than
// sharing so few flights saves.
const flights_per_worker = 32

// Waking a thread can take a tenth of a generation, so one that's waiting stays awake for a while.
const most_patience = 1ms

// A wait this long suggests that another thread has no core to run on, and could use ours.
const long_wait = 2ms

// The workers on one thread, after this many generations.
type Crew { recipe: Recipe, generation: Size, workers: List<Replica> } where workers.size >= 1
  claim @generation <= @recipe.generations
  // Each copy is, to the last bit, the one that a single copy would be. So all of them agree, on
  // this thread and on every other.
  claim every replica in @workers { identical(replica, bred_alone(@recipe, @generation)) }

// The crews as the search ends.
type Finishers { crews: List<Crew> = [] }

fn Finishers.add(edit self, crew: Crew) { @crews.push(crew) }
fn Finishers.all(self) -> List<Crew> { @crews }

locked port Finish = Finishers { add, all }

// This is for when nobody has said how many workers to use.
pub fn usual_workers(recipe: Recipe, core_count: Workers) -> Workers {
  min(core_count, (recipe.trials * recipe.throws).ceil_div(flights_per_worker))
}

// Returns each worker's copy as the search ends. One worker shows its own to `watch`, at the start
// and as each generation ends. There are no more workers than trials, or than `most_workers`. Once
// the deadline has passed, no generation starts but the first.
pub fn breed(
  recipe: Recipe,
  workers: Workers,
  core_count: Workers,
  watch: concurrent fn(Replica),
  deadline: MonotonicTime? = none,
) -> List<Replica> {
  claim result.size >= 1 and 1 <= result[0].generation <= recipe.generations
  claim every replica in result { identical(replica, bred_alone(recipe, result[0].generation)) }

  // Only a deadline that has come can cut the search short.
  claim result[0].generation == recipe.generations
    or (deadline is some(end) and any Clock.monotonic() returned now { now >= end })

  hired: Hired = min(min(workers, recipe.trials), most_workers)
  threads = min(hired, core_count)
  notices = Board.new(recipe, threads, Clock.monotonic())
  crews = with Notices = take notices, Starts = Timer.new(deadline), Finish = Finishers {} {
    cores.each(threads, thread => {
      var crew = Crew.new(recipe, (hired - thread).ceil_div(threads))
      if thread == 0 { watch(crew.workers[0]) }

      // This holds our share's, and then everyone's.
      var reports = List<Report>.filled(recipe.trials, 0)
      var patience = most_patience
      while crew.generation < recipe.generations
          and Starts.may_start(crew.generation + 1, Clock.monotonic()) {
        share = Notices.share(thread)
        started = Clock.monotonic()
        crew.fly(share.start, edit reports[..share.size])
        exchange(
          crew.recipe,
          crew.generation + 1,
          thread,
          share,
          started,
          edit reports,
          edit patience,
        )
        crew.learn(edit reports)
        if thread == 0 { watch(crew.workers[0]) }
      }

      Finish.add(crew)
    })

    Finish.all()
  }

  finished = crews[0].generation
  is_out_of_time = finished >= 1 and timer.has_passed(deadline, Clock.monotonic())
  if finished < recipe.generations and not is_out_of_time { panic("the search stopped too soon") }

  var copies = List<Replica>()
  for i, crew in crews {
    invariant every replica in copies { identical(replica, bred_alone(recipe, finished)) }

    invariant if i > 0 { finished <= recipe.generations }

    if crew.recipe != recipe or crew.generation != finished {
      panic("a crew finished another search")
    }

    copies.extend(crew.workers)
  }

  copies
}

// Posts the share's reports, which are at the start of `reports`, and replaces them with
// everyone's.
fn exchange(
  recipe: Recipe,
  generation: Size,
  thread: Size,
  share: Share,
  started: MonotonicTime,
  edit reports: [Report],
  edit patience: Duration,
) {
  proved require share.size <= reports.size
    and are_due(reports[..share.size], recipe, generation, share.start)
  claim reports.size == recipe.trials and are_due(reports, recipe, generation, 0)

  ended = Clock.monotonic()
  Notices.post(thread, Posting.new(recipe, generation, share.start, reports[..share.size]), ended)

  // Spinning for longer than it worked would waste most of a core that others may need.
  waited = wait_for(generation, min(patience, ended - started))
  patience = next_patience(patience, waited)
  Notices.read_reports(recipe, generation, edit reports)
}

// Sleeps once its patience has run out. Returns how long the wait was.
fn wait_for(generation: Size, patience: Duration) -> Duration {
  start = Clock.monotonic()
  while not Notices.has_finished(generation) {
    if Clock.monotonic() - start > patience {
      _ = board.generation_ended.wait_until(forever, () => Notices.has_finished(generation))
    }
  }

  Clock.monotonic() - start
}

fn next_patience(patience: Duration, waited: Duration) -> Duration {
  if waited > long_wait { patience / 4 } else { min(patience + most_patience / 50, most_patience) }
}

fn Crew.new(recipe: Recipe, size: Size) -> Crew {
  Crew {
    recipe,
    generation: 0,
    workers: List.filled(size, Replica.new(recipe.seed, recipe.throws)),
  }
}

// The workers take turns to make a formation of planes, which all fly in one squadron. Planes are
// numbered through the first trial's throws, then the second's, and so on.
Crew is Hangar {
  fn plane(self, number: Size) -> Plane {
    Plane.thrown(@workers[0].trial_design(number / @recipe.throws).slipped(number % @recipe.throws))
  }

  fn line_up(self, first: Size, edit formation: Formation) {
    exact = @workers[first / lanes % @workers.size].trial_designs(first / @recipe.throws)
    if @recipe.throws == 1 { return formation.line_up(exact) }
    (sources, throws) = lane_throws(first, @recipe.throws)
    formation.line_up(exact.slipped(sources, throws))
  }
}

// For the planes from number `first` on, returns how many trials each is past the first one's, and
// which throw it is.
fn lane_throws(first: Size, throws: Throws) -> ([Lane; lanes], [ThrowNumber; lanes]) {
  claim every lane in 0..lanes {
    first / throws + result.0[lane] == (first + lane) / throws
      and result.1[lane] == (first + lane) % throws
  }

  var sources: [Lane; lanes] = [0; lanes], numbers: [ThrowNumber; lanes] = [0; lanes]
  for lane in 0..lanes {
    sources[lane] = (first + lane) / throws - first / throws
    numbers[lane] = (first + lane) % throws
  }

  (sources, numbers)
}

// Fills in the reports of the trials from `start` on, a batch at a time.
fn Crew.fly(self, start: Size, edit reports: [Report], most_flights: Size = batch_flights) {
  require @generation < @recipe.generations, start + reports.size <= @recipe.trials
  require most_flights >= @recipe.throws
  claim are_due(reports, @recipe, @generation + 1, start)

  var done: Size = 0
  while done < reports.size {
    end = min(done + most_flights / @recipe.throws, reports.size)
    @fly_batch(start + done, edit reports[done..end])
    done = end
  }
}

fn Crew.fly_batch(self, start: Size, edit reports: [Report]) {
  require @generation < @recipe.generations, start + reports.size <= @recipe.trials
  claim are_due(reports, @recipe, @generation + 1, start)

  throws = @recipe.throws
  var scores = List<Score>.filled(reports.size * throws, :blew_up)
  squadron.fly_all(self, start * throws, edit scores)
  for i in 0..reports.size {
    invariant every k in 0..i {
      reports[k] == report_due(@recipe, @generation + 1, start + k)
    }

    own = scores[i * throws..(i + 1) * throws]
    spec design = @workers[0].trial_design(start + i)
    prove every k in 0..throws { own[k] == hand.throw_due(design, k) } by {
      numbers_name_throws(start + i, k, throws)
      prove own[k] == squadron.score_due(self, (start + i) * throws + k)
    }

    score = hand.mean(own)
    prove score == hand.score_due(design, throws)
    reports[i] = report_of(u32(start + i), score)
  }
}

proof fn numbers_name_throws(trial: Int, throw: Int, throws: Throws) {
  require trial >= 0, 0 <= throw < throws

  claim (trial * throws + throw) / throws == trial and (trial * throws + throw) % throws == throw
}

fn Crew.learn(edit self, edit reports: [Report]) {
  require @generation < @recipe.generations
  proved require reports.size == @recipe.trials and are_due(reports, @recipe, @generation + 1, 0)

  spec before = @workers[0]
  prove reports == reports_alone(before, @recipe)
  ranking.rank_in_place(edit reports)
  @workers = @workers.map(replica => replica.learned_from_ranking(reports))
  @generation += 1
  prove identical(@workers[0], before.learned(old reports))
}
