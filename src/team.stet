// Shares a search among workers. Each has its own copy of the design, and they exchange only trial
// numbers and scores.
//
// There's a thread for each worker, up to the number of cores. Beyond that, the workers of a thread
// take turns. In each generation a thread flies its share, posts its reports on the board, waits
// for everyone else's, and learns from them all.
import cores
import ./alone { bred_alone }
import ./board { Board, Notices }
import ./crew { Crew }
import ./evolution { Replica }
import ./hiring { Workers }
import ./ranking { Report }
import ./recipe { Recipe }
import ./timer { Starts, Timer }
import ./waiting { exchange, most_patience }

// The crews as the search ends.
type Finishers { crews: List<Crew> = [] }

fn Finishers.add(edit self, crew: Crew) { @crews.push(crew) }
fn Finishers.all(self) -> List<Crew> { @crews }

locked port Finish = Finishers { add, all }

// Returns each worker's copy as the search ends. One worker shows its own to `watch`, at the start
// and as each generation ends. Fewer workers may be hired than were asked for. Once the deadline
// has passed, no generation starts but the first.
pub fn breed(
  recipe: Recipe,
  workers: Workers,
  core_count: Workers,
  watch: concurrent fn(Replica),
  deadline: MonotonicTime? = none,
) -> List<Replica> {
  claim result.size >= 1 and 1 <= result[0].generation <= recipe.generations
  claim every replica in result { identical(replica, bred_alone(recipe, result[0].generation)) }

  // Only a deadline that has come can cut the search short.
  claim result[0].generation == recipe.generations
    or (deadline is some(end) and any Clock.monotonic() returned now { now >= end })

  hired = hiring.hired_workers(recipe, workers)
  threads = min(hired, core_count)
  notices = Board.new(recipe, threads, Clock.monotonic())
  crews = with Notices = take notices, Starts = Timer.new(deadline), Finish = Finishers {} {
    cores.each(threads, thread => {
      var crew = Crew.new(recipe, (hired - thread).ceil_div(threads))
      if thread == 0 { watch(crew.workers[0]) }

      // This holds our share's, and then everyone's.
      var reports = List<Report>.filled(recipe.trials, 0)
      var patience = most_patience
      while crew.generation < recipe.generations
          and Starts.may_start(crew.generation + 1, Clock.monotonic()) {
        share = Notices.share(thread)
        started = Clock.monotonic()
        crew.fly(share.start, edit reports[..share.size])
        exchange(
          crew.recipe,
          crew.generation + 1,
          thread,
          share,
          started,
          edit reports,
          edit patience,
        )
        crew.learn(edit reports)
        if thread == 0 { watch(crew.workers[0]) }
      }

      Finish.add(crew)
    })

    Finish.all()
  }

  finished = crews[0].generation
  is_out_of_time = finished >= 1 and timer.has_passed(deadline, Clock.monotonic())
  if finished < recipe.generations and not is_out_of_time { panic("the search stopped too soon") }

  var copies = List<Replica>()
  for i, crew in crews {
    invariant every replica in copies { identical(replica, bred_alone(recipe, finished)) }

    invariant if i > 0 { finished <= recipe.generations }

    if crew.recipe != recipe or crew.generation != finished {
      panic("a crew finished another search")
    }

    copies.extend(crew.workers)
  }

  copies
}
