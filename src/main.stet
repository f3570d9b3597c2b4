// aeroplane breed SEED [--generations N] [--trials N] [--throws N] [--time-limit SECONDS]
//                      [--workers N] [--save FILE]
// aeroplane fly FILE [--throws N]
import cli
import cores
import io
import system
import ./alone { bred_alone, is_earned, is_unbeaten }
import ./display
import ./evolution { Replica }
import ./flight { Plane }
import ./hand
import ./hiring { Workers }
import ./output { Printer }
import ./pedigree { Pedigree }
import ./recipe { Generations, Recipe, Throws, Trials }
import ./saving
import ./team

// Stet itself also exits with 2 for a bad command line, 101 for a panic and 102 if memory runs out.
// With nothing to save, it's Stet that notices lost output too, and it uses the same two codes.
table Exit      | code: u8 {
  success       | 0
  score_differs | 1
  bad_file      | 2
  not_saved     | 3
  output_lost   | 101
  reader_left   | 141
}

// A saved champion takes under a thousandth of this.
const most_file_bytes = 1_000_000

type Seconds = Int where 1 <= it <= 1_000_000

// Evolves paper aeroplanes in simulated flight.
type Command =
  | breed(seed: u64, Breed)   // breed a champion, which is the same on any computer
  | fly(file: cli.File, Fly)  // fly a saved champion again, and check its score, but not its seed

data Breed {
  generations: Generations = 200,  // how many generations to breed
  trials: Trials = 512,  // how many planes fly in each generation
  throws: Throws = 1,  // score each plane by the mean of this many throws, with a hand's slips
  time_limit: Seconds?,  // start no more generations after this long, and take the best so far
  // how many workers share the flights; by default one for each core,
  // up to one for every 32 flights; at most 1024 are started
  workers: Workers?,
  save: cli.File?,  // where to save the champion, which is checked before breeding
}

data Fly {
  throws: Throws?,  // also show how it does over this many throws, with a hand's slips
}

Command is cli.Cli

Breed is cli.Cli {
  generations as "-g --generations"
  trials as "-t --trials"
  throws as "-n --throws"
  time_limit as "-l --time-limit SECONDS"
  workers as "-w --workers"
  save as "-s --save"
}

Fly is cli.Cli { throws as "-n --throws" }

fn breed(seed: u64, options: Breed) -> u8 {
  // What's shown and saved is one champion, which is that of this seed and these settings.
  claim evolve.calls.size == if saving.look_ahead failed { 0 } else { 1 }
  claim before evolve(_, workers, time_limit, _) {
    workers == options.workers and time_limit == options.time_limit
  }

  claim before display.portrait(champion, flown, scores) {
    (any evolve(_, _, _, _) returned bred {
      is_due(bred, seed, options) and identical(champion, bred.champion)
    })
      and flown.score == Plane.thrown(champion.design).at_rest().score()
      and scores == hand.throws_due(champion.design, options.throws)
      and hand.mean_due(scores) == champion.score
  }

  claim before Pedigree.to_json(pedigree) {
    is_due(pedigree, seed, options)
      and any evolve(_, _, _, _) returned bred { identical(pedigree, bred) }
  }

  // A save that was asked for is made, or its failure is reported. No print can come before it,
  // since that ends the program if the output's reader has left.
  claim if options.save is not none and result != 3 { saving.save returned _ }
  claim before Console.print(_) { options.save is none or saving.save called }

  // Nothing is bred until its file has been looked at, and a refusal prints no output.
  claim before evolve(_, _, _, _) {
    if options.save is some(file) {
      any saving.look_ahead(path) returned _ { identical(path, file.path()) }
    }
  }

  claim if saving.look_ahead failed { result == 3 and Printer.print never called }

  if options.save is some(file) {
    saving.look_ahead(file.path()) catch e {
      return report_error(:not_saved, "the champion can't be saved: {e}")
    }
  }

  recipe = Recipe {
    seed,
    generations: options.generations,
    trials: options.trials,
    throws: options.throws,
  }

  printer = Printer { is_saving: options.save is not none }
  pedigree = evolve(recipe, options.workers, options.time_limit, printer)
  flown = flight.fly(Plane.thrown(pedigree.champion.design))
  scores = hand.throw_all(pedigree.champion.design, recipe.throws)
  if hand.mean(scores) != pedigree.champion.score {
    panic("the champion didn't fly its score again")
  }

  printer.print("\n{display.portrait(pedigree.champion, flown, scores)}")
  if options.save is some(file) {
    saving.save(file.path(), pedigree) catch e {
      return report_error(:not_saved, "the champion wasn't saved: {e}")
    }
  }

  loss = output.first_loss() else return Exit.success.code
  if loss.reason is :closed { return Exit.reader_left.code }
  report_error(:output_lost, "output was lost: {loss}")
}

// Its own recipe breeds its champion. That's the recipe that was asked for, except that a time
// limit may leave it with fewer generations.
spec fn is_due(bred: Pedigree, seed: u64, options: Breed) -> Bool {
  generations = bred.recipe.generations
  bred.recipe == Recipe { seed, generations, trials: options.trials, throws: options.throws }
    and identical(bred.champion, bred_alone(bred.recipe, generations).champion)
    and generations <= options.generations
    and (generations == options.generations or options.time_limit is not none)
}

// Prints its progress as it goes. The pedigree has the generations that were finished, so that its
// recipe breeds the same champion with no time limit.
fn evolve(recipe: Recipe, workers: Workers?, time_limit: Seconds?, printer: Printer) -> Pedigree {
  // The right side doesn't mention the workers, so their number can't matter.
  claim identical(result.champion, bred_alone(result.recipe, result.recipe.generations).champion)
  claim result.recipe == Recipe { ..recipe, generations: result.recipe.generations }
  claim result.champion.generation <= result.recipe.generations <= recipe.generations
  claim is_earned(result.champion, recipe.throws)
  claim is_unbeaten(result.champion, recipe, u32(result.recipe.generations))

  // Unless it's told how many, it asks for just enough workers to take 32 flights each, or for one
  // on every core if that's fewer.
  claim before team.breed(_, wanted, core_count, _, _) {
    flights = recipe.trials * recipe.throws
    if workers is some(asked) {
      wanted == asked
    } else {
      wanted <= core_count
        and 32 * (wanted - 1) < flights
        and (wanted == core_count or 32 * wanted >= flights)
    }
  }

  // The search gets the limit that was asked for, counted from now.
  claim before team.breed(_, _, _, _, deadline) {
    if time_limit is some(limit) {
      any Clock.monotonic() returned now { deadline == now + Duration.from_seconds(limit) }
    } else {
      deadline is none
    }
  }

  // It only stops short once the whole limit has gone by, and just then it says so.
  claim result.recipe == recipe
    or (time_limit is some(limit)
      and any Clock.monotonic() returned earlier {
        any Clock.monotonic() returned later { later >= earlier + Duration.from_seconds(limit) }
      })

  claim (display.time_ran_out called) == (result.recipe != recipe)
  claim every display.time_ran_out(shown) returned _ { shown == result.recipe }

  start = Clock.monotonic()
  deadline = time_limit.map(limit => start + Duration.from_seconds(limit))
  printer.print("{display.heading(recipe)}\n")
  core_count = cores.count()
  wanted = workers else hiring.usual_workers(recipe, core_count)
  copies = team.breed(recipe, wanted, core_count, replica => {
    show_progress(printer, replica, is_over: false)
  }, deadline)

  if not copies.all(replica => replica == copies[0] and replica.bits() == copies[0].bits()) {
    panic("the workers' copies disagree")
  }

  show_progress(printer, copies[0], is_over: true)
  (finished, champion) = (copies[0].generation, copies[0].champion)
  bred = Recipe { ..recipe, generations: finished }
  if finished < recipe.generations { printer.print("\n{display.time_ran_out(bred)}") }

  seconds = (Clock.monotonic() - start).float_seconds()
  io.print_error("Bred by {copies.size.with_noun("worker", "workers")} in {seconds.to_fixed(2)} s")
  proof alone.the_champion_is_deserved(recipe, u32(finished))
  proof alone.fewer_generations_begin_alike(recipe, bred, u32(finished))
  Pedigree { recipe: bred, champion }
}

fn show_progress(printer: Printer, replica: Replica, is_over: Bool) {
  line = display.progress(replica.generation, replica.champion.score, is_over) else return
  printer.print(line)
}

fn fly(file: cli.File, options: Fly) -> u8 {
  // A champion that can be read is accepted just when it flies its recorded score.
  claim (result == 0)
    == any Pedigree.from_json(_) returned saved { is_earned(saved.champion, saved.recipe.throws) }

  // It's the named file that's judged, and only one that can't be read escapes judgement.
  claim before io.read(path, _) { identical(path, file.path()) }
  claim before Pedigree.from_json(text) {
    any io.read(_, _) returned bytes { bytes == text }
  }

  claim (result == 1)
    == any Pedigree.from_json(_) returned saved {
      not is_earned(saved.champion, saved.recipe.throws)
    }

  claim result <= 1 or (result == 2 and (io.read failed or Pedigree.from_json failed))

  // What's shown is the file's champion, with the scores that it really flies in the file's throws.
  claim before display.portrait(champion, flown, scores) {
    flown.score == Plane.thrown(champion.design).at_rest().score()
      and any Pedigree.from_json(_) returned saved {
        identical(saved.champion, champion)
          and scores == hand.throws_due(champion.design, saved.recipe.throws)
      }
  }

  // Every match, and nothing else, comes with the command that breeds the file's own recipe.
  claim (display.command called) == (result == 0)
  claim before display.command(recipe) {
    any Pedigree.from_json(_) returned saved { recipe == saved.recipe }
  }

  // No file can fill the memory, even an endless one.
  claim never uses files except [io.read]
  claim before io.read(_, max_bytes) { 0 <= max_bytes <= 10_000_000 }

  text = io.read(file.path(), most_file_bytes) catch e { return report_error(:bad_file, "{e}") }
  pedigree = Pedigree.from_json(text) catch e {
    return report_error(:bad_file, "{file.text()} isn't a saved champion: {e}")
  }

  (design, recorded) = (pedigree.champion.design, pedigree.champion.score)
  scores = hand.throw_all(design, pedigree.recipe.throws)
  Console.print("{display.heading(pedigree.recipe)}\n")
  Console.print(display.portrait(pedigree.champion, flight.fly(Plane.thrown(design)), scores))
  if hand.mean(scores) != recorded {
    return report_error(:score_differs, display.score_differs(scores, recorded))
  }

  Console.print(display.score_matches(pedigree.recipe))
  if options.throws is some(throws) {
    Console.print("\n{display.other_throws(pedigree, hand.throw_all(design, throws))}")
  }

  Exit.success.code
}

// Prints the message on standard error, with any control characters escaped, and returns the code.
fn report_error(exit: Exit, message: Str) -> u8 {
  io.report(exit.code, "aeroplane: {system.unquoted_line(message)}")
}

fn main() -> u8 {
  command = cli.read<Command>("aeroplane") catch e { return cli.report(e) }
  match command {
    :breed(seed, options) => breed(seed, options)
    :fly(file, options) => fly(file, options)
  }
}
