// aeroplane breed SEED
import cli
import cores
import io
import ./display
import ./team { Team, Trials, Workers }

// Evolves paper aeroplanes in simulated flight.
type Command =
  | breed(seed: u64, Breed)  // breed a champion, which is the same on any computer

type Generations = u32 where it >= 1

data Breed {
  generations: Generations = 200,  // how many generations to breed
  trials: Trials = 512,  // how many planes fly in each generation
  workers: Workers?,  // how many workers share the flights (default: one for each core)
}

Command is cli.Cli

Breed is cli.Cli {
  generations as "-g --generations"
  trials as "-t --trials"
  workers as "-w --workers"
}

fn breed(seed: u64, options: Breed) {
  start = Clock.monotonic()
  var team = Team.new(seed, options.trials, options.workers else cores.count())
  generations = Int(options.generations).with_noun("generation", "generations")
  trials = Int(options.trials).with_noun("flight", "flights")
  Console.print("Seed {seed}: {generations} of {trials}\n")
  Console.print(display.progress(0, team.champion().score))
  for generation in 1..=Int(options.generations) {
    team.breed_generation()
    if display.is_milestone(generation) or generation == options.generations {
      Console.print(display.progress(generation, team.champion().score))
    }
  }

  seconds = (Clock.monotonic() - start).float_seconds()
  Console.print("\n{display.portrait(team.champion())}")
  io.print_error("Bred by {team.size().with_noun("worker", "workers")} in {seconds.to_fixed(2)} s")
}

fn main() -> u8 {
  command = cli.read<Command>("aeroplane") catch e { return cli.report(e) }
  match command {
    :breed(seed, options) => breed(seed, options)
  }

  0
}
