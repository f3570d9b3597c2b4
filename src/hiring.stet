// Decides how many workers share a search. Their number can't change a champion.
import ./recipe { Recipe }

pub type Workers = Int where it >= 1

// Every worker learns from all of the trials, so with many more a generation can dwarf a time
// limit.
const most_workers = 1024

pub type Hired = Int where 1 <= it <= most_workers

// Threads wait for one another after every generation. On a busy computer, that takes longer than
// sharing so few flights saves.
const flights_per_worker = 32

// This is for when nobody has said how many workers to use.
pub fn usual_workers(recipe: Recipe, core_count: Workers) -> Workers {
  min(core_count, (recipe.trials * recipe.throws).ceil_div(flights_per_worker))
}

// Returns how many are started. Each needs at least one trial to fly.
pub fn hired_workers(recipe: Recipe, wanted: Workers) -> Hired {
  min(min(wanted, recipe.trials), most_workers)
}
