// The search as a single copy would do it, with no workers and no vectors, and why its champion is
// deserved. None of this runs. It's what the claims compare the real search with, so keep it apart
// from that code.
import ./evolution { Champion, Replica }
import ./flight { Score }
import ./hand
import ./ranking { Report, is_report_of, report_of }
import ./recipe { Recipe, Throws }

// Returns the copy after this many generations, in each of which it flies every throw in turn.
pub spec fn bred_alone(recipe: Recipe, generations: Int) -> Replica {
  require generations <= u32.max_value()
  claim result.generation == max(generations, 0)

  if generations <= 0 { return Replica.new(recipe.seed, recipe.throws) }
  before = bred_alone(recipe, generations - 1)
  before.learned(reports_alone(before, recipe))
}

pub spec fn reports_alone(replica: Replica, recipe: Recipe) -> [Report] {
  range_list(0, recipe.trials).map(trial => report_alone(replica, trial, recipe.throws))
}

spec fn report_alone(replica: Replica, trial: Size, throws: Throws) -> Report {
  report_of(u32(trial), score_alone(replica, trial, throws))
}

spec fn score_alone(replica: Replica, trial: Size, throws: Throws) -> Score {
  hand.score_due(replica.trial_design(trial), throws)
}

// The first generation is number 1.
pub spec fn report_due(recipe: Recipe, generation: Int, trial: Int) -> Report {
  opaque

  if not (1 <= generation <= recipe.generations and 0 <= trial < recipe.trials) { return 0 }
  report_alone(bred_alone(recipe, generation - 1), trial, recipe.throws)
}

// A search that's cut short has got as far as one that asked for fewer generations.
pub proof fn fewer_generations_begin_alike(asked: Recipe, shorter: Recipe, generations: u32) {
  require shorter == Recipe { ..asked, generations: shorter.generations }
  decreases generations

  claim identical(bred_alone(asked, generations), bred_alone(shorter, generations))

  if generations > 0 {
    fewer_generations_begin_alike(asked, shorter, generations - 1)
  }
}

// Flying each of the champion's throws again gives its score.
pub spec fn is_earned(champion: Champion, throws: Throws) -> Bool {
  champion.score == hand.score_due(champion.design, throws)
}

// Neither the ancestor nor any trial of these generations scored more, and if any of them landed
// every throw then so did the champion.
pub spec fn is_unbeaten(champion: Champion, recipe: Recipe, generations: u32) -> Bool {
  ancestor = Replica.new(recipe.seed, recipe.throws).champion.design
  reaches(champion.score, hand.score_due(ancestor, recipe.throws))
    and every finished in 0..generations {
      every trial in 0..recipe.trials {
        reaches(champion.score, score_alone(bred_alone(recipe, finished), trial, recipe.throws))
      }
    }
}

spec fn reaches(ours: Score, theirs: Score) -> Bool {
  if theirs is :landed(distance) { ours is :landed(farthest) and farthest >= distance }
}

pub proof fn the_champion_is_deserved(recipe: Recipe, generations: u32) {
  spec bred = bred_alone(recipe, generations)

  decreases generations

  claim bred.champion.generation <= generations
  claim is_earned(bred.champion, recipe.throws)
  claim is_unbeaten(bred.champion, recipe, generations)

  if generations > 0 {
    the_champion_is_deserved(recipe, generations - 1)
    a_generation_is_judged_fairly(bred_alone(recipe, generations - 1), recipe)
  }
}

proof fn a_generation_is_judged_fairly(before: Replica, recipe: Recipe) {
  spec reports = reports_alone(before, recipe)
  spec champion = before.learned(reports).champion

  require before.generation < u32.max_value(), is_earned(before.champion, recipe.throws)

  claim is_earned(champion, recipe.throws) and reaches(champion.score, before.champion.score)
  claim every trial in 0..recipe.trials {
    reaches(champion.score, score_alone(before, trial, recipe.throws))
  }

  prove every trial in 0..recipe.trials {
    is_report_of(reports[trial], trial, score_alone(before, trial, recipe.throws))
  }
}
