// A separable evolution strategy. Each generation tries random changes to one design, moves it
// toward those that flew best, and widens or narrows the search for each feature.
import random
import ./design { Design, Designs, Feature, ValueRows, Values, feature_count, lanes }
import ./flight { Score }
import ./hand
import ./ranking { Report, score_of, trial_of }
import ./recipe { Throws }

// A feature's spread starts at this share of its range, and never grows past it.
const widest_spread = 0.2
const spread_learning_rate = 0.1

// The best design so far. Generation 0 is the ancestor that the seed chose.
pub data Champion { design: Design, score: Score, generation: Size }

// One worker's copy of the search. `generation` counts those that are finished.
pub type Replica {
  seed: u64,
  pub readonly generation: Size,
  centre: Values,
  spread: Values,
  pub readonly champion: Champion,
}

pub fn Replica.new(seed: u64, throws: Throws) -> Replica {
  claim result.generation == 0 and result.champion.generation == 0
  claim result.champion.score == hand.score_due(result.champion.design, throws)

  var rng = generator(seed, 0, 0), centre = [0.0; feature_count], spread = [0.0; feature_count]
  for i, feature in Feature.all {
    centre[i] = feature.low + rng.float() * (feature.high - feature.low)
    spread[i] = widest_spread * (feature.high - feature.low)
  }

  ancestor = Design.nearest(centre)
  score = hand.mean(hand.throw_all(ancestor, throws))
  champion = Champion { design: ancestor, score, generation: 0 }
  Replica { seed, generation: 0, centre, spread, champion }
}

// Returns the bits of all its floats, since `==` can't tell 0.0 from -0.0.
pub fn Replica.bits(self) -> List<u64> {
  [@centre, @spread, @champion.design.values].flat_map(values => values.map(value => value.bits()))
}

// Returns the design that has this trial number in the coming generation.
pub fn Replica.trial_design(self, trial: Size) -> Design {
  claim every i in 0..feature_count { identical(result.values[i], @trial_value(trial, i)) }

  change = perturbation(@seed, @generation + 1, trial)
  var values = copy @centre
  for i in 0..feature_count { values[i] += @spread[i] * change[i] }
  Design.nearest(values)
}

spec fn Replica.trial_value(self, trial: Size, i: Int) -> F64 {
  require 0 <= i < feature_count

  change = draw(first_state(@seed, @generation + 1, trial), i)
  Feature.all[i].nearest(@centre[i] + @spread[i] * change)
}

// Returns the designs that have this trial number and those after it.
pub simd fn Replica.trial_designs(self, first: Size) -> Designs {
  claim every lane in 0..lanes { identical(result.get(lane), @trial_design(first + lane)) }

  var trials: [Size; lanes] = [0; lanes]
  for lane in 0..lanes { trials[lane] = first + lane }
  changes = perturbations(@seed, @generation + 1, trials)
  var rows = [[0.0; lanes]; feature_count]
  for i in 0..feature_count {
    for lane in 0..lanes { rows[i][lane] = @centre[i] + @spread[i] * changes[i][lane] }
  }

  prove every i in 0..feature_count {
    every lane in 0..lanes {
      identical(Feature.all[i].nearest(rows[i][lane]), @trial_value(first + lane, i))
    }
  }

  designs = Designs.nearest(rows)
  prove every lane in 0..lanes { identical(designs.get(lane), @trial_design(first + lane)) } by {
    prove every i in 0..feature_count {
      identical(designs.get(lane).values[i], @trial_design(first + lane).values[i])
    }
  }

  designs
}

// Returns the search after the coming generation, given all of its reports in any order.
pub fn Replica.learned(self, reports: [Report]) -> Replica {
  require @generation < u32.max_value()
  claim never panics
  claim terminates
  claim result.generation == @generation + 1

  // The title is never lost to a worse plane, and no flight is overlooked.
  claim not ranking.beats(@champion.score, result.champion.score)
  claim every report in reports { not ranking.beats(score_of(report), result.champion.score) }

  // A new champion is the very design that earned its score.
  claim identical(result.champion, @champion) or any report in reports {
    result.champion.score == score_of(report)
      and result.champion.generation == result.generation
      and identical(result.champion.design, @trial_design(trial_of(report)))
  }

  @learned_from_ranking(ranking.rank(reports))
}

pub proof fn learning_ignores_arrival_order(
  replica: Replica,
  one_order: [Report],
  another: [Report],
) {
  require is_permutation(one_order, another)
  require replica.generation < u32.max_value()

  claim identical(replica.learned(one_order), replica.learned(another))

  ranking.arrival_order_is_ignored(one_order, another)
}

pub fn Replica.learned_from_ranking(self, ranked: [Report]) -> Replica {
  (shift, widening) = @weighted_sums(ranked)
  var centre = @centre, spread = @spread
  for i, feature in Feature.all {
    centre[i] = (@centre[i] + @spread[i] * shift[i]).clamp(feature.low, feature.high)
    spread[i] = min(
      @spread[i] * (1.0 + spread_learning_rate * widening[i]),
      widest_spread * (feature.high - feature.low),
    )
  }

  Replica {
    seed: @seed,
    generation: @generation + 1,
    centre,
    spread,
    champion: @champion_after(ranked),
  }
}

// Adds up the best quarter's perturbations, and how far their squares are above the average of 1.
// The weights fall evenly with rank, and total 1. A sum of floats depends on its order, so this has
// to go by rank, and can't be shared out among the workers.
fn Replica.weighted_sums(self, ranked: [Report]) -> (Values, Values) {
  claim every i in 0..feature_count {
    identical((result.0[i], result.1[i]), @plain_sums(ranked, ranked.size.ceil_div(4), i))
  }

  parents = ranked.size.ceil_div(4)
  var shift = [0.0; feature_count], widening = [0.0; feature_count]
  for first in 0..parents by lanes {
    batch = ranked[first..min(first + lanes, parents)]
    var trials: [Size; lanes] = [0; lanes]
    for lane, report in batch { trials[lane] = trial_of(report) }
    changes = perturbations(@seed, @generation + 1, trials)
    for lane, report in batch {
      invariant every i in 0..feature_count {
        identical((shift[i], widening[i]), @plain_sums(ranked, first + lane, i))
      }

      if score_of(report) is :blew_up { continue }  // It has nothing to teach.
      weight = 2.0 * F64(parents - (first + lane)) / (F64(parents) * F64(parents + 1))
      for i in 0..feature_count {
        change = changes[i][lane]
        shift[i] += weight * change
        widening[i] += weight * (change * change - 1.0)
      }
    }
  }

  (shift, widening)
}

// These are feature `i`'s sums over the first few places, making one perturbation at a time.
spec fn Replica.plain_sums(self, ranked: [Report], places: Int, i: Int) -> (F64, F64) {
  require places <= ranked.size <= 1 << 48, 0 <= i < feature_count

  if places <= 0 { return (0.0, 0.0) }
  (shift, widening) = @plain_sums(ranked, places - 1, i)
  (report, parents) = (ranked[places - 1], ranked.size.ceil_div(4))
  if score_of(report) is :blew_up { return (shift, widening) }
  weight = 2.0 * F64(parents - (places - 1)) / (F64(parents) * F64(parents + 1))
  change = draw(first_state(@seed, @generation + 1, trial_of(report)), i)
  (shift + weight * change, widening + weight * (change * change - 1.0))
}

// A champion keeps its title in a tie.
fn Replica.champion_after(self, ranked: [Report]) -> Champion {
  if ranked.first() is some(best) and ranking.beats(score_of(best), @champion.score) {
    Champion {
      design: @trial_design(trial_of(best)),
      score: score_of(best),
      generation: @generation + 1,
    }
  } else {
    @champion
  }
}

// Returns a random change for each feature.
fn perturbation(seed: u64, generation: Int, trial: Size) -> Values {
  spec first = first_state(seed, generation, trial)
  claim every i in 0..feature_count { identical(result[i], draw(first, i)) }

  var rng = generator(seed, generation, trial), change = [0.0; feature_count]
  for i in 0..feature_count {
    invariant rng == advanced(first, i)

    change[i] = bell_shaped(rng.next())
  }

  change
}

// Returns a trial's perturbation in each lane.
simd fn perturbations(seed: u64, generation: Int, trials: [Size; lanes]) -> ValueRows {
  claim every i in 0..feature_count {
    every lane in 0..lanes {
      identical(result[i][lane], draw(first_state(seed, generation, trials[lane]), i))
    }
  }

  var rngs = [random.new(0); lanes], rows = [[0.0; lanes]; feature_count]
  for lane in 0..lanes {
    invariant every k in 0..lane { rngs[k] == first_state(seed, generation, trials[k]) }

    rngs[lane] = generator(seed, generation, trials[lane])
  }

  spec first = rngs
  for i in 0..feature_count {
    for lane in 0..lanes {
      invariant every k in 0..lanes {
        rngs[k] == advanced(first[k], if k < lane { i + 1 } else { i })
      }

      invariant every k in 0..lane { identical(rows[i][k], draw(first[k], i)) }

      rows[i][lane] = bell_shaped(rngs[lane].next())
    }
  }

  rows
}

spec fn first_state(seed: u64, generation: Int, trial: Size) -> random.Rng {
  opaque

  generator(seed, generation, trial)
}

// Returns the generator as it will be after this many draws.
spec fn advanced(first: random.Rng, draws: Int) -> random.Rng {
  if draws <= 0 { return first }
  var rng = advanced(first, draws - 1)
  _ = rng.next()
  rng
}

spec fn draw(first: random.Rng, index: Int) -> F64 {
  opaque

  var rng = advanced(first, index)
  bits = rng.next()
  bell_shaped(bits)
}

// Turns random bits into a number with a mean of 0 and a variance of 1. It's the sum of four 16-bit
// numbers, since the last bits of the library's `normal` may change.
inline fn bell_shaped(bits: u64) -> F64 {
  mean = 131_070.0
  deviation = 37_837.227
  sum = (bits & 0xffff) + ((bits >> 16) & 0xffff) + ((bits >> 32) & 0xffff) + (bits >> 48)
  (F64(sum) - mean) / deviation
}

// Each trial has a generator of its own, so any worker can make it again without being sent it.
inline fn generator(seed: u64, generation: Int, trial: Size) -> random.Rng {
  var generations = random.stream(seed, generation)
  random.stream(generations.next(), trial)
}
