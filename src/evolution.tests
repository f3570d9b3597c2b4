import ./ranking { report_of }

fn reports_by(replica: Replica, count: Size, judge: fn(Design) -> Score) -> List<Report> {
  List.filled_by(count, trial => report_of(u32(trial), judge(replica.trial_design(trial))))
}

test "perturbations have a mean of 0 and a variance of 1" {
  draws = List.filled_by(1000, trial => copy perturbation(7, 1, trial)[..]).flatten()
  expect (draws.sum() / F64(draws.size)).is_near(0.0, 0.03)
  expect (draws.sum(draw => draw * draw) / F64(draws.size)).is_near(1.0, 0.03)
}

test "nearby seeds, generations and trials share no perturbation" {
  var seen = Set<List<u64>>()
  for seed in 0..6 {
    for generation in 0..6 {
      for trial in 0..6 {
        seen.add(perturbation(u64(seed), generation, trial).map(x => x.bits()))
      }
    }
  }

  expect seen.size == 6 * 6 * 6
}

test "the search closes in on whatever scores best" {
  var replica = Replica.new(each(1, 2, 3), throws: 1)
  for _ in 0..80 {
    replica = replica.learned(reports_by(replica, 40, design => {
      miss = (design.get(:dihedral) - 12.0).abs() + (design.get(:throw_angle) - 33.0).abs()
      :landed(1_000_000 - Int(miss * 1000.0))
    }))
  }

  expect replica.champion.design.get(:dihedral).is_near(12.0, 0.1)
  expect replica.champion.design.get(:throw_angle).is_near(33.0, 0.1)
  expect replica.spread[Int(Feature.dihedral)] < 0.5
}

test "the design moves by the best quarter's perturbations, weighted by rank" {
  before = Replica.new(5, throws: 1)
  after = before.learned(List.filled_by(8, trial => report_of(u32(trial), :landed(trial))))
  for i, feature in Feature.all {
    step = 2.0 / 3.0 * perturbation(5, 1, 7)[i] + 1.0 / 3.0 * perturbation(5, 1, 6)[i]
    wanted = before.centre[i] + before.spread[i] * step
    expect after.centre[i].is_near(wanted.clamp(feature.low, feature.high), 1e-9)
  }
}

test "in a tie, the title goes to the first trial of the earliest generation" {
  start = Replica.new(1, throws: 1)
  tied = reports_by(start, 9, _ => :landed(500_000)).reversed()
  expect start.learned(tied).learned(tied).champion
    == Champion { design: start.trial_design(0), score: :landed(500_000), generation: 1 }
}

test "a generation in which every flight blows up changes nothing" {
  start = Replica.new(1, throws: 1)
  expect start.learned(reports_by(start, 9, _ => :blew_up)) == Replica { ..start, generation: 1 }
}

test "designs that are made in lanes are the plain ones" (seed: u64, first: u32) {
  replica = Replica.new(seed, throws: 1)
  designs = replica.trial_designs(first)
  for lane in 0..lanes {
    plain = replica.trial_design(Int(first) + lane)
    expect designs.get(lane).values.map(x => x.bits()) == plain.values.map(x => x.bits())
  }
}

// The plain version makes one perturbation at a time.
fn plain_sums(replica: Replica, ranked: [Report]) -> (Values, Values) {
  parents = ranked.size.ceil_div(4)
  var shift = [0.0; feature_count], widening = [0.0; feature_count]
  for place, report in ranked[..parents] {
    if score_of(report) is :blew_up { break }
    weight = 2.0 * F64(parents - place) / (F64(parents) * F64(parents + 1))
    change = perturbation(replica.seed, replica.generation + 1, trial_of(report))
    for i in 0..feature_count {
      shift[i] += weight * change[i]
      widening[i] += weight * (change[i] * change[i] - 1.0)
    }
  }

  (shift, widening)
}

test "the sums are the plain ones, however many flights landed" (seed: u64, count: u8, landed: u8) {
  var rng = random.new(seed)
  ranked = ranking.rank(List.filled_by(count, trial => {
    report_of(u32(trial), if trial < landed / 2 { :landed(rng.below(50)) } else { :blew_up })
  }))

  replica = Replica.new(seed, throws: 1)
  (shift, widening) = replica.weighted_sums(ranked)
  (plain_shift, plain_widening) = plain_sums(replica, ranked)
  expect shift.map(x => x.bits()) == plain_shift.map(x => x.bits())
  expect widening.map(x => x.bits()) == plain_widening.map(x => x.bits())
}
