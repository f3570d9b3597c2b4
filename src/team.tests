type Few = u8 where 1 <= it <= 12

// Floats are compared by their bits, as `==` can't tell 0.0 from -0.0.
fn champion_bits(champion: Champion) -> List<u64> { champion.design.values.map(x => x.bits()) }

// The plain version has one copy of the design, and flies one plane at a time.
fn plain_generation(replica: Replica, trials: Size) -> Replica {
  var reports = List<Report>()
  for trial in 0..trials {
    score = flight.fly(Plane.thrown(replica.trial_design(trial))).score
    reports.push(report_of(u32(trial), score))
  }

  replica.learned(reports)
}

test "every worker keeps up with the plain version" (
  seed: u64,
  trials: Few,
  workers: Few,
  core_count: Few,
) {
  start = Replica.new(seed)
  var plain = copy start
  for generations in 1..=2 {
    copies = breed(start, generations, u32(trials), Int(workers), Int(core_count), _ => {})
    plain = plain_generation(plain, trials)
    expect copies.size == min(workers, trials)
    expect copies.all(replica => replica == plain)
    expect copies.all(replica => champion_bits(replica.champion) == champion_bits(plain.champion))
  }
}

test "the champion flies its score again, and no trial went farther" (seed: u64, trials: Few) {
  var replica = Replica.new(seed), reports = List<Report>()
  for _ in 0..2 {
    var flown = List<Report>.filled(trials, 0)
    Crew { workers: [copy replica] }.fly(0, edit flown)
    reports.append(flown)
    replica = breed(replica, 1, u32(trials), 3, 3, _ => {})[0]
  }

  champion = replica.champion
  expect flight.fly(Plane.thrown(champion.design)).score == champion.score
  expect not reports.any(report => ranking.beats(ranking.score_of(report), champion.score))
}

test "the order in which the threads run changes nothing" {
  start = Replica.new(3)
  plain = plain_generation(plain_generation(plain_generation(start, 4), 4), 4)
  simulate(only: [], () => {
    expect breed(start, 3, 4, 4, 3, _ => {}) == List.filled(4, plain)
  })
}

test "there are never more workers than trials" {
  expect breed(Replica.new(1), 1, 5, Int.max_value(), 4, _ => {}).size == 5
}

expect next_patience(most_patience, 1us) == most_patience
expect next_patience(most_patience, 1s) < most_patience
expect next_patience(0s, 1us) > 0s
