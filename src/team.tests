type Few = u8 where 1 <= it <= 12

// Floats are compared by their bits, as `==` can't tell 0.0 from -0.0.
fn champion_bits(champion: Champion) -> List<u64> { champion.design.values.map(x => x.bits()) }

// The plain version has one copy of the design, and flies one plane at a time.
fn plain_generation(replica: Replica, trials: Size) -> Replica {
  var reports = List<Report>()
  for trial in 0..trials {
    score = flight.fly(Plane.thrown(replica.trial_design(trial))).score
    reports.push(report_of(u32(trial), score))
  }

  replica.learned(reports)
}

test "every worker keeps up with the plain version" (seed: u64, trials: Few, workers: Few) {
  var team = Team.new(seed, u32(trials), Int(workers)), plain = Replica.new(seed)
  for _ in 0..2 {
    team.breed_generation()
    plain = plain_generation(plain, trials)
    expect team.workers.all(replica => replica == plain)
    expect champion_bits(team.champion()) == champion_bits(plain.champion)
  }
}

test "the champion flies its score again, and no trial went farther" (seed: u64, trials: Few) {
  var team = Team.new(seed, u32(trials), 3), reports = List<Report>()
  for _ in 0..2 {
    reports.append(team.fly_trials())
    team.breed_generation()
  }

  champion = team.champion()
  expect flight.fly(Plane.thrown(champion.design)).score == champion.score
  expect not reports.any(report => ranking.beats(score_of(report), champion.score))
}

test "shares are even" {
  expect List.filled_by(5, worker => share_start(10, 4, worker)) == [0, 3, 6, 8, 10]
}

expect Team.new(1, 5, Int.max_value()).size() == 5
