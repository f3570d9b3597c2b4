import sim
import tasks
import ./flight { Plane }
import ./plain { UpToTwelve, plain_score, plain_search }
import ./ranking

fn expect_plain_copies(copies: [Replica], plain: Replica) {
  expect copies.all(replica => replica.bits() == plain.bits() and replica == plain)
}

test "every worker keeps up with the plain version" (
  seed: u64,
  trials: UpToTwelve,
  workers: UpToTwelve,
  core_count: UpToTwelve,
) {
  for generations in 1..=2 {
    recipe = Recipe { seed, generations: u32(generations), trials: u32(trials), throws: 1 }
    copies = breed(recipe, Int(workers), Int(core_count), _ => {})
    expect copies.size == min(workers, trials)
    expect_plain_copies(copies, plain_search(recipe))
  }
}

// A share flies in one or two formations, in up to five abreast, in a relay of six or more, or in
// several waves. These have each of those, with whole packs and broken ones.
test "shares of every size keep up with the plain version" {
  set_time_limit(120s)
  (trials, workers, core_count) = each((33, 2, 2), (70, 7, 1), (200, 5, 2), (300, 1, 1))
  recipe = Recipe { seed: 7, generations: 2, trials, throws: 1 }
  copies = breed(recipe, workers, core_count, _ => {})
  expect copies.size == workers
  expect_plain_copies(copies, plain_search(recipe))
}

// A trial's throws may share a formation with others', fill one exactly, or spill over several.
test "with several throws, every worker keeps up with the plain version" {
  set_time_limit(120s)
  (trials, throws, workers, core_count) =
    each((19, 2, 1, 1), (11, 3, 4, 2), (5, 16, 5, 3), (18, 17, 2, 1), (2, 256, 2, 2))
  start = Replica.new(7, throws)
  expect start.champion.score == plain_score(start.champion.design, throws)
  recipe = Recipe { seed: 7, generations: 2, trials, throws }
  copies = breed(recipe, workers, core_count, _ => {})
  expect copies.size == workers
  expect_plain_copies(copies, plain_search(recipe))
}

test "the champion flies its score again, and no trial went farther" (
  seed: u64,
  trials: UpToTwelve,
) {
  recipe = Recipe { seed, generations: 2, trials: u32(trials), throws: 1 }
  var crew = Crew.new(recipe, 1), reports = List<Report>()
  for _ in 0..2 {
    var flown = List<Report>.filled(trials, 0)
    crew.fly(0, edit flown)
    reports.append(flown)
    crew.learn(edit flown)
  }

  champion = breed(recipe, 3, 3, _ => {})[0].champion
  expect flight.fly(Plane.thrown(champion.design)).score == champion.score
  expect not reports.any(report => ranking.beats(ranking.score_of(report), champion.score))
}

test "the order in which the threads run changes nothing" {
  recipe = Recipe { seed: 3, generations: 3, trials: 4, throws: 1 }
  plain = plain_search(recipe)
  simulate(only: [], () => {
    copies = breed(recipe, 4, 3, _ => {})
    expect copies.size == 4
    expect_plain_copies(copies, plain)
  })
}

// Flying takes no time in a test, so this makes each generation last a second.
fn take_a_second(replica: Replica) {
  if replica.generation > 0 { _ = tasks.sleep(1s) }
}

test "a search ends with the generation in which its time ran out" {
  (limit, finished) = each((0ms, 1), (900ms, 1), (1100ms, 2), (2900ms, 3), (3100ms, 4), (1h, 4))
  recipe = Recipe { seed: 3, generations: 4, trials: 4, throws: 2 }
  copies = breed(recipe, 2, 1, take_a_second, Clock.monotonic() + limit)
  expect copies.size == 2
  expect_plain_copies(copies, plain_search(Recipe { ..recipe, generations: finished }))
}

// One thread is ready for generation 2 at once, and another only after the deadline.
test "in any order, a late thread flies the generation that another started in time" {
  recipe = Recipe { seed: 3, generations: 9, trials: 4, throws: 1 }
  plain = plain_search(Recipe { ..recipe, generations: 2 })
  simulate(only: [], () => {
    sim.set_max_delay(10ms)
    copies = breed(recipe, 4, 3, take_a_second, Clock.monotonic() + 500ms)
    expect copies.size == 4
    expect_plain_copies(copies, plain)
  })
}

test "there are as many workers as were asked for, up to the trials and to 1,024" {
  set_time_limit(120s)
  (trials, workers) = (each(1023, 1025), each(1022, 1024, 1025, Int.max_value()))
  recipe = Recipe { seed: 1, generations: 1, trials, throws: 1 }
  copies = breed(recipe, workers, 3, _ => {})
  expect copies.size == min(min(workers, trials), 1024)
  expect_plain_copies(copies, plain_search(recipe))
}
