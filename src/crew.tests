import ./plain { UpToTwelve, plain_report }

test "a share has the plain reports, however it's cut into batches" (
  seed: u64,
  start: u16,
  throws: UpToTwelve,
  spare: UpToTwelve,
) {
  crew = Crew.new(Recipe { seed, generations: 1, trials: 100_000, throws: Int(throws) }, 2)
  var reports = List<Report>.filled(5, 0)
  crew.fly(start, edit reports, Int(throws) + spare - 1)
  expect reports == List.filled_by(5, i => plain_report(crew.workers[0], start + i, Int(throws)))
}

test "the very last trial gets its own throws" {
  (trials, throws) = (4_294_967_295, each(1, 255, 256))
  crew = Crew.new(Recipe { seed: 1, generations: 1, trials, throws }, 1)
  var reports: List<Report> = [0]
  crew.fly(trials - 1, edit reports)
  expect reports == [plain_report(crew.workers[0], trials - 1, throws)]
}
