import random

// There are few scores, so most lists have ties.
table Outcome | score: Score {
  far         | :landed(9000)
  near        | :landed(1)
  behind      | :landed(-500)
  blew_up     | :blew_up
}

fn reports_of(outcomes: [Outcome]) -> List<Report> {
  List.filled_by(outcomes.size, trial => Report { trial, score: outcomes[trial].score })
}

test "the farthest is first, blow-ups are last, and ties go to the lower trial number" {
  reports = reports_of([:blew_up, :near, :far, :behind, :blew_up, :far]).reversed()
  expect rank(reports).map(report => report.trial) == [2, 5, 1, 3, 0, 4]
}

test "shuffling the reports doesn't change the ranking" (outcomes: List<Outcome>, seed: u64) {
  var shuffled = reports_of(outcomes), rng = random.new(seed)
  rng.shuffle(edit shuffled)
  expect rank(shuffled) == rank(reports_of(outcomes))
}
