import random

// There are few scores, so most lists have ties.
table Outcome | score: Score {
  far         | :landed(9000)
  near        | :landed(1)
  behind      | :landed(-500)
  blew_up     | :blew_up
}

fn reports_of(outcomes: [Outcome]) -> List<Report> {
  List.filled_by(outcomes.size, trial => report_of(u32(trial), outcomes[trial].score))
}

test "the farthest is first, blow-ups are last, and ties go to the lower trial number" {
  reports = reports_of([:blew_up, :near, :far, :behind, :blew_up, :far]).reversed()
  expect rank(reports).map(report => trial_of(report)) == [2, 5, 1, 3, 0, 4]
}

test "shuffling the reports doesn't change the ranking" (outcomes: List<Outcome>, seed: u64) {
  var shuffled = reports_of(outcomes), rng = random.new(seed)
  rng.shuffle(edit shuffled)
  expect rank(shuffled) == rank(reports_of(outcomes))
}

// The plain version keeps trial numbers and scores apart, and compares them one after the other.
test "the ranking is the plain one" (flights: List<(u32, i16?)>) {
  var plain = flights.map(((trial, distance)) => {
    (trial, if distance is some(metres) { Score.landed(1000 * Int(metres)) } else { :blew_up })
  })

  ranked = rank(plain.map(((trial, score)) => report_of(trial, score)))
  plain.sort_with((a, b) => beats(a.1, b.1) or (a.1 == b.1 and a.0 < b.0))
  expect ranked.map(report => (trial_of(report), score_of(report))) == plain
}
