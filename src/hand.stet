// How a design flies from a human hand, which slips a little in every throw but the first.
import ./design { Design, ThrowNumber, most_throws }
import ./flight { Plane, Score, impossible_distance }

pub type Throws = Int where 1 <= it <= most_throws

// This is what a design scores: the mean of its throws, each counted once.
pub spec fn score_due(design: Design, throws: Throws) -> Score {
  mean_due(throws_due(design, throws))
}

pub spec fn throws_due(design: Design, throws: Throws) -> [Score] {
  range_list(0, throws).map(throw => throw_due(design, throw))
}

pub spec fn throw_due(design: Design, throw: ThrowNumber) -> Score {
  Plane.thrown(design.slipped(throw)).at_rest().score()
}

pub spec fn mean_due(scores: [Score]) -> Score {
  require scores.size >= 1

  if scores.any(score => score is :blew_up) { return :blew_up }
  :landed(scores.sum(score => distance_of(score)).floor_div(scores.size))
}

spec fn distance_of(score: Score) -> Int {
  if score is :landed(millimetres) { millimetres } else { 0 }
}

// Returns the score of each throw, flying one at a time.
pub fn throw_all(design: Design, throws: Throws) -> List<Score> {
  claim result == throws_due(design, throws)

  List.filled_by(throws, throw => flight.fly(Plane.thrown(design.slipped(throw))).score)
}

// Rounds down, even behind the thrower. One throw that blew up spoils them all.
pub fn mean(scores: [Score]) -> Score {
  require scores.size >= 1
  claim result == mean_due(scores)

  var total = 0
  for score in scores {
    :landed(millimetres) = score else return :blew_up
    total += millimetres
  }

  :landed(total.floor_div(scores.size))
}
