// How a design flies from a human hand, which slips a little in every throw but the first.
import ./design { Design, Feature, ThrowNumber, most_throws, slip_of }
import ./flight { Plane, Score, impossible_distance }
import ./ranking
import ./recipe { Throws }

// This is what a design scores: the mean of its throws, each counted once.
pub spec fn score_due(design: Design, throws: Throws) -> Score {
  opaque

  claim is_possible(result) by {
    a_mean_is_among_its_throws(
      throws_due(design, throws),
      1 - impossible_distance,
      impossible_distance - 1,
    )
  }

  mean_due(throws_due(design, throws))
}

pub spec fn throws_due(design: Design, throws: Throws) -> [Score] {
  range_list(0, throws).map(throw => throw_due(design, throw))
}

pub spec fn throw_due(design: Design, throw: ThrowNumber) -> Score {
  opaque

  claim is_possible(result)

  Plane.thrown(design.slipped(throw)).at_rest().score()
}

pub spec fn mean_due(scores: [Score]) -> Score {
  require scores.size >= 1

  if scores.any(score => score is :blew_up) { return :blew_up }
  :landed(scores.sum(score => distance_of(score)).floor_div(scores.size))
}

spec fn distance_of(score: Score) -> Int {
  if score is :landed(millimetres) { millimetres } else { 0 }
}

// A score never boasts of more than the longest throw, or admits to less than the shortest.
pub proof fn a_mean_is_among_its_throws(scores: [Score], shortest: Int, longest: Int) {
  require scores.size >= 1
  require every score in scores {
    if score is :landed(flown) { shortest <= flown <= longest }
  }

  claim if mean_due(scores) is :landed(average) { shortest <= average <= longest }
}

// Returns the score of each throw, flying one at a time.
pub fn throw_all(design: Design, throws: Throws) -> List<Score> {
  claim result == throws_due(design, throws)

  List.filled_by(throws, throw => flight.fly(Plane.thrown(design.slipped(throw))).score)
}

// Rounds down, even behind the thrower. One throw that blew up spoils them all.
pub fn mean(scores: [Score]) -> Score {
  require 1 <= scores.size <= most_throws, scores.all(score => is_possible(score))
  claim never panics
  claim result == mean_due(scores)

  var total = 0
  for score in scores {
    :landed(millimetres) = score else return :blew_up
    total += millimetres
  }

  :landed(total.floor_div(scores.size))
}

fn is_possible(score: Score) -> Bool {
  if score is :landed(millimetres) {
    -impossible_distance < millimetres < impossible_distance
  } else {
    true
  }
}

// A flight with one feature moved to this value.
pub data Mistake { feature: Feature, value: F64, score: Score }

// Moves each slipping feature alone, down and then up by its whole reach.
pub fn mistakes(design: Design) -> List<Mistake> {
  var made = List<Mistake>()
  for feature in Feature.all {
    slip = slip_of(feature) else continue
    for change in [-slip.reach, slip.reach] {
      moved = design.moved(feature, change)
      score = flight.fly(Plane.thrown(moved)).score
      made.push(Mistake { feature, value: moved.get(feature), score })
    }
  }

  made
}

pub fn worst(made: [Mistake]) -> Mistake {
  require made.size >= 1

  // None is worse, and a tie goes to the earliest.
  claim every mistake in made { not ranking.beats(result.score, mistake.score) }
  claim any i in 0..made.size {
    identical(result, made[i]) and every j in 0..i { ranking.beats(made[j].score, result.score) }
  }

  var found = 0
  for i, mistake in made {
    if ranking.beats(made[found].score, mistake.score) { found = i }
  }

  made[found]
}
