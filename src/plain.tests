// A plain version of the search, for other modules' tests to compare with. It has one copy of the
// design, and flies one plane at a time.
import ./design { Design }
import ./evolution { Replica }
import ./flight { Plane, Score }
import ./ranking { Report, report_of }
import ./recipe { Recipe, Throws }

// The plain version is slow, so a count that a test draws for it is small.
pub type UpToTwelve = u8 where 1 <= it <= 12

pub fn plain_search(recipe: Recipe) -> Replica {
  var replica = Replica.new(recipe.seed, recipe.throws)
  for _ in 0..recipe.generations {
    reports = List.filled_by(recipe.trials, trial => plain_report(replica, trial, recipe.throws))
    replica = replica.learned(reports)
  }

  replica
}

pub fn plain_report(replica: Replica, trial: Size, throws: Throws) -> Report {
  report_of(u32(trial), plain_score(replica.trial_design(trial), throws))
}

pub fn plain_score(design: Design, throws: Throws) -> Score {
  var total = 0
  for k in 0..throws {
    :landed(millimetres) = flight.fly(Plane.thrown(design.slipped(k))).score else return :blew_up
    total += millimetres
  }

  :landed(total.floor_div(throws))
}
