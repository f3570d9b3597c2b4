// Puts a generation's flights in order, in a way that doesn't depend on who reported first.
import ./flight { Score }

// This is all that one worker tells another about a flight.
pub data Report { trial: Size, score: Score }

pub fn beats(a: Score, b: Score) -> Bool {
  match (a, b) {
    (:landed(ours), :landed(theirs)) => ours > theirs
    (:landed(_), :blew_up) => true
    (:blew_up, _) => false
  }
}

// The trial number breaks ties, so of any two different reports, exactly one is ahead.
fn is_ahead(a: Report, b: Report) -> Bool {
  beats(a.score, b.score) or (a.score == b.score and a.trial < b.trial)
}

// Returns the reports with the best first.
pub fn rank(reports: [Report]) -> List<Report> {
  claim is_permutation(result, reports) and result.size == reports.size
  claim result.sorted((a, b) => is_ahead(a, b))

  var ranked = copy reports
  ranked.sort_with((a, b) => is_ahead(a, b))
  ranked
}

pub proof fn arrival_order_is_ignored(one_order: [Report], another: [Report]) {
  require is_permutation(one_order, another)

  claim rank(one_order) == rank(another)

  // Different reports never tie, so they have only one sorted order.
  permutation_sorted(rank(one_order), rank(another), (a, b) => is_ahead(a, b))
}

// Whatever ranks above a flight that landed also landed, and went at least as far.
pub proof fn nothing_worse_ranks_higher(reports: [Report], higher: Int, lower: Int) {
  require 0 <= higher < lower < reports.size

  claim if rank(reports)[lower].score is :landed(distance) {
    rank(reports)[higher].score is :landed(farther) and farther >= distance
  }
}
