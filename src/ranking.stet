// Puts a generation's flights in order, in a way that doesn't depend on who reported first.
import sorted/numbers
import ./flight { Score }

// This is all that one worker tells another about a flight. The top half says how far it fell short
// of `farthest`, and the bottom half is its trial number, so a smaller report is a better one.
pub type Report = u64

const half = 1 << 32

// This is just past `flight.impossible_distance`, so every flight's score fits.
const farthest = 1 << 31
const blown_up = half - 1

pub fn report_of(trial: u32, score: Score) -> Report {
  require if score is :landed(millimetres) { farthest - blown_up < millimetres <= farthest }
  claim is_report_of(result, trial, score)

  shortfall = match score {
    :landed(millimetres) => farthest - millimetres
    :blew_up => blown_up
  }

  u64(shortfall) * half + trial
}

pub spec fn is_report_of(report: Report, trial: Int, score: Score) -> Bool {
  opaque

  trial_of(report) == trial and score_of(report) == score
}

pub fn trial_of(report: Report) -> u32 { u32(report % half) }

pub fn score_of(report: Report) -> Score {
  shortfall = Int(report / half)
  if shortfall == blown_up { :blew_up } else { :landed(farthest - shortfall) }
}

pub fn beats(a: Score, b: Score) -> Bool {
  match (a, b) {
    (:landed(ours), :landed(theirs)) => ours > theirs
    (:landed(_), :blew_up) => true
    (:blew_up, _) => false
  }
}

// The trial number breaks ties, so of any two different reports, exactly one is ahead.
spec fn is_ahead(a: Report, b: Report) -> Bool {
  beats(score_of(a), score_of(b)) or (score_of(a) == score_of(b) and trial_of(a) < trial_of(b))
}

// Returns the reports with the best first.
pub fn rank(reports: [Report]) -> List<Report> {
  claim is_permutation(result, reports) and result.size == reports.size
  claim result.sorted((a, b) => is_ahead(a, b))

  var ranked = copy reports
  rank_in_place(edit ranked)
  ranked
}

pub inline fn rank_in_place(edit reports: [Report]) { numbers.sort_u64s(edit reports) }

pub proof fn arrival_order_is_ignored(one_order: [Report], another: [Report]) {
  require is_permutation(one_order, another)

  claim rank(one_order) == rank(another)

  // Different reports never tie, so they have only one sorted order.
  permutation_sorted(rank(one_order), rank(another), (a, b) => is_ahead(a, b))
}

// Whatever ranks above a flight that landed also landed, and went at least as far.
pub proof fn nothing_worse_ranks_higher(reports: [Report], higher: Int, lower: Int) {
  require 0 <= higher < lower < reports.size

  claim if score_of(rank(reports)[lower]) is :landed(distance) {
    score_of(rank(reports)[higher]) is :landed(farther) and farther >= distance
  }
}
