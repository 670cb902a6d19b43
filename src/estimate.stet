// Pairs an answer's bounds with the true value that they must hold.
import ./digest { Bounds, Score }
import ./summary { Summary }
import ./truth { Truth }
import ./world { counts_listed_servers, lists_covered }

// What an answer says, beside the actual rank or cutoff among the servers that it lists.
pub type Estimate { pub readonly bounds: Bounds, pub readonly actual: Int }
  claim @bounds.low <= @actual <= @bounds.high

// It's about each server that the answer covers and no other, in the world that the answer is from.
pub spec fn is_truth_of(truth: Truth, answer: Summary) -> Bool {
  truth.world.is_origin_of(answer) and lists_covered(truth.among, answer)
}

pub fn Estimate.of_rank(answer: Summary, truth: Truth, score: Score) -> Estimate {
  proved require is_truth_of(truth, answer)
  claim result.bounds == answer.rank(score)
  claim result.actual == 1 + truth.world.players_above(truth.among, score)

  proof counts_listed_servers(truth.world, answer, truth.among)
  Estimate { bounds: answer.rank(score), actual: truth.rank(score) }
}

// Returns none if the answer has too few players to fill the places.
pub fn Estimate.of_cutoff(answer: Summary, truth: Truth, places: Int) -> Estimate? {
  proved require is_truth_of(truth, answer)
  claim result?.bounds == answer.cutoff(places)
  claim if result is some(cutoff) {
    truth.world.players_above(truth.among, cutoff.actual)
      < places
      <= truth.world.players_above(truth.among, cutoff.actual - 1)
  }

  bounds = try answer.cutoff(places)
  proof counts_listed_servers(truth.world, answer, truth.among)
  Estimate { bounds, actual: truth.cutoff(places) }
}
