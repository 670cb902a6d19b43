fn exactly(number: Int) -> Bounds { Bounds { low: number, high: number } }
fn true_rank(scores: [Score], score: Score) -> Int { 1 + scores.count(other => other > score) }

test "equal scores share a rank" {
  digest = Digest.of([50, 70, 0, 70, max_score])
  expect digest.rank(max_score) == exactly(1)
  expect digest.rank(70) == exactly(2)
  expect digest.rank(69) == exactly(4)
  expect digest.rank(0) == exactly(5)
}

test "any score is first when nobody has played" (score: Score) {
  expect Digest.of([]).rank(score) == exactly(1)
}

test "ranks are exact while nothing is folded" (scores: List<Score>, score: Score) {
  expect Digest.of(scores).rank(score) == exactly(true_rank(scores, score))
}
