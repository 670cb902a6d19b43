import ./model { true_rank }
import ./world { world_of }

test "the truth is what one sorted list of those servers' scores says" (
  a: List<Score>,
  left_out: List<Score>,
  b: List<Score>,
) {
  world = world_of([a, left_out, b])
  expect_truth(Truth(world, [0, 2], score_count: 1, prize_count: 1), a + b)
}

test "the truth is the same when there are so many questions that every score is ranked" {
  a: List<Score> = each([0, 7, 7, 500_000], [])
  b: List<Score> = [7, 8, max_score, max_score]
  world = world_of([a, [0, 7, 9, max_score], b])
  expect_truth(Truth(world, [0, 2], score_count: 1_000_000, prize_count: 0), a + b)
}

fn expect_truth(truth: Truth, scores: [Score]) {
  for at, score in scores.sorted().reversed() {
    for near in [score, max(score - 1, 0), min(score + 1, max_score)] {
      expect truth.rank(near) == true_rank(scores, near)
    }

    expect truth.cutoff(at + 1) == score
  }
}

test "only many questions are worth ranking every score for" {
  world = World.make_up(64, 6400, 1)
  among: List<ServerId> = List.filled_by(64, id => id)
  expect Truth(world, among, score_count: 4, prize_count: 3).ranks is none
  expect Truth(world, among, score_count: 0, prize_count: 100).ranks is not none
  expect Truth(world, among, score_count: 999, prize_count: 0).ranks is not none
  expect Truth(world, [0], score_count: 999, prize_count: 100).ranks is none
}
