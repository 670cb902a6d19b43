import ./truth { Truth }

test "players are dealt evenly" {
  expect World.make_up(4, 10, 1).scores.map(own => own.size) == [3, 3, 2, 2]
  expect World.make_up(3, 1, 1).scores.map(own => own.size) == [1, 0, 0]
}

test "each server starts with a summary of its own scores" (seed: Int) {
  world = World.make_up(3, 10, seed)
  for id, own in world.summaries(8) {
    expect own.covered.list() == [id] and own.digest.players == world.scores[id].size
    for score in world.scores[id] {
      expect own.digest.rank(score).high == world.true_rank([id], score)
    }
  }
}

test "a first summary stands for all of its server's scores, even when they're compressed" {
  world = World.make_up(3, 10_000, 1)
  for id, own in world.summaries(200) {
    scores = world.scores[id]
    expect own.covered.list() == [id] and own.digest.players == scores.size
    expect own.digest.limit == 200 and own.digest.range_count() <= 200
    for at in 0..scores.size by 100 {
      rank = own.digest.rank(scores[at])
      expect rank.low <= 1 + scores.count(other => other > scores[at]) <= rank.high
    }
  }
}

test "the truth is what one sorted list of those servers' scores says" (
  a: List<Score>,
  left_out: List<Score>,
  b: List<Score>,
) {
  world = World { scores: [a.sorted(), left_out.sorted(), b.sorted()] }
  expect_truth(Truth(world, [0, 2], scores: 1, prizes: 1), a + b)
}

test "the truth is the same when there are so many questions that every score is ranked" {
  a: List<Score> = each([0, 7, 7, 500_000], [])
  b: List<Score> = [7, 8, max_score, max_score]
  world = World { scores: [a, [0, 7, 9, max_score], b] }
  expect_truth(Truth(world, [0, 2], scores: 1_000_000, prizes: 0), a + b)
}

fn expect_truth(truth: Truth, scores: [Score]) {
  best_first = scores.sorted().reversed()
  for at, score in best_first {
    for near in [score, max(score - 1, 0), min(score + 1, max_score)] {
      expect truth.rank(near) == 1 + best_first.count(other => other > near)
    }

    expect truth.cutoff(at + 1) == score
  }
}
