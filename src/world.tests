test "players are dealt evenly" {
  expect World.make_up(4, 10, 1).scores.map(own => own.size) == [3, 3, 2, 2]
  expect World.make_up(3, 1, 1).scores.map(own => own.size) == [1, 0, 0]
}

test "each server starts with a summary of its own scores" (seed: Int) {
  world = World.make_up(3, 10, seed)
  for id, own in world.summaries(8) {
    expect own.covered.list() == [id] and own.digest.players == world.scores[id].size
    for score in world.scores[id] {
      expect own.digest.rank(score).high == world.true_rank([id], score)
    }
  }
}

test "a first summary stands for all of its server's scores, even when they're compressed" {
  world = World.make_up(3, 10_000, 1)
  for id, own in world.summaries(200) {
    scores = world.scores[id]
    expect own.covered.list() == [id] and own.digest.players == scores.size
    expect own.digest.limit == 200 and own.digest.range_count() <= 200
    for at in 0..scores.size by 100 {
      rank = own.digest.rank(scores[at])
      expect rank.low <= 1 + scores.count(other => other > scores[at]) <= rank.high
    }
  }
}

test "the truth is what one sorted list of those servers' scores says" (
  a: List<Score>,
  left_out: List<Score>,
  b: List<Score>,
) {
  world = World { scores: [a.sorted(), left_out.sorted(), b.sorted()] }
  best_first = (a + b).sorted().reversed()
  for at, score in best_first {
    expect world.true_rank([0, 2], score) == 1 + best_first.count(other => other > score)
    expect world.true_cutoff([0, 2], at + 1) == score
  }
}
