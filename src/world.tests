import ./model { true_rank }

// Lets a test choose each server's scores.
pub fn world_of(scores: [List<Score>]) -> World {
  World { scores: scores.map(own => own.sorted()) }
}

test "players are dealt evenly" {
  expect World.make_up(4, 10, 1).scores.map(own => own.size) == [3, 3, 2, 2]
  expect World.make_up(3, 1, 1).scores.map(own => own.size) == [1, 0, 0]
}

test "each server starts with a summary of its own scores" (seed: Int) {
  world = World.make_up(3, 10, seed)
  for id, own in world.summaries(8) {
    expect own.covered.list() == [id] and own.digest.players == world.scores[id].size
    for score in world.scores[id] {
      expect own.digest.rank(score).high == true_rank(world.scores[id], score)
    }
  }
}

test "a first summary stands for all of its server's scores, even when they're compressed" {
  world = World.make_up(3, 10_000, 1)
  for id, own in world.summaries(200) {
    scores = world.scores[id]
    expect own.covered.list() == [id] and own.digest.players == scores.size
    expect own.digest.limit == 200 and own.digest.range_count() <= 200
    for at in 0..scores.size by 100 {
      rank = own.digest.rank(scores[at])
      expect rank.low <= true_rank(scores, scores[at]) <= rank.high
    }
  }
}
