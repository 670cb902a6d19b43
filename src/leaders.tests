import random
import ./model { best_first, expect_leaders }

fn Leaders.pairs(self) -> List<(Int, Int)> { @best.map(player => (player.score, player.server)) }

test "higher scores come first, then lower servers, and equal scores are separate players" {
  both = Leaders.of(7, [50, 90, 50], 9).plus(Leaders.of(2, [10, 50], 9))
  expect both.pairs() == [(90, 7), (50, 2), (50, 7), (50, 7), (10, 2)] and both.ties == 0
}

test "a tie adds no leaders, but is counted on both sides" {
  both = Leaders.of(1, [5, 5, 5, 5], 2).plus(Leaders.of(0, [4, 5, 5, 9], 2))
  expect both.pairs() == [(9, 0), (5, 0)] and both.ties == 5
}

test "ties are forgotten once their score no longer leads" {
  both = Leaders.of(0, [5, 5, 5], 1).plus(Leaders.of(1, [6], 1))
  expect both.pairs() == [(6, 1)] and both.ties == 0
}

test "with no leaders there are no ties" {
  both = Leaders.of(0, [5, 5], 0).plus(Leaders.of(1, [5, 5], each(0, 1)))
  expect both.best.is_empty() and both.ties == 0
}

test "in any order of merging, the leaders are the top of one sorted list" (
  drawn: List<List<Score>>,
  room: u8,
  seed: Int,
) {
  // With three different scores, nearly every cut falls in a tie.
  spread = each(3, 1_000_000)
  limit = each(Int(room) % 12, Int.max_value())
  scores: List<List<Score>> = drawn.map(own => own.map(score => score % spread))
  ids: List<ServerId> = List.filled_by(scores.size, id => id)
  var parts = ids.map(id => Leaders.of(id, scores[id], limit)), rng = random.new(seed)
  while parts.size > 1 {
    one = parts.swap_remove(rng.below(parts.size))
    another = parts.swap_remove(rng.below(parts.size))
    parts.push(one.plus(another))
  }

  all = parts.first() else return
  expect_leaders(all, best_first(scores, ids), limit)
}
