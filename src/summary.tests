import ./model { true_rank }

fn merged(a: Summary, b: Summary) -> Summary { a.merge(b) else panic("they don't overlap") }

// Merges them one at a time, in the order given. Other modules' tests use this too.
pub fn merge_all(summaries: [Summary]) -> Summary {
  var all = summaries[0]
  for next in summaries[1..] { all = merged(all, next) }
  all
}

test "a merge covers both sides, and fits the limit" {
  both = merged(Summary.of(0, [10, 20, 30], 3), Summary.of(70, [40, 50], 3))
  expect both.covered.list() == [0, 70]
  expect both.digest.players == 5 and both.digest.range_count() <= 3
}

test "summaries that share a server aren't added" {
  a = Summary.of(0, [10], 8)
  b = Summary.of(1, [20], 8)
  c = Summary.of(2, [30], 8)
  expect a.merge(a) is none
  expect merged(a, b).merge(b) is none
  expect merged(a, b).merge(merged(b, c)) is none
}

test "a server with no players is still covered" {
  expect merged(Summary.of(0, [], 8), Summary.of(1, [20], 8)).covered.list() == [0, 1]
}

test "both partners get the same ranks from a swap" (a: List<Score>, b: List<Score>) {
  first = Summary.of(0, a, 5)
  second = Summary.of(1, b, 5)
  for score in a + b {
    expect merged(first, second).digest.rank(score) == merged(second, first).digest.rank(score)
  }
}

// Checks an answer against the rules for leaders, worked out from all of its scores.
fn expect_narrowed(answer: Summary, scores: [Score], leader_limit: Int) {
  falling = scores.sorted().reversed()
  last = falling.first_items(leader_limit).last() else 1_000_000
  known = falling.count(score => score >= last)
  for score in falling.flat_map(own => [own - 1, own, own + 1]).filter_map(near => Score.of(near)) {
    truth = true_rank(scores, score)
    rough = answer.digest.rank(score)
    (low, high) = if score >= last {
      (truth, truth)
    } else {
      (max(rough.low, known + 1), rough.high)
    }

    expect answer.rank(score) == Bounds { low, high }
    expect rough.low <= low <= truth <= high <= rough.high
  }

  for at, truth in falling {
    rough = answer.digest.cutoff(at + 1) else panic("a player is in this place")
    (low, high) = if at < known { (truth, truth) } else { (rough.low, min(rough.high, last - 1)) }
    expect answer.cutoff(at + 1) == Bounds { low, high }
    expect rough.low <= low <= truth <= high <= rough.high
  }

  expect answer.cutoff(0) is none and answer.cutoff(falling.size + 1) is none
}

test "known players get exact answers, and the others' bounds only narrow" (
  drawn: [List<Score>; 2],
  room: u8,
) {
  spread = each(3, 1_000_000)
  ranges = each(1, 6)
  leader_limit = Int(room) % 12
  own: List<List<Score>> = drawn.map(scores => scores.map(score => score % spread))
  first = Summary.of(0, own[0], ranges, leader_limit)
  second = Summary.of(1, own[1], ranges, leader_limit)
  expect_narrowed(merged(first, second), own[0] + own[1], leader_limit)
}
