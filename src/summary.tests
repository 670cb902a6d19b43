fn merged(a: Summary, b: Summary) -> Summary { a.merge(b) else panic("they don't overlap") }

test "a merge covers both sides, and fits the limit" {
  both = merged(Summary.of(0, [10, 20, 30], 3), Summary.of(70, [40, 50], 3))
  expect both.covered.list() == [0, 70]
  expect both.digest.players == 5 and both.digest.range_count() <= 3
}

test "summaries that share a server aren't added" {
  a = Summary.of(0, [10], 8)
  b = Summary.of(1, [20], 8)
  c = Summary.of(2, [30], 8)
  expect a.merge(a) is none
  expect merged(a, b).merge(b) is none
  expect merged(a, b).merge(merged(b, c)) is none
}

test "a server with no players is still covered" {
  expect merged(Summary.of(0, [], 8), Summary.of(1, [20], 8)).covered.list() == [0, 1]
}

test "both partners get the same ranks from a swap" (a: List<Score>, b: List<Score>) {
  first = Summary.of(0, a, 5)
  second = Summary.of(1, b, 5)
  for score in a + b {
    expect merged(first, second).digest.rank(score) == merged(second, first).digest.rank(score)
  }
}
