test "a percentile is rounded outward" {
  three = Summary.of(0, [10, 20, 30], 8)
  expect percentile(three, 9) == Bounds { low: 0, high: 0 }
  expect percentile(three, 20) == Bounds { low: 6666, high: 6667 }
  expect percentile(three, 30) == Bounds { low: 10_000, high: 10_000 }
}

test "a percentile follows the rank that the leaders give" {
  four = Summary.of(0, [0, 10, 20, 999_999], 1, leader_limit: 2)
  expect percentile(four, 20) == Bounds { low: 7500, high: 7500 }
  expect percentile(four, 19) == Bounds { low: 0, high: 5000 }
}

expect percentile(Summary.of(0, [], 8), 5) is none

test "a share of the players is rounded up to whole places" {
  expect [0, 1, 100, 101].map(players => Prize.top_share(100).places(players)) == [0, 1, 1, 2]
  expect Prize.top_places(10).places(3) == 10
}

test "a prize is a number of places or a percentage" {
  expect Prize.read("100") == :top_places(100)
  expect Prize.read("0.5%") == :top_share(50)
  expect Prize.read("100%") == :top_share(10_000)
  expect Prize.read(each("", "%", "0", "0%", "-1", "1.5", "100.01%", "0.001%", "0.015%")) is none
}

test "a prize reads back as it's written" (prize: Prize) { expect Prize.read("{prize}") == prize }
