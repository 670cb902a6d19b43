test "an outage names its servers, and may give a time" {
  expect Outage.read("3") == Outage { first: 3, last: 3, at: 0s }
  expect Outage.read("8-9@1.5s")?.crashes()
    == [Crash { server: 8, at: 1500ms }, Crash { server: 9, at: 1500ms }]
  expect Outage.read(each("", "-3", "3-", "9-8", "3@", "3@soon", "3@-5ms", "@5ms")) is none
}

test "random crashes hit different servers while the rounds are going on" (seed: Int) {
  var rng = random.new(seed)
  chosen = at_random(6, [], 8, 10ms, edit rng)
  expect Set.of(chosen.map(crash => crash.server)).size == 6
  expect chosen.all(crash => crash.server < 8 and 0s <= crash.at <= 30ms)
}

test "a random crash can hit any server, at any time during the rounds" {
  var rng = random.new(1), drawn = List<Crash>()
  for _ in 0..200 { drawn += at_random(1, [], 8, 2ms, edit rng) }
  expect Set.of(drawn.map(crash => crash.server)).keys().sorted() == [0, 1, 2, 3, 4, 5, 6, 7]
  expect Set.of(drawn.map(crash => crash.at.ms())).keys().sorted() == [0, 1, 2, 3, 4, 5, 6]
}

test "it can hit any server that isn't named, and its time still follows the whole fleet's rounds" {
  named: List<Outage> = [Outage { first: 1, last: 3, at: 0s }, Outage { first: 5, last: 6, at: 1s }]
  var rng = random.new(1), drawn = List<Crash>()
  for _ in 0..200 { drawn += at_random(1, named, 8, 2ms, edit rng) }
  expect Set.of(drawn.map(crash => crash.server)).keys().sorted() == [0, 4, 7]
  expect Set.of(drawn.map(crash => crash.at.ms())).keys().sorted() == [0, 1, 2, 3, 4, 5, 6]
}
