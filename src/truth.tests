test "only many questions are worth ranking every score for" {
  world = World.make_up(64, 6400, 1)
  among: List<ServerId> = List.filled_by(64, id => id)
  expect Truth(world, among, scores: 4, prizes: 3).ranks is none
  expect Truth(world, among, scores: 0, prizes: 100).ranks is not none
  expect Truth(world, among, scores: 999, prizes: 0).ranks is not none
  expect Truth(world, [0], scores: 999, prizes: 100).ranks is none
}
