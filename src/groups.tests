import ./summary { merge_all }
import ./world { World }

// The fate of a server whose answer covers these servers.
pub fn answered(world: World, covered: [ServerId]) -> Fate {
  own = world.summaries(40)
  :answered(Frozen.of(merge_all(covered.map(id => own[id]))), 0s)
}

test "answers are told apart by any server that they cover, even in a large fleet" {
  world = World.make_up(130, 0, 1)
  fates = [answered(world, [0, 1, 128]), answered(world, [0, 1, 129])]
  expect by_coverage(fates).map(group => group.holders) == [[0], [1]]
}
