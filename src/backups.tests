import random
import ./model { expect_truthful }
import ./network { Crash, Faults, Percent }
import ./summary { merge_all }
import ./world { World }

type SmallFleet = Size where 1 <= it <= 12

fn play(world: World, faults: Faults, seed: Int = 1) -> List<Fate> {
  network.run_unwatched(world.summaries(16, 5), 2, faults, random.new(seed)).fates
}

test "a crashed server that had passed its summary on isn't counted again" {
  crashes: List<Crash> = [Crash { server: 3, at: 0s }, Crash { server: 1, at: 1h }]
  fates = play(World.make_up(4, 40, 1), Faults { crashes })
  :answered(original, _) = fates[0] else panic("server 0 stays up")
  restored = restore(original, fates)
  expect restored.from_backup == [3]
  expect restored.summary.covered.list() == [0, 1, 2, 3] and restored.summary.digest.players == 40
}

test "backups are added one at a time, lowest server first" {
  world = World.make_up(4, 400, 1)
  crashes: List<Crash> = [3, 1, 0].map(id => Crash { server: id, at: 0s })
  fates = play(world, Faults { crashes })
  :answered(original, _) = fates[2] else panic("server 2 stays up")
  (order, is_expected) = each(([0, 1, 3], true), ([3, 1, 0], false))
  own = world.summaries(16, 5)
  by_hand = merge_all([original.value] + order.map(id => own[id]))
  restored = restore(original, fates).summary
  expect world.scores[2].all(score => restored.rank(score) == by_hand.rank(score)) == is_expected
}

test "whatever fails, an answer gains just the crashed servers that it lacked, and stays true" (
  fleet: SmallFleet,
  crash_times: [u8?; 12],
  loss: Percent,
  players: u8,
  seed: Int,
) {
  ids: List<ServerId> = List.filled_by(fleet, id => id)
  crashes = ids.filter_map(id => Crash { server: id, at: 1ms * Int(try crash_times[id]) })
  world = World.make_up(fleet, players % 50, seed)
  fates = play(world, Faults { crashes, loss }, seed)
  for fate in fates {
    :answered(original, _) = fate else continue
    lacked = ids.filter(id => crash_times[id] is not none and not original.covered.has(id))
    restored = restore(original, fates)
    expect restored.from_backup == lacked
    expect restored.summary.covered.list() == (original.covered.list() + lacked).sorted()
    expect_truthful(restored.summary.value, world.scores, ranges: 16, leader_limit: 5)
  }
}
