part of world

// These are the servers that the answer covers, in rising order.
pub spec fn lists_covered(listed: [ServerId], answer: Summary) -> Bool {
  (every id: ServerId { listed.has(id) == answer.covered.has(id) })
    and every at in 1..listed.size { listed[at - 1] < listed[at] }
}

// The scores that an answer stands for are exactly those of the servers that it lists.
pub proof fn counts_listed_servers(world: World, answer: Summary, listed: [ServerId]) {
  require world.is_origin_of(answer), lists_covered(listed, answer)
  claim every id in listed { id < world.scores.size }
  claim every mark: Int {
    count_above(answer.digest.scores, mark) == world.players_above(listed, mark)
  }

  claim answer.digest.players == world.players_above(listed, -1)

  spec counted = answer.sources.map(source => source.server)
  prove every id: ServerId { counted.count_of(id) == listed.count_of(id) }

  prove is_permutation(counted, listed)
  prove every mark: Int {
    count_above(answer.digest.scores, mark) == world.players_above(listed, mark)
  } by {
    sources_add_up(world, answer.sources, mark)
  }
}

proof fn sources_add_up(world: World, sources: [summary.Source], mark: Int) {
  require every source in sources {
    source.server < world.scores.size and source.scores == world.scores[source.server]
  }

  claim count_above(sources.flat_map(source => source.scores), mark)
    == world.players_above(sources.map(source => source.server), mark)
}

// An answer's leaders are chosen from each player of the servers that it lists, and nobody else.
// README.md's promise about leaders rests on this. Nothing calls it, since a public lemma is proved
// for every answer by itself, so don't remove it as unused.
pub proof fn leads_listed_servers(world: World, answer: Summary, player: Player) {
  require world.is_origin_of(answer)
  claim answer.leaders.players.count_of(player)
    == if answer.covered.has(player.server) {
      world.scores[player.server].count_of(player.score)
    } else {
      0
    }

  sources_hold(world, answer.sources, player)
}

proof fn sources_hold(world: World, sources: [summary.Source], player: Player) {
  require every source in sources {
    source.server < world.scores.size and source.scores == world.scores[source.server]
  }

  claim sources.flat_map(source => players_on(source.server, source.scores)).count_of(player)
    == sources.count(source => source.server == player.server)
      * (world.scores.get(player.server) else []).count_of(player.score)

  if sources.last() is some(last) { sources_hold(world, sources[..sources.size - 1], player) }
}
