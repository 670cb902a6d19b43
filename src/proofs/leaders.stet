part of leaders

// If a side left anyone out, it has enough leaders to fill every place, so none of them gets in.
proof fn others_stay_behind(side: Leaders, rivals: [Player], both: [Player], limit: Int) {
  require is_permutation(both, side.best + rivals), is_ranked(both)
  require 1 <= limit <= side.limit, both.size >= 1

  spec last = both[min(limit, both.size) - 1]
  claim side.others.is_empty() or (side.best.last() is some(own) and may_precede(last, own))
  claim every other in side.others { may_precede(last, other) }

  if not side.others.is_empty() {
    spec own = side.best[side.best.size - 1]
    prove side.best.count(player => may_precede(player, own)) == side.best.size
    prove may_precede(last, own) or both[limit - 1..].count(player => may_precede(player, own)) == 0
  }
}

proof fn nobody_is_lost(a: Leaders, b: Leaders, both: [Player], kept: Int) {
  require is_permutation(both, a.best + b.best), 0 <= kept <= both.size
  claim is_permutation(both[..kept] + (both[kept..] + a.others + b.others), a.players + b.players)
}

proof fn counts_add_up(top: Leaders, mark: Int) {
  claim count_above(top.scores(), mark)
    == top.best.count(leader => leader.score > mark) + top.others.count(other => other.score > mark)
}

proof fn leader_is_in_place(top: Leaders, at: Int) {
  require 0 <= at < top.best.size
  claim is_cutoff(top.scores(), at + 1, top.best[at].score)

  spec score = top.best[at].score
  counts_add_up(top, score)
  counts_add_up(top, score - 1)
  prove top.best[at..].count(leader => leader.score > score) == 0
  prove top.best[..at + 1].count(leader => leader.score > score - 1) == at + 1
}
