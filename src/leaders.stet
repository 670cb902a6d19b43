// The best few players of a summary, whom it knows exactly.
import ./digest { Score, count_above, is_cutoff }
import ./summary { ServerId }

part proofs/leaders

pub type LeaderCount = Int where it >= 0
pub data Player { score: Score, server: ServerId }

// Higher scores come first, and then lower server numbers.
fn is_ahead(a: Player, b: Player) -> Bool { (b.score, a.server) < (a.score, b.server) }

// The order that claims hold `is_ahead` to.
pub spec fn may_precede(a: Player, b: Player) -> Bool {
  a.score > b.score or (a.score == b.score and a.server <= b.server)
}

pub spec fn is_ranked(players: [Player]) -> Bool {
  every later in 0..players.size {
    every earlier in 0..later { may_precede(players[earlier], players[later]) }
  }
}

pub spec fn players_on(server: ServerId, scores: [Score]) -> [Player] {
  scores.map(score => Player { score, server })
}

pub type Leaders {
  pub readonly limit: LeaderCount,
  pub readonly best: List<Player> = [],
  pub readonly ties: Size = 0,  // how many more players have the last leader's score
  // All that the leaders were chosen from, and those who weren't chosen. Only proofs can see them.
  pub readonly players: ProofOnly<List<Player>> = proof_only([]),
  pub readonly others: ProofOnly<List<Player>> = proof_only([]),
}
  claim is_permutation(@best + @others, @players)
  claim @best.size == min(@limit, @players.size)
  claim is_ranked(@best)
  claim every leader in @best {
    every other in @others { may_precede(leader, other) }
  }
  claim @ties == @others.count(other => @best.last()?.score == other.score)

pub spec fn Leaders.scores(self) -> [Score] { @players.map(player => player.score) }

pub fn Leaders.of(server: ServerId, scores: [Score], limit: LeaderCount) -> Leaders {
  claim result.players == players_on(server, scores) and result.limit == limit

  players: ProofOnly<List<Player>> = proof_only(players_on(server, scores))
  kept = min(limit, scores.size)
  if kept == 0 { return Leaders { limit, players, others: players } }

  // A server may have millions of scores, so they're only copied if they need sorting.
  if scores.is_sorted() { return Leaders.of_rising(server, scores, limit, players) }
  Leaders.of_rising(server, scores.sorted(), limit, players)
}

fn Leaders.of_rising(
  server: ServerId,
  rising: [Score],
  limit: LeaderCount,
  players: ProofOnly<List<Player>>,
) -> Leaders {
  proved require rising.is_sorted() and min(limit, rising.size) > 0
  proved require is_permutation(players_on(server, rising), players)
  claim result.players == players and result.limit == limit

  first_kept = rising.size - min(limit, rising.size)
  lowest = rising[first_kept]
  falling = rising[first_kept..].reversed()
  best = falling.map(score => Player { score, server })
  spec others = players_on(server, rising[..first_kept])
  prove is_permutation(falling + rising[..first_kept], rising)
  proof permutation_map(falling + rising[..first_kept], rising, score => Player { score, server })
  prove best + others == players_on(server, falling + rising[..first_kept])
  ties = rising[..first_kept].count(score => score == lowest)
  Leaders { limit, best, ties, players, others: proof_only(others) }
}

// Returns the leaders of both sets of players, up to the lower of the two limits.
pub fn Leaders.plus(self, other: Leaders) -> Leaders {
  claim result.players == @players + other.players and result.limit == min(@limit, other.limit)

  limit = min(@limit, other.limit)
  players: ProofOnly<List<Player>> = proof_only(@players + other.players)
  var both = @best + other.best
  both.sort_with(is_ahead)
  kept = min(limit, both.size)
  if kept == 0 { return Leaders { limit, players, others: players } }

  last = both[kept - 1]
  prove is_ranked(both)
  prove is_permutation(both, other.best + @best)
  proof others_stay_behind(self, other.best, both, limit)
  proof others_stay_behind(other, @best, both, limit)
  proof nobody_is_lost(self, other, both, kept)
  dropped_ties = both[kept..].count(player => player.score == last.score)
  ties = dropped_ties + @ties_at(last.score) + other.ties_at(last.score)
  Leaders {
    limit,
    best: both[..kept],
    ties,
    players,
    others: proof_only(both[kept..] + @others + other.others),
  }
}

// Keeps the first `count` leaders at most. Any others who tie with the last of them become ties.
pub fn Leaders.first(self, count: LeaderCount) -> Leaders {
  claim result.players == @players and result.limit == min(@limit, count)

  // A merge already cuts the list to the lower limit and counts the ties again, and is proved to.
  // So merging with nobody saves writing and proving that twice.
  @plus(Leaders { limit: count })
}

// Returns none if there are no leaders.
pub fn Leaders.last_score(self) -> Score? { @best.last()?.score }

// The known players are the leaders, and those who tie with the last of them.
pub fn Leaders.known(self) -> Size {
  claim result == if @last_score() is some(last) { count_above(@scores(), last - 1) } else { 0 }

  proof if @last_score() is some(last) { counts_add_up(self, last - 1) }
  @best.size + @ties
}

// Returns none for a score that a player who isn't known might beat.
pub fn Leaders.rank(self, score: Score) -> Int? {
  claim (result is not none) == (@last_score() is some(last) and score >= last)
  claim if result is some(rank) { rank == 1 + count_above(@scores(), score) }

  if score < (try @last_score()) { return none }
  ahead = @best.partition_point(leader => leader.score > score)
  prove @best.count(leader => leader.score > score) == ahead
  1 + ahead
}

// The score in this place, counting from 1. Returns none unless a known player is there.
pub fn Leaders.score_in(self, place: Int) -> Score? {
  claim (result is not none) == (1 <= place <= @known())
  claim if result is some(score) { is_cutoff(@scores(), place, score) }

  if place < 1 or place > @known() { return none }
  at = min(place, @best.size) - 1
  proof leader_is_in_place(self, at)
  @best[at].score
}

// Counts the players who have this score and aren't leaders.
fn Leaders.ties_at(self, score: Score) -> Size {
  proved require @others.is_empty() or (@last_score() is some(last) and last <= score)
  claim result == @others.count(other => other.score == score)

  if @last_score() == score { @ties } else { 0 }
}
