// The best few players of a summary, whom it knows exactly.
import ./digest { Score }
import ./summary { ServerId }

pub type LeaderCount = Int where it >= 0
pub data Player { score: Score, server: ServerId }

// Higher scores come first, and then lower server numbers.
fn is_ahead(a: Player, b: Player) -> Bool { (b.score, a.server) < (a.score, b.server) }

pub type Leaders {
  pub readonly limit: LeaderCount,
  pub readonly best: List<Player> = [],
  pub readonly ties: Size = 0,  // how many more players have the last leader's score
}

pub fn Leaders.of(server: ServerId, scores: [Score], limit: LeaderCount) -> Leaders {
  if limit == 0 { return Leaders { limit } }

  // A server may have millions of scores, so they're only copied if they need sorting.
  if scores.is_sorted() { return Leaders.of_rising(server, scores, limit) }
  Leaders.of_rising(server, scores.sorted(), limit)
}

fn Leaders.of_rising(server: ServerId, rising: [Score], limit: LeaderCount) -> Leaders {
  first_kept = rising.size - min(limit, rising.size)
  lowest = rising.get(first_kept) else return Leaders { limit }
  Leaders {
    limit,
    best: rising[first_kept..].reversed().map(score => Player { score, server }),
    ties: rising[..first_kept].count(score => score == lowest),
  }
}

// Returns the leaders of both sets of players, up to the lower of the two limits.
pub fn Leaders.plus(self, other: Leaders) -> Leaders {
  limit = min(@limit, other.limit)
  var both = @best + other.best
  both.sort_with(is_ahead)
  kept = min(limit, both.size)
  if kept == 0 { return Leaders { limit } }

  lowest = both[kept - 1].score
  dropped_ties = both[kept..].count(player => player.score == lowest)
  ties = dropped_ties + @ties_at(lowest) + other.ties_at(lowest)
  Leaders { limit, best: both[..kept], ties }
}

// Keeps the first `count` leaders at most. Any others who tie with the last of them become ties.
pub fn Leaders.first(self, count: LeaderCount) -> Leaders { @plus(Leaders { limit: count }) }

// Returns none if there are no leaders.
pub fn Leaders.last_score(self) -> Score? { @best.last()?.score }

// The known players are the leaders, and those who tie with the last of them.
pub fn Leaders.known(self) -> Size { @best.size + @ties }

// Returns none for a score that a player who isn't known might beat.
pub fn Leaders.rank(self, score: Score) -> Int? {
  if score < (try @last_score()) { return none }
  1 + @best.partition_point(leader => leader.score > score)
}

// The score of the player in this place, counting from 1. Returns none unless that's a known
// player.
pub fn Leaders.score_in(self, place: Int) -> Score? {
  if place < 1 or place > @known() { return none }
  @best[min(place, @best.size) - 1].score
}

// Counts the players who have this score and aren't leaders. It mustn't be below the last leader's,
// unless everyone is a leader.
fn Leaders.ties_at(self, score: Score) -> Size {
  if @last_score() == score { @ties } else { 0 }
}
