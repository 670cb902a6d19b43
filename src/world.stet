// The made-up players. Only the simulator sees all of their scores, which lets it show the truth
// beside each answer.
import parallel
import random
import ./digest { Score, SizeLimit, count_above, max_score }
import ./leaders { LeaderCount, Player, players_on }
import ./rounds { FleetSize }
import ./summary { Origin, ServerId, Summary, origin_of }

part proofs/world

// Each server's scores, in rising order.
pub type World { pub readonly scores: List<List<Score>> }
  claim @scores.size >= 1
  claim every own in @scores { own.is_sorted() }

// How many of these servers' players have a score above `mark`.
pub spec fn World.players_above(self, among: [ServerId], mark: Int) -> Int {
  among.sum(id => count_above(@scores.get(id) else [], mark))
}

pub spec fn World.is_origin_of(self, answer: Summary) -> Bool {
  answer.comes_from(Origin {
    scores: @scores,
    limit: answer.digest.limit,
    leader_limit: answer.leaders.limit,
  })
}

// Deals the players evenly to the servers. Scores have a long tail, as in most games, and some
// servers have stronger players than others, so no one server's scores are a fair sample.
pub fn World.make_up(fleet: FleetSize, players: Size, seed: Int) -> World {
  claim result.scores.size == fleet
  claim result.scores.sum(own => own.size) == players

  var scores = List<List<Score>>(), rng = random.new(seed)
  for id in 0..fleet {
    invariant scores.sum(own => own.size) == id * (players / fleet) + min(id, players % fleet)

    median = 50_000.0 + 100_000.0 * rng.float()
    count = players / fleet + if id < players % fleet { 1 } else { 0 }
    var own = List.filled_by(count, _ => draw_score(median, edit rng))
    own.sort_by_int(score => score)
    scores.push(own)
  }

  World { scores }
}

fn draw_score(median: F64, edit rng: random.Rng) -> Score {
  loop {
    drawn = median * (0.6 * rng.normal()).exp()
    if drawn.to_int(0, max_score) is some(score) { return score }
  }
}

// What each server starts with.
pub fn World.summaries(self, limit: SizeLimit, leader_limit: LeaderCount = 0) -> List<Summary> {
  spec origin = Origin { scores: @scores, limit, leader_limit }
  claim result.size == @scores.size and origin_of(result) == origin
  claim every id, own in result { own.is_first_of(id, origin) }

  parallel.filled_by(@scores.size, id => Summary.of(id, @scores[id], limit, leader_limit))
}

pub fn World.true_rank(self, among: [ServerId], score: Score) -> Int {
  proved require every id in among { id < @scores.size }
  claim result == 1 + @players_above(among, score)

  var ahead = 0
  for id in among { ahead += higher_scores(@scores[id], score) }

  1 + ahead
}

fn higher_scores(rising: [Score], score: Score) -> Int {
  proved require rising.is_sorted()
  claim result == count_above(rising, score)

  first_higher = rising.partition_point(other => other <= score)
  rising.size - first_higher
}

// The true rank of every score, from one pass over these servers' players.
pub fn World.true_ranks(self, among: [ServerId]) -> List<Int> {
  proved require every id in among { id < @scores.size }
  claim result.size == max_score + 1
  claim every score, rank in result { rank == 1 + @players_above(among, score) }

  // Each item starts as the number of players who have that score.
  var ranks = List.filled(max_score + 1, 0)
  for at, id in among {
    invariant every score, count in ranks { count == @players_at(among[..at], score) }

    add_counts(edit ranks, @scores[id])
  }

  // From the best score down, each count gives way to a rank.
  var ahead = 0
  for score in reverse 0..ranks.size {
    invariant ahead == @players_above(among, score - 1)
    invariant every lower in 0..score { ranks[lower] == @players_at(among, lower) }
    invariant every done in score..ranks.size { ranks[done] == 1 + @players_above(among, done) }

    tied = ranks[score]
    ranks[score] = 1 + ahead
    ahead += tied
  }

  ranks
}

spec fn World.players_at(self, among: [ServerId], score: Int) -> Int {
  @players_above(among, score - 1) - @players_above(among, score)
}

fn add_counts(edit counts: [Int], scores: [Score]) {
  proved require counts.size == max_score + 1
  claim every mark, count in counts {
    count == (old counts)[mark] + count_above(scores, mark - 1) - count_above(scores, mark)
  }

  for score in scores { counts[score] += 1 }
}
