// The made-up players. Only the simulator sees all of their scores, which lets it work out the
// truth about each answer.
import parallel
import random
import ./digest { Score, SizeLimit, count_above, max_score }
import ./leaders { LeaderCount, Player, players_on }
import ./rounds { FleetSize }
import ./summary { Origin, ServerId, Summary, origin_of }

part proofs/world

// Each server's scores, in rising order.
pub type World { pub readonly scores: List<List<Score>> }
  claim @scores.size >= 1
  claim every own in @scores { own.is_sorted() }

// How many of these servers' players have a score above `mark`.
pub spec fn World.players_above(self, among: [ServerId], mark: Int) -> Int {
  among.sum(id => count_above(@scores.get(id) else [], mark))
}

pub spec fn World.is_origin_of(self, answer: Summary) -> Bool {
  answer.comes_from(Origin {
    scores: @scores,
    limit: answer.digest.limit,
    leader_limit: answer.leaders.limit,
  })
}

// Deals the players evenly to the servers. Scores have a long tail, as in most games, and some
// servers have stronger players than others, so no one server's scores are a fair sample.
pub fn World.make_up(fleet: FleetSize, players: Size, seed: Int) -> World {
  claim result.scores.size == fleet
  claim result.scores.sum(own => own.size) == players

  var scores = List<List<Score>>(), rng = random.new(seed)
  for id in 0..fleet {
    invariant scores.sum(own => own.size) == id * (players / fleet) + min(id, players % fleet)

    median = 50_000.0 + 100_000.0 * rng.float()
    count = players / fleet + if id < players % fleet { 1 } else { 0 }
    var own = List.filled_by(count, _ => draw_score(median, edit rng))
    own.sort_by_int(score => score)
    scores.push(own)
  }

  World { scores }
}

fn draw_score(median: F64, edit rng: random.Rng) -> Score {
  loop {
    drawn = median * (0.6 * rng.normal()).exp()
    if drawn.to_int(0, max_score) is some(score) { return score }
  }
}

// What each server starts with.
pub fn World.summaries(self, limit: SizeLimit, leader_limit: LeaderCount = 0) -> List<Summary> {
  spec origin = Origin { scores: @scores, limit, leader_limit }
  claim result.size == @scores.size and origin_of(result) == origin
  claim every id, own in result { own.is_first_of(id, origin) }

  parallel.filled_by(@scores.size, id => Summary.of(id, @scores[id], limit, leader_limit))
}
