// The made-up players. Only the simulator sees all of their scores, which lets it show the truth
// beside each answer.
import parallel
import random
import ./digest { Score, SizeLimit, max_score }
import ./rounds { FleetSize }
import ./summary { Origin, ServerId, Summary, origin_of }

// Each server's scores, in rising order.
pub type World { pub readonly scores: List<List<Score>> }
  claim @scores.size >= 1

// Deals the players evenly to the servers. Scores have a long tail, as in most games, and some
// servers have stronger players than others, so no one server's scores are a fair sample.
pub fn World.make_up(fleet: FleetSize, players: Size, seed: Int) -> World {
  var scores = List<List<Score>>(), rng = random.new(seed)
  for id in 0..fleet {
    median = 50_000.0 + 100_000.0 * rng.float()
    count = players / fleet + if id < players % fleet { 1 } else { 0 }
    var own = List.filled_by(count, _ => draw_score(median, edit rng))
    own.sort_by_int(score => score)
    scores.push(own)
  }

  World { scores }
}

fn draw_score(median: F64, edit rng: random.Rng) -> Score {
  loop {
    drawn = median * (0.6 * rng.normal()).exp()
    if drawn.to_int(0, max_score) is some(score) { return score }
  }
}

// What each server starts with.
pub fn World.summaries(self, limit: SizeLimit) -> List<Summary> {
  spec origin = Origin { scores: @scores, limit }
  claim result.size == @scores.size and origin_of(result) == origin
  claim every id, own in result { own.is_first_of(id, origin) }

  parallel.filled_by(@scores.size, id => Summary.of(id, @scores[id], limit))
}

pub fn World.true_rank(self, among: [ServerId], score: Score) -> Int {
  1 + among.sum(id => @scores[id].size - @scores[id].partition_point(other => other <= score))
}

// The lowest score whose true rank is within `places`.
pub fn World.true_cutoff(self, among: [ServerId], places: Int) -> Score {
  var low = 0, high = max_score
  while low < high {
    middle = (low + high) / 2
    if @true_rank(among, middle) <= places { high = middle } else { low = middle + 1 }
  }

  low
}
