// The true ranks and cutoffs among some of the servers, which the report shows beside an answer.
import ./digest { Score, max_score }
import ./summary { ServerId }
import ./world { World }

// A cutoff is a binary search, which looks up this many ranks at most.
const ranks_per_cutoff = 20

// Searching one server's scores takes about as long as counting this many players.
const players_per_search = 20

pub type Truth {
  pub readonly world: read World,
  pub readonly among: List<ServerId>,
  ranks: List<Int>?,  // every score's rank, if there are enough questions to be worth it
}
  claim every id in @among { id < @world.scores.size }
  claim if @ranks is some(ranks) {
    ranks.size == max_score + 1
      and every score, rank in ranks { rank == 1 + @world.players_above(@among, score) }
  }

// Gets ready for this many scores and prizes, which only affect the speed. A few are quickest to
// look up on each server, and for more it's quicker to rank every score at once.
pub fn Truth.new(world: World, take among: List<ServerId>, scores: Size, prizes: Size) -> Truth {
  proved require every id in among { id < world.scores.size }
  claim identical(result.world, world) and result.among == among

  searches = among.size * (scores + prizes * ranks_per_cutoff)
  players = among.sum(id => world.scores[id].size)
  is_many = searches * players_per_search > players + max_score
  ranks = if is_many { some(world.true_ranks(among)) } else { none }
  Truth { world, among, ranks }
}

pub fn Truth.rank(self, score: Score) -> Int {
  claim result == 1 + @world.players_above(@among, score)

  if @ranks is some(ranks) { ranks[score] } else { @world.true_rank(@among, score) }
}

// The lowest score whose true rank is within `places`.
pub fn Truth.cutoff(self, places: Int) -> Score {
  claim result == max_score or @world.players_above(@among, result) < places
  claim result == 0 or @world.players_above(@among, result - 1) >= places

  var low = 0, high = max_score
  while low < high {
    middle = (low + high) / 2
    if @rank(middle) <= places { high = middle } else { low = middle + 1 }
  }

  low
}
