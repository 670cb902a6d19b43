// The true ranks and cutoffs among some of the servers, which the report shows beside an answer.
import ./digest { Score, count_above, max_score }
import ./summary { ServerId }
import ./world { World }

// A cutoff is a binary search, which looks up this many ranks at most.
const ranks_per_cutoff = 20

// Searching one server's scores takes about as long as counting this many players.
const players_per_search = 20

pub type Truth {
  pub readonly world: read World,
  pub readonly among: List<ServerId>,
  ranks: List<Int>?,  // every score's rank, if there are enough questions to be worth it
}
  claim every id in @among { id < @world.scores.size }
  claim if @ranks is some(ranks) {
    ranks.size == max_score + 1
      and every score, rank in ranks { rank == 1 + @world.players_above(@among, score) }
  }

// Gets ready to be asked about this many scores and prizes, which only affects the speed. A few are
// quickest to search for on each server, and for more it's quicker to rank every score at once.
pub fn Truth.new(
  world: World,
  take among: List<ServerId>,
  score_count: Size,
  prize_count: Size,
) -> Truth {
  proved require every id in among { id < world.scores.size }
  claim identical(result.world, world) and result.among == among

  searches = among.size * (score_count + prize_count * ranks_per_cutoff)
  players = among.sum(id => world.scores[id].size)
  is_many = searches * players_per_search > players + max_score
  ranks = if is_many { some(rank_every_score(world, among)) } else { none }
  Truth { world, among, ranks }
}

pub fn Truth.rank(self, score: Score) -> Int {
  claim result == 1 + @world.players_above(@among, score)

  if @ranks is some(ranks) { ranks[score] } else { search_for_rank(@world, @among, score) }
}

// The lowest score whose true rank is within `places`.
pub fn Truth.cutoff(self, places: Int) -> Score {
  claim result == max_score or @world.players_above(@among, result) < places
  claim result == 0 or @world.players_above(@among, result - 1) >= places

  var low = 0, high = max_score
  while low < high {
    middle = (low + high) / 2
    if @rank(middle) <= places { high = middle } else { low = middle + 1 }
  }

  low
}

// Finds one score's rank, by a binary search of each of these servers' scores.
fn search_for_rank(world: World, among: [ServerId], score: Score) -> Int {
  proved require every id in among { id < world.scores.size }
  claim result == 1 + world.players_above(among, score)

  var ahead = 0
  for id in among { ahead += higher_scores(world.scores[id], score) }

  1 + ahead
}

fn higher_scores(rising: [Score], score: Score) -> Int {
  proved require rising.is_sorted()
  claim result == count_above(rising, score)

  first_higher = rising.partition_point(other => other <= score)
  rising.size - first_higher
}

// Lists the ranks of all million possible scores, from one pass over these servers' players.
fn rank_every_score(world: World, among: [ServerId]) -> List<Int> {
  proved require every id in among { id < world.scores.size }
  claim result.size == max_score + 1
  claim every score, rank in result { rank == 1 + world.players_above(among, score) }

  // Each item starts as the number of players who have that score.
  var ranks = List.filled(max_score + 1, 0)
  for at, id in among {
    invariant every score, count in ranks { count == players_at(world, among[..at], score) }

    add_counts(edit ranks, world.scores[id])
  }

  // From the best score down, each count gives way to a rank.
  var ahead = 0
  for score in reverse 0..ranks.size {
    invariant ahead == world.players_above(among, score - 1)

    // The one list holds counts below this score, and ranks from it up.
    invariant every lower in 0..score { ranks[lower] == players_at(world, among, lower) }
    invariant every done in score..ranks.size {
      ranks[done] == 1 + world.players_above(among, done)
    }

    tied = ranks[score]
    ranks[score] = 1 + ahead
    ahead += tied
  }

  ranks
}

spec fn players_at(world: World, among: [ServerId], score: Int) -> Int {
  world.players_above(among, score - 1) - world.players_above(among, score)
}

fn add_counts(edit counts: [Int], scores: [Score]) {
  proved require counts.size == max_score + 1
  claim every mark, count in counts {
    count == (old counts)[mark] + count_above(scores, mark - 1) - count_above(scores, mark)
  }

  for score in scores { counts[score] += 1 }
}
