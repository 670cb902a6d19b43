// A slow, plain model of what an answer should say, which the modules' tests share. It works from
// raw scores, and must call none of the program's own ranking or sorting, or a slip would be in
// both.
import ./digest { Score }
import ./leaders { Leaders }
import ./summary { ServerId, Summary }

pub fn true_rank(scores: [Score], score: Score) -> Int { 1 + scores.count(other => other > score) }

// These servers' players, each a score and a server, with the best first. `scores` has a list for
// each server of the fleet.
pub fn best_first(scores: [List<Score>], among: [ServerId]) -> List<(Score, ServerId)> {
  players = among.flat_map(id => scores[id].map(score => (score, id)))
  players.sorted_by(((score, id)) => (-score, id))
}

// Checks the leaders and their ties against all the players, as `best_first` lists them.
pub fn expect_leaders(chosen: Leaders, players: [(Score, ServerId)], limit: Int) {
  top = players.first_items(limit)
  expect chosen.best.map(leader => (leader.score, leader.server)) == top
  expect chosen.ties == players[top.size..].count(((score, _)) => top.last()?.0 == score)
}

// Checks an answer against the raw scores of the servers that it lists: its size, its leaders, and
// the bounds on every player's rank and every place's cutoff, with and without those leaders.
pub fn expect_truthful(answer: Summary, scores: [List<Score>], ranges: Int, leader_limit: Int) {
  players = best_first(scores, answer.covered.list())
  expect answer.digest.players == players.size and answer.digest.range_count() <= ranges
  expect_leaders(answer.leaders, players, leader_limit)

  falling = players.map(((score, _)) => score)
  for at, score in falling {
    for rank in [answer.digest.rank(score), answer.rank(score)] {
      expect rank.low <= true_rank(falling, score) <= rank.high
    }

    for cutoff in [answer.digest.cutoff(at + 1), answer.cutoff(at + 1)] {
      expect cutoff is some(range) and range.low <= score <= range.high
    }
  }
}
