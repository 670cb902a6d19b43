// A q-digest: a summary of many scores that can still bound any score's rank.
import ./span { Span }
import ./tree { Tree, maybe_above, surely_above, total }

pub const max_score = 999_999
const all_scores = Span { start: 0, end: max_score + 1 }

pub type Score = Int where 0 <= it <= max_score

// A number that's known to be from `low` to `high`, including both.
pub data Bounds { low: Int, high: Int }

pub type Digest {
  root: Tree,
  pub readonly players: Size,
  // The scores that it stands for. Only proofs can see them, and they take no memory.
  pub readonly scores: ProofOnly<List<Score>>,
}
  claim @players == @scores.size and @players == total(@root)
  claim every mark: Int {
    surely_above(@root, all_scores, mark) <= count_above(@scores, mark)
  }
  claim every mark: Int {
    count_above(@scores, mark) <= maybe_above(@root, all_scores, mark)
  }

pub spec fn count_above(scores: [Score], mark: Int) -> Int { scores.count(score => score > mark) }

pub fn Digest.of(scores: [Score]) -> Digest {
  claim result.scores == scores

  var root = Tree.empty
  for at, score in scores {
    invariant total(root) == at
    invariant every mark: Int {
      surely_above(root, all_scores, mark) == count_above(scores[..at], mark)
    }

    invariant every mark: Int {
      maybe_above(root, all_scores, mark) == count_above(scores[..at], mark)
    }

    root.insert(all_scores, score)
  }

  Digest { root, players: scores.size, scores: proof_only(scores) }
}

// The best score has rank 1, and equal scores share a rank.
pub fn Digest.rank(self, score: Score) -> Bounds {
  claim result.low <= 1 + count_above(@scores, score) <= result.high
  claim 1 <= result.low and result.high <= @players + 1

  above = @root.players_above(all_scores, score)
  Bounds { low: above.least + 1, high: above.most + 1 }
}
