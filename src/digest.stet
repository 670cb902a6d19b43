// A q-digest: a summary of many scores that can still bound any score's rank.
import ./span { Span }
import ./tree { Tree, depth_sum, fullest, is_folded, maybe_above, ranges, surely_above, total }

pub const max_score = 999_999
const all_scores = Span { start: 0, end: max_score + 1 }

pub type Score = Int where 0 <= it <= max_score
pub type SizeLimit = Int where it >= 1

// A number that's known to be from `low` to `high`, including both.
pub data Bounds { low: Int, high: Int }

pub type Digest {
  root: Tree,
  pub readonly players: Size,
  pub readonly limit: SizeLimit,  // the most ranges that it has once it's compressed
  // The scores that it stands for. Only proofs can see them, and they take no memory.
  pub readonly scores: ProofOnly<List<Score>>,
}
  claim @players == @scores.size and @players == total(@root)
  claim tree.is_well_formed(@root, all_scores)
  claim fullest(@root, all_scores) <= range_cap(@players, @limit)
  claim every mark: Int {
    surely_above(@root, all_scores, mark) <= count_above(@scores, mark)
  }
  claim every mark: Int {
    count_above(@scores, mark) <= maybe_above(@root, all_scores, mark)
  }

pub spec fn count_above(scores: [Score], mark: Int) -> Int { scores.count(score => score > mark) }

// The most players that folding may put in one range. It's enough for any digest to fit its limit.
pub fn range_cap(players: Size, limit: SizeLimit) -> Size { 4 * players / limit }

// How many times `all_scores` has to be halved to get down to a single score.
spec fn levels() -> Int { 20 }

// The most places that can be in doubt about one score. It's in one wider range on each level at
// most, and each of those holds up to 4 * players / limit. That's written out here, and not taken
// from `range_cap`, so that a slip there can't loosen the claims too.
pub spec fn rank_slack(players: Int, limit: Int) -> Int {
  require limit >= 1

  levels() * (4 * players / limit)
}

// Returns an exact digest, which isn't compressed yet.
pub fn Digest.of(scores: [Score], limit: SizeLimit) -> Digest {
  claim result.scores == scores and result.limit == limit

  var root = Tree.empty
  for at, score in scores {
    // Nothing is folded yet, so both bounds are exact.
    invariant every mark: Int {
      surely_above(root, all_scores, mark) == count_above(scores[..at], mark)
        and maybe_above(root, all_scores, mark) == count_above(scores[..at], mark)
    }

    root.insert(all_scores, score)
  }

  Digest { root, players: scores.size, limit, scores: proof_only(scores) }
}

// Returns a digest of both sets of scores, which isn't compressed yet.
pub fn Digest.plus(self, other: Digest) -> Digest {
  claim result.scores == @scores + other.scores
  claim result.limit == min(@limit, other.limit)

  players = @players + other.players
  limit = min(@limit, other.limit)
  var root = @root
  root.add(other.root, all_scores)

  // These two steps make the proof much quicker.
  prove every mark: Int {
    count_above(@scores + other.scores, mark)
      == count_above(@scores, mark) + count_above(other.scores, mark)
  }

  prove 4 * @players / @limit + 4 * other.players / other.limit <= 4 * players / limit

  Digest { root, players, limit, scores: proof_only(@scores + other.scores) }
}

pub fn Digest.range_count(self) -> Size {
  claim result == ranges(@root)

  @root.range_count()
}

pub spec fn Digest.fits(self) -> Bool { ranges(@root) <= @limit }

// Folds thinly populated ranges into wider ones until the digest fits its limit.
pub fn Digest.compress(edit self) {
  claim total(@root) == total(old @root) and @players == old @players
  claim @scores == old @scores and @limit == old @limit
  claim @fits()
  claim terminates

  // A threshold well below the cap is usually enough, and leaves tighter bounds.
  cap = range_cap(@players, @limit)
  var threshold = cap / 4
  while @root.range_count() > @limit {
    decreases (cap - threshold, depth_sum(@root))

    invariant 0 <= threshold <= cap and total(@root) == @players

    // Once the threshold is at the cap, a digest that's too large still has something to fold.
    prove not is_folded(@root, cap) by { tree.folded_fits(@root, @limit) }
    @root.fold(all_scores, threshold)
    threshold = min(threshold + threshold / 8 + 1, cap)
  }
}

// The best score has rank 1, and equal scores share a rank.
pub fn Digest.rank(self, score: Score) -> Bounds {
  claim result.low <= 1 + count_above(@scores, score) <= result.high
  claim 1 <= result.low and result.high <= @players + 1
  claim result.high - result.low <= rank_slack(@players, @limit)

  proof tree.doubt_is_small(@root, all_scores, levels(), range_cap(@players, @limit), score)
  above = @root.players_above(all_scores, score)
  Bounds { low: above.least + 1, high: above.most + 1 }
}

// Bounds the lowest score that wins a prize for the best `places` players. That's the score of the
// player in the last of those places. Returns none if nobody is in that place.
pub fn Digest.cutoff(self, places: Int) -> Bounds? {
  claim (result is none) == (places < 1 or places > @players)
  claim if result is some(range) {
    every score: Score {
      if is_cutoff(@scores, places, score) { range.low <= score <= range.high }
    }
  }

  // From a player's side: no score below the range wins, and every score from its top up does.
  claim if result is some(range) {
    every score in 0..range.low { 1 + count_above(@scores, score) > places }
  }

  claim if result is some(range) {
    every score in range.high..=max_score { 1 + count_above(@scores, score) <= places }
  }

  // The range is close: its lowest score misses a prize by at most `slack` places, and the score
  // just below its top wins one with less than that to spare.
  spec slack = rank_slack(@players, @limit)
  claim if result is some(range) { 1 + count_above(@scores, range.low) <= places + slack }
  claim if result is some(range) { 1 + count_above(@scores, range.high - 1) > places - slack }

  // It has no score that the digest's rank bounds could have ruled out.
  claim if result is some(range) {
    0 <= range.low <= range.high <= max_score
      and surely_above(@root, all_scores, range.low) < places
      and maybe_above(@root, all_scores, range.high - 1) >= places
  }

  if places < 1 or places > @players { return none }
  low = @lowest_winner(places, :best)
  high = @lowest_winner(places, :worst)
  proof tree.doubt_is_small(@root, all_scores, levels(), range_cap(@players, @limit), low)
  proof tree.doubt_is_small(@root, all_scores, levels(), range_cap(@players, @limit), high - 1)
  Bounds { low, high }
}

// Too few players beat this score to fill the places, but enough reach it.
pub spec fn is_cutoff(scores: [Score], places: Int, score: Int) -> Bool {
  count_above(scores, score) < places <= count_above(scores, score - 1)
}

type Case = best | worst

spec fn rivals(root: Tree, score: Int, case: Case) -> Int {
  match case {
    :best => surely_above(root, all_scores, score)
    :worst => maybe_above(root, all_scores, score)
  }
}

// Finds the lowest score whose rank is within `places` in this case, by binary search.
fn Digest.lowest_winner(self, places: Int, case: Case) -> Score {
  claim result == 0 or rivals(@root, result - 1, case) >= places
  claim result == max_score or rivals(@root, result, case) < places

  var low = 0, high = max_score
  while low < high {
    middle = (low + high) / 2
    above = @root.players_above(all_scores, middle)
    ahead = match case {
      :best => above.least
      :worst => above.most
    }

    if ahead < places { high = middle } else { low = middle + 1 }
  }

  low
}
