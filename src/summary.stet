// What servers swap: a compressed digest, its best players, and the servers whose scores it covers.
import bitset { BitSet }
import ./digest { Bounds, Digest, Score, SizeLimit, count_above, is_cutoff, rank_slack }
import ./leaders { LeaderCount, Leaders, players_on }

pub type ServerId = Size

// One server's scores, as it first summarized them.
pub spec data Source { server: ServerId, scores: List<Score> }

// Only this module can make one, so these claims hold for whatever a server keeps or sends.
pub type Summary {
  pub readonly digest: Digest,
  pub readonly leaders: Leaders,
  pub readonly covered: BitSet,
  pub readonly sources: ProofOnly<List<Source>>,
}
  claim @digest.fits()
  claim @digest.scores == @sources.flat_map(source => source.scores)
  claim @leaders.players == @sources.flat_map(source => players_on(source.server, source.scores))
  claim @leaders.scores() == @digest.scores
  // It counts each server that it lists once, and no other server at all.
  claim every id: ServerId {
    @sources.count(source => source.server == id) == if @covered.has(id) { 1 } else { 0 }
  }

// What a fleet's summaries are made from: each server's scores, and the limits on their size.
pub spec data Origin { scores: List<List<Score>>, limit: Int, leader_limit: Int }

// What it counts for each server is that server's own scores.
pub spec fn Summary.comes_from(self, origin: Origin) -> Bool {
  @digest.limit == origin.limit
    and @leaders.limit == origin.leader_limit
    and every source in @sources {
      source.server < origin.scores.size and source.scores == origin.scores[source.server]
    }
}

pub spec fn origin_of(firsts: [Summary]) -> Origin {
  Origin {
    scores: firsts.map(own => own.digest.scores),
    limit: firsts.first()?.digest.limit else 0,
    leader_limit: firsts.first()?.leaders.limit else 0,
  }
}

pub spec fn Summary.is_first_of(self, server: ServerId, origin: Origin) -> Bool {
  @comes_from(origin) and every id: ServerId { @covered.has(id) == (id == server) }
}

pub fn Summary.of(
  server: ServerId,
  scores: [Score],
  limit: SizeLimit,
  leader_limit: LeaderCount = 0,
) -> Summary {
  claim result.sources == [Source { server, scores }]
  claim result.digest.limit == limit and result.leaders.limit == leader_limit
  claim result.digest.scores == scores
  claim every id: ServerId { result.covered.has(id) == (id == server) }

  var own = Digest.of(scores, limit), covered = BitSet.new()
  own.compress()
  covered.add(server)
  leaders = Leaders.of(server, scores, leader_limit)
  Summary { digest: own, leaders, covered, sources: proof_only([Source { server, scores }]) }
}

pub spec fn Summary.is_merge_of(self, a: Summary, b: Summary) -> Bool {
  @sources == a.sources + b.sources
    and @digest.players == a.digest.players + b.digest.players
    and @digest.limit == min(a.digest.limit, b.digest.limit)
    and @leaders.limit == min(a.leaders.limit, b.leaders.limit)
    and every id: ServerId { @covered.has(id) == (a.covered.has(id) or b.covered.has(id)) }
}

// Returns none if the two have a server in common, since its players would count twice.
pub fn Summary.merge(self, other: Summary) -> Summary? {
  claim (result is none) == any id: ServerId { @covered.has(id) and other.covered.has(id) }
  claim if result is some(merged) { merged.is_merge_of(self, other) }

  if @covered.has_any(other.covered) { return none }
  var both = @digest.plus(other.digest), covered = @covered
  both.compress()
  covered.add_all(other.covered)
  leaders = @leaders.plus(other.leaders)
  Summary { digest: both, leaders, covered, sources: proof_only(@sources + other.sources) }
}

// The digest's bounds on a score's rank, narrowed by what the leaders show.
pub fn Summary.rank(self, score: Score) -> Bounds {
  spec truth = 1 + count_above(@digest.scores, score)
  claim @digest.rank(score).low <= result.low <= truth <= result.high <= @digest.rank(score).high
  claim result.high - result.low <= rank_slack(@digest.players, @digest.limit)
  claim if @leaders.last_score() is some(last) and score >= last {
    result.low == result.high
  } else {
    result.low == max(@digest.rank(score).low, @leaders.known() + 1)
      and result.high == @digest.rank(score).high
  }

  // From a player's side: anyone whose rank is within the number of leaders is told it exactly.
  claim if @digest.scores.has(score) and truth <= @leaders.limit { result.low == result.high }

  rough = @digest.rank(score)
  if @leaders.rank(score) is some(exact) { return Bounds { low: exact, high: exact } }

  // Every known player beats this score.
  Bounds { low: max(rough.low, @leaders.known() + 1), high: rough.high }
}

// The digest's bounds on a prize's cutoff, narrowed by what the leaders show.
pub fn Summary.cutoff(self, places: Int) -> Bounds? {
  claim (result is none) == (places < 1 or places > @digest.players)
  claim if result is some(range) {
    every score: Score {
      if is_cutoff(@digest.scores, places, score) { range.low <= score <= range.high }
    }
  }

  claim if result is some(range) {
    @digest.cutoff(places) is some(wide) and wide.low <= range.low <= range.high <= wide.high
  }

  claim if result is some(range) and @digest.cutoff(places) is some(wide) {
    if places <= @leaders.known() {
      range.low == range.high
    } else if @leaders.last_score() is some(lowest) {
      range.low == wide.low and range.high == min(wide.high, lowest - 1)
    } else {
      range == wide
    }
  }

  // From the payer's side: a prize with no more places than the number of leaders is never in
  // doubt.
  claim if result is some(range) and places <= @leaders.limit {
    range.low == range.high and is_cutoff(@digest.scores, places, range.low)
  }

  rough = try @digest.cutoff(places)
  if @leaders.score_in(places) is some(exact) { return Bounds { low: exact, high: exact } }

  // Every known player beats the one in the last place.
  last = @leaders.last_score() else return rough
  Bounds { low: rough.low, high: min(rough.high, last - 1) }
}
