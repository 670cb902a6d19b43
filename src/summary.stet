// What servers swap: a compressed digest, and the servers whose scores it covers.
import bitset { BitSet }
import ./digest { Digest, Score, SizeLimit }

pub type ServerId = Size

// One server's scores, as it first summarized them.
pub spec data Source { server: ServerId, scores: List<Score> }

// Only this module can make one, so these claims hold for whatever a server keeps or sends.
pub type Summary {
  pub readonly digest: Digest,
  pub readonly covered: BitSet,
  pub readonly sources: ProofOnly<List<Source>>,
}
  claim @digest.fits()
  claim @digest.scores == @sources.flat_map(source => source.scores)
  // It counts each server that it lists once, and no other server at all.
  claim every id: ServerId {
    @sources.count(source => source.server == id) == if @covered.has(id) { 1 } else { 0 }
  }

pub fn Summary.of(server: ServerId, scores: [Score], limit: SizeLimit) -> Summary {
  claim result.sources == [Source { server, scores }]
  claim result.digest.limit == limit

  var own = Digest.of(scores, limit), covered = BitSet.new()
  own.compress()
  covered.add(server)
  Summary { digest: own, covered, sources: proof_only([Source { server, scores }]) }
}

// Returns none if the two have a server in common, since its players would count twice.
pub fn Summary.merge(self, other: Summary) -> Summary? {
  claim (result is none) == any id: ServerId { @covered.has(id) and other.covered.has(id) }
  claim if result is some(merged) {
    merged.sources == @sources + other.sources
      and merged.digest.players == @digest.players + other.digest.players
      and merged.digest.limit == min(@digest.limit, other.digest.limit)
  }

  if @covered.has_any(other.covered) { return none }
  var both = @digest.plus(other.digest), covered = @covered
  both.compress()
  covered.add_all(other.covered)
  Summary { digest: both, covered, sources: proof_only(@sources + other.sources) }
}
