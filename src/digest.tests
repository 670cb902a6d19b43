import random
import ./model { true_rank }

fn exactly(number: Int) -> Bounds { Bounds { low: number, high: number } }

test "equal scores share a rank" {
  digest = Digest.of([50, 70, 0, 70, max_score], 10)
  expect digest.rank(max_score) == exactly(1)
  expect digest.rank(70) == exactly(2)
  expect digest.rank(69) == exactly(4)
  expect digest.rank(0) == exactly(5)
}

test "any score is first when nobody has played" (score: Score) {
  expect Digest.of([], 10).rank(score) == exactly(1)
}

test "ranks are exact while nothing is folded" (scores: List<Score>, score: Score) {
  expect Digest.of(scores, 10).rank(score) == exactly(true_rank(scores, score))
}

fn compressed(scores: [Score], limit: SizeLimit) -> Digest {
  var digest = Digest.of(scores, limit)
  digest.compress()
  digest
}

// Half of them are bunched low, with many ties, and the rest are spread over every score.
fn lumpy_scores(seed: Int, count: Size) -> List<Score> {
  var rng = random.new(seed)
  List.filled_by(count, at => rng.between(0, if at % 2 == 0 { 40 } else { max_score }))
}

test "a crowded score keeps its own range, while four stragglers fold into the widest" {
  digest = compressed(List.filled(20, Score(500)) + [900_000, 900_001, 900_002, 900_003], 4)
  expect digest.players == 24 and digest.range_count() == 2
  expect digest.rank(500) == Bounds { low: 1, high: 5 }
  expect digest.rank(499) == Bounds { low: 21, high: 25 }
}

test "a digest that fits is left alone" (scores: List<Score>) {
  limit = scores.size + 1
  expect compressed(scores, limit).root == Digest.of(scores, limit).root
}

test "one range is enough for the two most distant scores" {
  digest = compressed([0, max_score], 1)
  expect digest.range_count() == 1
  expect digest.rank(5) == Bounds { low: 1, high: 3 }
}

test "a compressed digest fits, and still bounds every rank" (seed: Int, count: u8, room: u8) {
  scores = lumpy_scores(seed, count)
  digest = compressed(scores, Int(room) + 1)
  expect digest.range_count() <= Int(room) + 1
  expect digest.root.players_above(all_scores, -1).least == scores.size
  for score in scores {
    rank = digest.rank(score)
    expect rank.low <= true_rank(scores, score) <= rank.high
  }
}

// Lists each range's count, without the totals that the nodes keep.
fn counts_in(root: Tree, range: Span) -> List<(Span, Size)> {
  :node(count, lower, upper, _) = root else return []
  [(range, count)] + counts_in(lower, range.lower_half()) + counts_in(upper, range.upper_half())
}

test "a rank's bounds are what all of the ranges add up to" (seed: Int, count: u8, room: u8) {
  scores = lumpy_scores(seed, count / 4)
  limit = Int(room) % 64 + 1
  var digest = compressed(scores[..count / 8], limit).plus(compressed(scores[count / 8..], limit))
  digest.compress()
  counts = counts_in(digest.root, all_scores).filter(((_, held)) => held > 0)
  edges =
    counts.flat_map(((range, _)) => [range.start - 1, range.start, range.end - 2, range.end - 1])
  for score in edges.filter_map(edge => Score.of(edge)) {
    low = 1 + counts.sum(((range, held)) => if range.start > score { held } else { 0 })
    high = 1 + counts.sum(((range, held)) => if range.end - 1 > score { held } else { 0 })
    expect digest.rank(score) == Bounds { low, high }
  }
}

test "500 ranges rank 5,000 players to within 3%" {
  scores = lumpy_scores(1, 5000)
  digest = compressed(scores, 500)
  for score in scores[..200] {
    expect digest.rank(score).high - digest.rank(score).low <= 150
  }
}

test "adding exact digests is like digesting all their scores" (a: List<Score>, b: List<Score>) {
  expect Digest.of(a, 9).plus(Digest.of(b, 5)).root == Digest.of(a + b, 5).root
}

test "ranks stay bounded through many merges" (seed: u8, parts: List<u8>, room: u8) {
  var digest = Digest.of([], Int(room) + 1), scores = List<Score>()
  for at, count in parts.first_items(6) {
    more = lumpy_scores(Int(seed) + at, count / 4)
    digest = digest.plus(compressed(more, digest.limit))
    digest.compress()
    scores += more
  }

  expect digest.players == scores.size and digest.range_count() <= digest.limit
  for score in scores {
    rank = digest.rank(score)
    expect rank.low <= true_rank(scores, score) <= rank.high
  }
}

test "a cutoff is the score in the last prize place" {
  digest = Digest.of([50, 70, 0, 70, max_score], 10)
  expect digest.cutoff(1) == exactly(max_score)
  expect digest.cutoff(each(2, 3)) == exactly(70)
  expect digest.cutoff(5) == exactly(0)
  expect digest.cutoff(each(-1, 0, 6)) is none
}

test "a cutoff's range holds the true one, and only scores in doubt" (seed: Int, room: u8) {
  scores = lumpy_scores(seed, 60).sorted().reversed()
  digest = compressed(scores, Int(room) + 1)
  for places in [1, 2, 30, 31, 59, 60] {
    range = digest.cutoff(places) else panic("somebody is in each place")
    expect range.low <= scores[places - 1] <= range.high
    expect digest.rank(range.low).low <= places
    expect range.high == 0 or digest.rank(range.high - 1).high > places
  }
}
