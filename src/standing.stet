// Percentiles and prizes, in the terms that players see.
import ./digest { Bounds, Score, count_above, rank_slack }
import ./summary { Summary }

part proofs/standing

// Shares of the players are in hundredths of a percent. The claims write 10_000 for themselves, so
// that a slip here can't change them too.
const everyone = 10_000

pub type Share = Int where 1 <= it <= everyone
pub type Places = Size where it >= 1
pub type Prize = top_places(Places) | top_share(Share)

// Bounds the share of the players who don't beat this score. Returns none if there are no players.
pub fn percentile(answer: Summary, score: Score) -> Bounds? {
  claim (result is none) == (answer.digest.players == 0)
  claim if result is some(share) {
    spec not_ahead = answer.digest.scores.size - count_above(answer.digest.scores, score)
    share.low * answer.digest.scores.size
      <= 10_000 * not_ahead
      <= share.high * answer.digest.scores.size
  }

  claim if result is some(share) { 0 <= share.low and share.high <= 10_000 }

  // Each bound is what a rank bound works out to, rounded outward by less than a hundredth.
  claim if result is some(share) {
    (share.low + 1) * answer.digest.players
        > 10_000 * (answer.digest.players + 1 - answer.rank(score).high)
      and (share.high - 1) * answer.digest.players
        < 10_000 * (answer.digest.players + 1 - answer.rank(score).low)
  }

  // So apart from that rounding, they're at most `rank_slack` apart, which is 80 / limit of the
  // players.
  claim if result is some(share) {
    (share.high - share.low - 2) * answer.digest.limit < 80 * 10_000
  }

  players = answer.digest.players
  if players == 0 { return none }
  rank = answer.rank(score)
  proof shares_stay_close(
    players + 1 - rank.high,
    players + 1 - rank.low,
    players,
    answer.digest.limit,
  )

  // Rounding outward keeps the true share inside.
  Bounds {
    low: everyone * (players + 1 - rank.high) / players,
    high: (everyone * (players + 1 - rank.low)).ceil_div(players),
  }
}

// A share is rounded up to whole places, so that even a small field has a winner.
pub fn Prize.places(self, players: Size) -> Int {
  claim if self is :top_places(places) { result == places }

  // It's the fewest places that hold that share of the players.
  claim if self is :top_share(share) { 10_000 * (result - 1) < players * share <= 10_000 * result }

  // If anyone plays, a share always has a winner, and never more places than players.
  claim if self is :top_share(_) and players > 0 { 1 <= result <= players }

  match self {
    :top_places(places) => places
    :top_share(share) => (players * share).ceil_div(everyone)
  }
}

pub Prize is Shown {
  fn text(self) -> Text {
    match self {
      :top_places(places) => "{places}"
      :top_share(share) => "{percent_text(share).without_trailing_zeros()}%"
    }
  }
}

pub Prize is FromText {
  misfit = "must be a number of places, or a share from 0.01% to 100%"

  fn read(text: Str) -> Prize? {
    number = text.strip_suffix("%") else return :top_places(try Places.of(try text.to_int()))
    percent = try DecimalPercent.read(number)
    :top_share(try Share.of(percent.units))
  }
}

// A share as people write it, such as 0.25. Its units are hundredths of a percent.
type DecimalPercent = Decimal(2)

pub fn percent_text(hundredths: Int) -> Text { DecimalPercent.units(hundredths).text() }
