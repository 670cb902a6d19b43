part of standing

// Counts that are as close as a digest's ranks are still close as shares of the players.
proof fn shares_stay_close(fewest: Int, most: Int, players: Int, limit: Int) {
  require 0 <= fewest <= most, players >= 1, limit >= 1
  require most - fewest <= rank_slack(players, limit)

  spec gap = (10_000 * most).ceil_div(players) - 10_000 * fewest / players - 2
  claim gap * limit < 80 * 10_000
}
