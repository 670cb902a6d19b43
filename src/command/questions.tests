// Runs the command with scores and prizes to look up, in summaries of different sizes.
import server/scenarios
import ../world { World }
import ./helpers { number_before, printed, small_run }

with scenarios

test "only the questions that are asked are answered" {
  text = small_run("--score 999999")
  expect text.contains("Answer from servers 0-3\n  Covers servers 0-3: 100 players")
  expect text.ends_with("  999,999     1      100.00          1\n")
  expect not small_run("--prize 3").contains("Rank")
  expect small_run("").contains("Rank") and small_run("").contains("top 50%")
  expect small_run("--leaders 5 --board 0").contains("top 50%")
}

test "repeated questions are all answered, in the order that they're asked" {
  text = small_run("--score 999999 --prize 500 --score 0 --prize 200")
  expect text.lines().last_items(7).map(line => line.words().list().join(" ")) == [
    "Score Rank Percentile True rank",
    "999,999 1 100.00 1",
    "0 101 0.00 101",
    "",
    "Prize Places Cutoff score True cutoff",
    "top 500 500 too few players -",
    "top 200 200 too few players -",
  ]
}

test "--ranges is the exact size at which an answer starts to be folded" {
  players = each(2, 30, 2100)
  own = World.make_up(1, players, 1).summaries(players)
  unfolded = own[0].digest.range_count()
  command = "--servers 1 --players {players} --score 5 --ranges"
  expect number_before(printed("{command} {unfolded}"), "range") == unfolded
  expect number_before(printed("{command} {unfolded - 1}"), "range") < unfolded
}

test "a huge --ranges is fine for a few players, even with the most servers" {
  size = "--servers 4096 --players 1000 --ranges 9223372036854775807"
  expect printed("{size} --crash 1-4095 --tries 1 --score 999999") == """
    Messages: 4,095 sent, 0 lost, 0 duplicated
    Crashed: servers 1-4095
    The last answer was ready after 7.8s.

    Answer from server 0
      Covers server 0: 1 player in 1 range
      Leaves out servers 1-4095

        Score  Rank  Percentile  True rank
      999,999     1      100.00          1

    """
}
