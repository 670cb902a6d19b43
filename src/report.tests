import random
import ./groups { answered }
import ./network { Crash, Faults }

test servers {
  [3]                => "server 3"
  [0, 1]             => "servers 0-1"
  [0, 1, 2, 5, 7, 8] => "servers 0-2, 5, 7-8"
}

fn report_of(players: Size, faults: Faults) -> Text {
  world = World.make_up(3, players, 1)
  outcome = network.run_unwatched(world.summaries(40), 2, faults, random.new(1))
  questions = Questions { scores: [100_000], prizes: [:top_share(1000), :top_places(500)] }
  overview(outcome) + answers(groups.to_report(outcome.fates, restore: false), world, questions)
}

test "an answer shows its bounds beside the truth, and what it leaves out" {
  expect report_of(300, Faults { crashes: [Crash { server: 1, at: 0s }] }) == """
    Messages: 8 sent, 0 lost, 0 duplicated
    Crashed: server 1
    The last answer was ready after 239ms.

    Answer from servers 0, 2
      Covers servers 0, 2: 200 players in 38 ranges
      Leaves out server 1

        Score        Rank      Percentile  True rank
      100,000  111 to 150  25.50 to 45.00        131

        Prize  Places        Cutoff score  True cutoff
      top 10%      20  234,375 to 312,499      244,481
      top 500     500     too few players            -

    """
}

test "the overview gives the time at which the last survivor was seen to finish" (
  crash_times: [u8?; 5],
  loss: network.Percent,
  seed: Int,
) {
  crashes = ids(5).filter_map(id => Crash { server: id, at: 10ms * Int(try crash_times[id]) })
  firsts = World.make_up(5, 0, 1).summaries(1)
  var finishes = List<Duration>()
  outcome = network.run(firsts, 2, Faults { crashes, loss }, random.new(seed), (at, id, seen) => {
    if seen is :finished(_) and crash_times[id] is none { finishes.push(at) }
  })

  expect overview(outcome).ends_with(match finishes.max() {
    some(last) => "\nThe last answer was ready after {last}.\n"
    none => "\nNo server is left to answer.\n"
  })
}

test "servers with different coverage give separate answers" {
  text = report_of(300, Faults { loss: 100 })
  for id in 0..3 {
    expect text.contains("Answer from server {id}\n  Covers server {id}: 100 players")
  }
}

test "each answer is printed once, and the one that covers the most servers comes first" {
  world = World.make_up(5, 50, 1)
  coverages: List<List<ServerId>> = [[0, 1], [1], [2, 3, 4], [2, 3], [2, 3, 4]]
  fates = coverages.map(covered => answered(world, covered))
  found = groups.to_report(fates, restore: false)
  expect answers(found, world, Questions { scores: [], prizes: [] }) == """

    Answer from servers 2, 4
      Covers servers 2-4: 30 players in 30 ranges
      Leaves out servers 0-1

    Answer from server 0
      Covers servers 0-1: 20 players in 20 ranges
      Leaves out servers 2-4

    Answer from server 3
      Covers servers 2-3: 20 players in 20 ranges
      Leaves out servers 0-1, 4

    Answer from server 1
      Covers server 1: 10 players in 10 ranges
      Leaves out servers 0, 2-4

    """
}

test "with no players there's a rank, but no percentile or cutoff" {
  lines = report_of(0, Faults {}).lines().map(line => line.words().list().join(" "))
  expect lines.has("100,000 1 - 1") and lines.has("top 10% 0 too few players -")
}

test "with no survivors there's no answer" {
  crashes = ids(3).map(id => Crash { server: id, at: 1h })
  expect report_of(9, Faults { crashes }).ends_with("servers 0-2\nNo server is left to answer.\n")
}

test "equal scores share a rank on the board, and ties are counted whether or not they lead" {
  leaders = Leaders.of(1234, [70, 70, 90], 6).plus(Leaders.of(0, List.filled(1002, Score(50)), 6))
  expect board(leaders.first(4)) == """

      Rank  Score  Server
         1     90    1234
         2     70    1234
         2     70    1234
         4     50       0
      Tied with the last: 1,001 more players

    """

  expect board(leaders.first(2)).ends_with("1234\n  Tied with the last: 1 more player\n")
  expect board(leaders.first(3)).ends_with("1234\n")
  expect board(leaders.first(0)) == ""
}
