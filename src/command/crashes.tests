// Runs the command with --crash and --crashes.
import server/scenarios
import ./helpers { printed, refusal, small_run }

with scenarios

test "servers crash by name or at random" {
  expect small_run("--crash 1-2").contains("Answer from servers 0, 3\n  Covers servers 0, 3: 50")
  expect small_run("--crash 1@1s").contains("Answer from servers 0, 2-3\n  Covers servers 0-3: 100")
  expect small_run("--crashes 4").contains("No server is left")
}

test "random crashes come on top of a named rack" {
  text = printed("--players 0 --crash 0-31 --crashes 10 --trace")
  expect text.count(" crashes\n") == 42
}

test "a random crash doesn't spoil a named server's time" {
  text = printed("--servers 8 --players 80 --crash 3@10s --crashes 4 --trace")
  expect text.contains(" 10000ms  server 3 crashes\n") and text.count(" crashes\n") == 5
}

test "--crashes may take all that are left, and a server named twice counts once" {
  faults = "--crash 0-2 --crash 2-3 --crashes 4 --tries 1 --loss 100 --delay 1000h"
  expect printed("--servers 8 --players 0 {faults}") == """
    Messages: 28 sent, 28 lost, 0 duplicated
    Crashed: servers 0-7
    No server is left to answer.

    """
}

test "--crashes is refused if too few servers are left" {
  expect refusal("--servers 4 --players 8 --crash 0-2@1s --crashes 2").contains("--crashes")
}

type Small = Int where 0 <= it < 12
type Outages = List<(Small, Small, Small)> where it.size <= 4

test "named servers crash at their earliest times, and exactly --crashes others crash" (
  last_server: Small,
  outages: Outages,
  count: Small,
  seed: Int,
) {
  fleet = last_server + 1
  var arguments = "--servers {fleet} --players 0 --seed {seed}", earliest = Map<Int, Int>()
  for (start, more, time) in outages {
    first = start % fleet
    last = min(first + more % 4, last_server)
    ms = time * time * 10
    arguments.add(" --crash {first}-{last}@{ms}ms")
    for id in first..=last { earliest[id] = min(earliest.get(id) else ms, ms) }
  }

  left = fleet - earliest.size
  for others in [count % (left + 1), left] {
    text = printed("{arguments} --crashes {others} --trace")
    expect text.count(" crashes\n") == earliest.size + others
    for id, ms in earliest { expect text.contains(" {ms}ms  server {id} crashes\n") }
  }

  expect refusal("{arguments} --crashes {left + 1}").contains("--crashes")
}

test "a seed's random crashes stay the same when no server is named" {
  expect printed("--servers 8 --players 80 --crashes 2 --score 100000 --prize 3") == """
    Messages: 100 sent, 0 lost, 0 duplicated
    Crashed: servers 2, 6
    The last answer was ready after 767ms.

    Answer from servers 0-1, 3-5, 7
      Covers servers 0-5, 7: 70 players in 70 ranges
      Leaves out server 6

        Score  Rank      Percentile  True rank
      100,000    41  42.85 to 42.86         41

      Prize  Places  Cutoff score  True cutoff
      top 3       3       309,407      309,407

    """
}

test "a server that's named twice is listed once, and is covered if it passed its summary on" {
  fleet = "--servers 5 --players 0 --crash 1@50ms --crash 1@5ms --delay 1ms"
  expect printed("{fleet} --score 7 --prize 10%") == """
    Messages: 33 sent, 0 lost, 0 duplicated
    Crashed: server 1
    The last answer was ready after 606ms.

    Answer from servers 0, 2-4
      Covers servers 0-4: 0 players in 0 ranges

      Score  Rank  Percentile  True rank
          7     1           -          1

        Prize  Places     Cutoff score  True cutoff
      top 10%       0  too few players            -

    """
}

test "the last answer isn't that of a server which went on to crash" {
  text = printed("--servers 3 --players 9 --crash 1@1s --trace")
  expect text.contains(" 54ms  server 0 has its answer")
  expect text.contains(" 103ms  server 1 has its answer")
  expect text.contains("The last answer was ready after 54ms.")
}
