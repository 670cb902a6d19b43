// Runs the command with --restore.
import server/scenarios
import ../network { Percent }
import ./helpers { heading_of, printed, servers_after }

with scenarios

test "a restored server's players count in the ranks and prizes" {
  fleet = "--servers 8 --players 400 --crash 5"
  expect printed("{fleet} --score 250000 --prize 10% --prize 400 --restore") == """
    Messages: 111 sent, 0 lost, 0 duplicated
    Crashed: server 5
    The last answer was ready after 784ms.

    Answer from servers 0-4, 6-7
      Covers servers 0-7: 400 players in 400 ranges
      From backup: server 5

        Score  Rank  Percentile  True rank
      250,000    19       95.50         19

        Prize  Places  Cutoff score  True cutoff
      top 10%      40       182,799      182,799
      top 400     400        10,309       10,309

    """
}

test "a crashed server that an answer already covers doesn't come from its backup" {
  fleet = "--servers 8 --players 800 --crash 5 --crash 2@45ms"
  expect printed("{fleet} --restore --score 250000 --prize 800 --prize 801") == """
    Messages: 98 sent, 0 lost, 0 duplicated
    Crashed: servers 2, 5
    The last answer was ready after 1.246s.

    Answer from servers 0-1, 3-4, 6-7
      Covers servers 0-7: 800 players in 799 ranges
      From backup: server 5

        Score  Rank  Percentile  True rank
      250,000    63       92.25         63

        Prize  Places     Cutoff score  True cutoff
      top 800     800            8,077        8,077
      top 801     801  too few players            -

    """
}

test "a restored server's players are on the board" {
  expect printed("--servers 8 --players 800 --crash 0 --leaders 10 --board 3 --restore") == """
    Messages: 108 sent, 0 lost, 0 duplicated
    Crashed: server 0
    The last answer was ready after 729ms.

    Answer from servers 1-7
      Covers servers 0-7: 800 players in 799 ranges, with 10 leaders
      From backup: server 0

      Rank    Score  Server
         1  481,411       0
         2  466,632       6
         3  438,743       0

    """
}

test "several restored servers are listed as elsewhere" {
  fleet = "--servers 11 --players 1000 --seed 7 --crash 0-2 --crash 6 --duplicates 20"
  expect printed("{fleet} --leaders 5 --board 5 --score 100000 --prize 1% --restore") == """
    Messages: 249 sent, 0 lost, 51 duplicated
    Crashed: servers 0-2, 6
    The last answer was ready after 1.923s.

    Answer from servers 3-5, 7-10
      Covers servers 0-10: 1,000 players in 999 ranges, with 5 leaders
      From backup: servers 0-2, 6

        Score  Rank  Percentile  True rank
      100,000   498       50.30        498

       Prize  Places  Cutoff score  True cutoff
      top 1%      10       443,475      443,475

      Rank    Score  Server
         1  802,435       7
         2  627,101       9
         3  620,311       6
         4  571,070       9
         5  532,889       0

    """
}

test "a restored answer is compressed to fit --ranges" {
  expect printed("--servers 2 --players 200000 --crash 1 --restore") == """
    Messages: 6 sent, 0 lost, 0 duplicated
    Crashed: server 1
    The last answer was ready after 600ms.

    Answer from server 0
      Covers servers 0-1: 200,000 players in 1,755 ranges
      From backup: server 1

        Score                Rank      Percentile  True rank
      500,000        733 to 1,221  99.39 to 99.64      1,221
      250,000    16,615 to 17,648  91.17 to 91.70     17,577
      100,000  111,297 to 112,272  43.86 to 44.36    111,923
       25,000  197,739 to 198,948    0.52 to 1.14    198,551

        Prize   Places        Cutoff score  True cutoff
       top 1%    2,000  437,500 to 468,749      448,970
      top 10%   20,000  237,304 to 242,186      239,029
      top 50%  100,000  109,375 to 110,350      109,672

    """
}

test "a server that stayed up isn't restored, even if an answer leaves it out" {
  fleet = "--servers 3 --players 30 --crash 2 --loss 100 --tries 1"
  expect printed("{fleet} --prize 50% --restore") == """
    Messages: 4 sent, 4 lost, 0 duplicated
    Crashed: server 2
    The last answer was ready after 200ms.

    Answer from server 0
      Covers servers 0, 2: 20 players in 20 ranges
      From backup: server 2
      Leaves out server 1

        Prize  Places  Cutoff score  True cutoff
      top 50%      10       122,414      122,414

    Answer from server 1
      Covers servers 1-2: 20 players in 20 ranges
      From backup: server 2
      Leaves out server 0

        Prize  Places  Cutoff score  True cutoff
      top 50%      10       142,435      142,435

    """
}

test "the trace shows an answer as it was before it was restored" {
  expect printed("--servers 2 --players 10 --crash 0 --trace --prize 1 --restore") == """
         0ms  server 0 crashes
       600ms  server 1 in round 1 has nobody left to ask, and moves on
       600ms  server 1 has its answer, which covers 1 server
    Messages: 6 sent, 0 lost, 0 duplicated
    Crashed: server 0
    The last answer was ready after 600ms.

    Answer from server 1
      Covers servers 0-1: 10 players in 10 ranges
      From backup: server 0

      Prize  Places  Cutoff score  True cutoff
      top 1       1       176,679      176,679

    """
}

test "with no crashes there's nothing to restore" {
  expect printed("--servers 4 --players 100 --score 100000 --restore") == """
    Messages: 18 sent, 0 lost, 0 duplicated
    Crashed: none
    The last answer was ready after 127ms.

    Answer from servers 0-3
      Covers servers 0-3: 100 players in 100 ranges

        Score  Rank  Percentile  True rank
      100,000    61       40.00         61

    """
}

test "backups give no answer if every server crashes" {
  expect printed("--servers 4 --players 100 --crash 0-3 --score 100000 --restore") == """
    Messages: 0 sent, 0 lost, 0 duplicated
    Crashed: servers 0-3
    No server is left to answer.

    """
}

test "answers that cover the same servers stay apart if their backups differ" {
  fleet = "--servers 4 --players 400 --ranges 40 --crash 3@1s --loss 30 --tries 2 --seed 4"
  expect printed("{fleet} --score 100000 --restore").cut_text("\n\n").1 == """
    Answer from servers 0, 2
      Covers servers 0-3: 400 players in 38 ranges
      From backup: server 3

        Score        Rank      Percentile  True rank
      100,000  110 to 184  54.25 to 72.75        154

    Answer from server 1
      Covers servers 0-3: 400 players in 37 ranges

        Score        Rank      Percentile  True rank
      100,000  106 to 186  53.75 to 73.75        154

    """
}

test "answers with different backups stay apart even if their tables are the same" {
  fleet = "--servers 4 --players 400 --ranges 40 --crash 3@1s --loss 30 --tries 2 --seed 4"
  expect printed("{fleet} --prize 10% --restore") == """
    Messages: 24 sent, 6 lost, 0 duplicated
    Crashed: server 3
    The last answer was ready after 236ms.

    Answer from servers 0, 2
      Covers servers 0-3: 400 players in 38 ranges
      From backup: server 3

        Prize  Places        Cutoff score  True cutoff
      top 10%      40  125,000 to 249,999      183,000

    Answer from server 1
      Covers servers 0-3: 400 players in 37 ranges

        Prize  Places        Cutoff score  True cutoff
      top 10%      40  125,000 to 249,999      183,000

    """
}

test "the answer that covers the most servers once it's restored comes first" {
  (flag, order) = each(("", [0, 2, 1]), ("--restore", [2, 0, 1]))
  fleet = "--servers 5 --players 0 --crash 3-4@1h --loss 50 --tries 1 --seed 11"
  text = printed("{fleet} {flag}")
  expect text.lines().flat_map(line => servers_after(line, "Answer from")) == order
}

type Small = Int where 0 <= it < 12

test "--restore adds the crashed servers to each survivor's answer, and leaves the run alone" (
  others: Small,
  count: Small,
  time: Small,
  loss: Percent,
  seed: Int,
) {
  ids = List.filled_by(others + 1, id => id)
  faults = "--crash 0@{time * 20}ms --crashes {count % ids.size} --loss {loss} --seed {seed}"
  command = "--servers {ids.size} --players 0 --tries 2 {faults} --trace"
  without = printed(command)
  text = printed("{command} --restore")
  expect text.cut_text("Answer from").0 == without.cut_text("Answer from").0
  crashed = servers_after(text, "Crashed:")
  expect crashed.size == 1 + count % ids.size and crashed.all(id => heading_of(text, id) == "")
  for survivor in ids.filter(id => not crashed.has(id)) {
    had = servers_after(heading_of(without, survivor), "Covers")
    covered = ids.filter(id => had.has(id) or crashed.has(id))
    heading = heading_of(text, survivor)
    expect servers_after(heading, "Covers") == covered
    expect servers_after(heading, "From backup:") == crashed.filter(id => not had.has(id))
    expect servers_after(heading, "Leaves out") == ids.filter(id => not covered.has(id))
  }
}
