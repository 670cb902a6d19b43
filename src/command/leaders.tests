// Runs the command with --leaders and --board.
import server/scenarios
import ./helpers { printed, refusal, small_run }

with scenarios

test "leaders are counted in the Covers line, and change nothing else about a run" {
  (leaders, ending) = each(
    ("0", ""),
    ("1", ", with 1 leader"),
    ("30", ", with 30 leaders"),
    ("9223372036854775807", ", with 75 leaders"),
  )

  run = "--ranges 20 --crash 2 --loss 10 --duplicates 30 --prize 500 --trace"
  without = small_run(run)
  expect without.count(" ranges\n") == 1
  expect small_run("{run} --leaders {leaders}") == without.replace(" ranges\n", " ranges{ending}\n")
}

test "a player who ties with the last leader gets an exact place too" {
  questions = "--score 972144 --score 972143 --prize 2 --prize 3 --prize 4"
  expect printed("--servers 8 --players 400000 --seed 299 {questions} --leaders 2 --board 2") == """
    Messages: 50 sent, 0 lost, 0 duplicated
    Crashed: none
    The last answer was ready after 199ms.

    Answer from servers 0-7
      Covers servers 0-7: 400,000 players in 1,799 ranges, with 2 leaders

        Score      Rank       Percentile  True rank
      972,144         2  99.99 to 100.00          2
      972,143  4 to 510  99.87 to 100.00          4

      Prize  Places        Cutoff score  True cutoff
      top 2       2             972,144      972,144
      top 3       3             972,144      972,144
      top 4       4  750,000 to 972,143      961,447

      Rank    Score  Server
         1  976,332       4
         2  972,144       1
      Tied with the last: 1 more player

    """
}

test "the board may name a crashed server, but only if the answer covers it" {
  fleet = "--servers 8 --players 8000 --ranges 50 --crash 4 --crash 5@1300ms --duplicates 100"
  expect printed("{fleet} --prize 1 --prize 5 --leaders 5 --board 5") == """
    Messages: 152 sent, 0 lost, 152 duplicated
    Crashed: servers 4-5
    The last answer was ready after 701ms.

    Answer from servers 0-3, 6-7
      Covers servers 0-3, 5-7: 7,000 players in 43 ranges, with 5 leaders
      Leaves out server 4

      Prize  Places  Cutoff score  True cutoff
      top 1       1       799,853      799,853
      top 5       5       566,172      566,172

      Rank    Score  Server
         1  799,853       5
         2  653,660       5
         3  621,194       5
         4  572,438       2
         5  566,172       5

    """
}

test "each answer has its own board, which is left out if it's empty" {
  fleet = "--servers 3 --players 2 --ranges 1 --loss 100 --tries 1"
  expect printed("{fleet} --score 0 --prize 2 --leaders 5 --board 5") == """
    Messages: 6 sent, 6 lost, 0 duplicated
    Crashed: none
    The last answer was ready after 200ms.

    Answer from server 0
      Covers server 0: 1 player in 1 range, with 1 leader
      Leaves out servers 1-2

      Score  Rank  Percentile  True rank
          0     2        0.00          2

      Prize  Places     Cutoff score  True cutoff
      top 2       2  too few players            -

      Rank    Score  Server
         1  122,414       0

    Answer from server 1
      Covers server 1: 1 player in 1 range, with 1 leader
      Leaves out servers 0, 2

      Score  Rank  Percentile  True rank
          0     2        0.00          2

      Prize  Places     Cutoff score  True cutoff
      top 2       2  too few players            -

      Rank   Score  Server
         1  90,978       1

    Answer from server 2
      Covers server 2: 0 players in 0 ranges, with 0 leaders
      Leaves out servers 0-1

      Score  Rank  Percentile  True rank
          0     1           -          1

      Prize  Places     Cutoff score  True cutoff
      top 2       2  too few players            -

    """
}

test "a huge --leaders is fine for a few players, and --board is a question" {
  fleet = "--servers 4096 --players 500 --crash 1-4095 --tries 1"
  expect printed("{fleet} --leaders 9223372036854775807 --board 2") == """
    Messages: 4,095 sent, 0 lost, 0 duplicated
    Crashed: servers 1-4095
    The last answer was ready after 7.8s.

    Answer from server 0
      Covers server 0: 1 player in 1 range, with 1 leader
      Leaves out servers 1-4095

      Rank    Score  Server
         1  122,414       0

    """
}

test "--board may be as large as --leaders, and no larger" {
  expect refusal("--leaders 10 --board 11").contains("--board is more than --leaders")
  most = Int.max_value()
  expect small_run("--leaders {most} --board {most}") == small_run("--leaders 100 --board 100")
}
