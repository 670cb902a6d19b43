// Runs the command over a faulty network, and follows its retries and its trace.
import server/scenarios
import ./helpers { number_before, printed, small_run }

with scenarios

test "the seed chooses both the faults and the scores" {
  (faults, answer) = small_run("--duplicates 50 --seed 7").cut_text("Answer")
  (other_faults, other_answer) = small_run("--duplicates 50 --seed 8").cut_text("Answer")
  expect faults != other_faults and answer != other_answer
}

test "a seed repeats its run, and faults don't change the scores" {
  expect small_run("--loss 40 --seed 7") == small_run("--loss 40 --seed 7")
  expect small_run("--loss 40 --seed 7") != small_run("--loss 40 --seed 8")
  expect small_run("--duplicates 50").cut_text("Answer").1 == small_run("").cut_text("Answer").1
}

test "--loss and --duplicates each set their own share of the messages" {
  (arguments, lost, duplicated) = each(("", 0, 0), ("--loss 100", 1, 0), ("--duplicates 100", 0, 1))
  text = small_run(arguments)
  sent = number_before(text, "sent")
  expect sent > 0
  expect number_before(text, "lost") == lost * sent
  expect number_before(text, "duplicated") == duplicated * sent
}

test "--tries sets how long a silent server is waited for" {
  (arguments, wait) = each(("--tries 1", 100ms), ("", 600ms), ("--tries 20", 2s))

  // Each of the other three servers is asked in turn.
  expect small_run("--loss 100 {arguments}").contains("was ready after {wait * 3}.")
}

test "a server can get 1,000 tries" {
  expect printed("--servers 2 --players 10 --crash 0 --tries 1000 --prize 1") == """
    Messages: 1,000 sent, 0 lost, 0 duplicated
    Crashed: server 0
    The last answer was ready after 100s.

    Answer from server 1
      Covers server 1: 5 players in 5 ranges
      Leaves out server 0

      Prize  Places  Cutoff score  True cutoff
      top 1       1       163,017      163,017

    """
}

test "only the last --tries counts, so only it has to be in range" {
  expect printed("--servers 2 --players 10 --crash 0 --tries 5000 --tries 3 --prize 1") == """
    Messages: 3 sent, 0 lost, 0 duplicated
    Crashed: server 0
    The last answer was ready after 300ms.

    Answer from server 1
      Covers server 1: 5 players in 5 ranges
      Leaves out server 0

      Prize  Places  Cutoff score  True cutoff
      top 1       1       163,017      163,017

    """
}

test "--delay can make messages too slow to be waited for" {
  expect small_run("--delay 1ms").contains("was ready after 4ms.")
  expect small_run("--delay 1h").count("Answer from server ") == 4
}

test "a trace shows the search for a substitute, and doesn't change the run" {
  faults = "--crash 2 --delay 1ms --tries 1"
  expect small_run("{faults} --trace")
    == [
      "     0ms  server 2 crashes",
      "     2ms  server 0 in round 1 merges the summary from server 1",
      "     2ms  server 1 in round 1 merges the summary from server 0",
      "   100ms  server 3 in round 1 has nobody left to ask, and moves on",
      "   101ms  server 1 in round 2 merges the summary from server 3",
      "   101ms  server 1 has its answer, which covers 3 servers",
      "   102ms  server 0 in round 2 hears nothing, and turns to server 3",
      "   102ms  server 3 in round 2 merges the summary from server 1",
      "   102ms  server 3 has its answer, which covers 3 servers",
      "   104ms  server 0 in round 2 merges the summary from server 3",
      "   104ms  server 0 has its answer, which covers 3 servers",
      small_run(faults),
    ].join("\n")
}

test "on a slow network, a server goes back to the only survivor in the other half" {
  faults = "--crash 17-31 --delay 90ms --tries 1 --seed 3"
  text = printed("--servers 32 --players 0 {faults} --trace")
  expect text.contains("server 0 in round 5 hears that server 16 is busy, and goes back to it\n")
  expect text.contains("server 0 in round 5 merges the summary from server 16\n")
}

test "on a slow network, one server goes back to a busy partner and another gives up" {
  fleet = "--servers 4 --players 8 --crash 3 --delay 90ms --tries 1 --seed 28"
  expect printed("{fleet} --trace --prize 1") == """
         0ms  server 3 crashes
        15ms  server 0 in round 1 merges the summary from server 1
       100ms  server 1 in round 1 has nobody left to ask, and moves on
       100ms  server 2 in round 1 has nobody left to ask, and moves on
       115ms  server 0 in round 2 hears nothing, and turns to server 3
       131ms  server 0 in round 2 hears that server 2 is busy, and goes back to it
       157ms  server 0 in round 2 merges the summary from server 2
       157ms  server 0 has its answer, which covers 3 servers
       171ms  server 2 in round 2 merges the summary from server 0
       171ms  server 2 has its answer, which covers 3 servers
       200ms  server 1 in round 2 hears nothing, and turns to server 2
       300ms  server 1 in round 2 has nobody left to ask, and moves on
       300ms  server 1 has its answer, which covers 1 server
    Messages: 14 sent, 0 lost, 0 duplicated
    Crashed: server 3
    The last answer was ready after 300ms.

    Answer from servers 0, 2
      Covers servers 0-2: 6 players in 6 ranges
      Leaves out server 3

      Prize  Places  Cutoff score  True cutoff
      top 1       1       298,644      298,644

    Answer from server 1
      Covers server 1: 2 players in 2 ranges
      Leaves out servers 0, 2-3

      Prize  Places  Cutoff score  True cutoff
      top 1       1        93,994       93,994

    """
}
