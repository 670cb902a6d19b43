// Runs the command with scores and prizes to look up, in summaries of different sizes.
import server/scenarios
import ../world { World }
import ./helpers { number_before, printed, small_run }

with scenarios

test "only the questions that are asked are answered" {
  text = small_run("--score 999999")
  expect text.contains("Answer from servers 0-3\n  Covers servers 0-3: 100 players")
  expect text.ends_with("  999,999     1      100.00          1\n")
  expect not small_run("--prize 3").contains("Rank")
  expect small_run("").contains("Rank") and small_run("").contains("top 50%")
  expect small_run("--leaders 5 --board 0").contains("top 50%")
}

test "repeated questions are all answered, in the order that they're asked" {
  text = small_run("--score 999999 --prize 500 --score 0 --prize 200")
  expect text.lines().last_items(7).map(line => line.words().list().join(" ")) == [
    "Score Rank Percentile True rank",
    "999,999 1 100.00 1",
    "0 101 0.00 101",
    "",
    "Prize Places Cutoff score True cutoff",
    "top 500 500 too few players -",
    "top 200 200 too few players -",
  ]
}

test "--ranges is the exact size at which an answer starts to be folded" {
  players = each(2, 30, 2100)
  own = World.make_up(1, players, 1).summaries(players)
  unfolded = own[0].digest.range_count()
  command = "--servers 1 --players {players} --score 5 --ranges"
  expect number_before(printed("{command} {unfolded}"), "range") == unfolded
  expect number_before(printed("{command} {unfolded - 1}"), "range") < unfolded
}

test "a huge --ranges is fine for a few players, even with the most servers" {
  size = "--servers 4096 --players 1000 --ranges 9223372036854775807"
  expect printed("{size} --crash 1-4095 --tries 1 --score 999999") == """
    Messages: 4,095 sent, 0 lost, 0 duplicated
    Crashed: servers 1-4095
    The last answer was ready after 7.8s.

    Answer from server 0
      Covers server 0: 1 player in 1 range
      Leaves out servers 1-4095

        Score  Rank  Percentile  True rank
      999,999     1      100.00          1

    """
}

test "a long table's true ranks and cutoffs leave out a server that the answer leaves out" {
  fleet = "--servers 64 --players 6400 --ranges 200 --crash 9"
  prizes = List.filled_by(50, at => "--prize {2 * (at + 1)}%").join(" ")
  expect printed("{fleet} --score 0 --score 100000 --score 999999 {prizes}") == """
    Messages: 1,509 sent, 0 lost, 0 duplicated
    Crashed: server 9
    The last answer was ready after 882ms.

    Answer from servers 0-8, 10-63
      Covers servers 0-8, 10-63: 6,300 players in 167 ranges
      Leaves out server 9

        Score            Rank      Percentile  True rank
            0  6,113 to 6,301    0.00 to 2.99      6,301
      100,000  2,966 to 3,280  47.95 to 52.94      3,143
      999,999               1          100.00          1

         Prize  Places        Cutoff score  True cutoff
        top 2%     126  312,500 to 499,999      361,835
        top 4%     252  281,250 to 374,999      309,759
        top 6%     378  250,000 to 312,499      276,424
        top 8%     504  242,187 to 281,249      251,259
       top 10%     630  218,750 to 249,999      233,866
       top 12%     756  203,125 to 234,374      217,127
       top 14%     882  191,406 to 218,749      204,581
       top 16%   1,008  187,500 to 203,124      193,750
       top 18%   1,134  175,781 to 191,405      182,941
       top 20%   1,260  167,968 to 187,499      175,146
       top 22%   1,386  160,156 to 175,780      168,248
       top 24%   1,512  156,250 to 171,874      161,754
       top 26%   1,638  144,531 to 160,155      155,290
       top 28%   1,764  140,625 to 156,249      148,034
       top 30%   1,890  132,812 to 148,436      141,455
       top 32%   2,016  128,906 to 140,624      135,911
       top 34%   2,142  125,000 to 132,811      130,578
       top 36%   2,268  123,046 to 128,905      126,044
       top 38%   2,394  117,187 to 124,999      121,564
       top 40%   2,520  113,281 to 124,999      117,844
       top 42%   2,646  109,375 to 119,139      113,788
       top 44%   2,772  105,468 to 115,233      110,377
       top 46%   2,898  101,562 to 109,374      106,281
       top 48%   3,024   99,609 to 107,420      103,071
       top 50%   3,150   95,703 to 103,514       99,771
       top 52%   3,276   93,750 to 101,561       96,390
       top 54%   3,402    87,890 to 97,655       93,197
       top 56%   3,528    85,937 to 93,749       89,893
       top 58%   3,654    82,031 to 91,795       86,646
       top 60%   3,780    80,078 to 87,889       83,857
       top 62%   3,906    76,171 to 85,936       81,251
       top 64%   4,032    74,218 to 82,030       78,208
       top 66%   4,158    70,312 to 78,124       75,008
       top 68%   4,284    68,359 to 75,193       72,309
       top 70%   4,410    62,500 to 72,264       69,673
       top 72%   4,536    62,500 to 70,311       66,816
       top 74%   4,662    60,546 to 66,405       63,754
       top 76%   4,788    56,640 to 62,499       61,110
       top 78%   4,914    54,687 to 62,499       58,463
       top 80%   5,040    50,781 to 58,592       55,357
       top 82%   5,166    48,828 to 54,686       52,734
       top 84%   5,292    46,875 to 52,733       50,166
       top 86%   5,418    42,968 to 50,780       47,114
       top 88%   5,544    39,062 to 46,874       44,161
       top 90%   5,670    37,109 to 44,920       41,046
       top 92%   5,796    31,250 to 41,014       37,783
       top 94%   5,922    29,296 to 39,061       34,658
       top 96%   6,048    15,625 to 33,202       29,998
       top 98%   6,174         0 to 31,249       24,489
      top 100%   6,300         0 to 23,436        7,565

    """
}
