import server/scenarios { CommandResult, run_command }
import ./command/helpers { number_before, printed, refusal, small_run }

with scenarios

// Runs the real main on a new simulated machine.
pub fn run_main(arguments: Str) -> CommandResult {
  var result = CommandResult {}
  scenarios.run(main, autostart: false, () => { result = run_command(arguments) })
  result
}

// Reads the options as main does, without running them.
fn accepted(arguments: Str) -> Options? {
  cli.parse<Options>("rank", arguments.words().list()) catch _ { return none }
}

test "only the questions that are asked are answered" {
  text = small_run("--score 999999")
  expect text.contains("Answer from servers 0-3\n  Covers servers 0-3: 100 players")
  expect text.ends_with("  999,999     1      100.00          1\n")
  expect not small_run("--prize 3").contains("Rank")
  expect small_run("").contains("Rank") and small_run("").contains("top 50%")
  expect small_run("--leaders 5 --board 0").contains("top 50%")
}

test "repeated questions are all answered, in the order that they're asked" {
  text = small_run("--score 999999 --prize 500 --score 0 --prize 200")
  expect text.lines().last_items(7).map(line => line.words().list().join(" ")) == [
    "Score Rank Percentile True rank",
    "999,999 1 100.00 1",
    "0 101 0.00 101",
    "",
    "Prize Places Cutoff score True cutoff",
    "top 500 500 too few players -",
    "top 200 200 too few players -",
  ]
}

test "the seed chooses both the faults and the scores" {
  (faults, answer) = small_run("--duplicates 50 --seed 7").cut_text("Answer")
  (other_faults, other_answer) = small_run("--duplicates 50 --seed 8").cut_text("Answer")
  expect faults != other_faults and answer != other_answer
}

test "a seed repeats its run, and faults don't change the scores" {
  expect small_run("--loss 40 --seed 7") == small_run("--loss 40 --seed 7")
  expect small_run("--loss 40 --seed 7") != small_run("--loss 40 --seed 8")
  expect small_run("--duplicates 50").cut_text("Answer").1 == small_run("").cut_text("Answer").1
}

test "every named crash happens, and random ones are added over a time that follows --delay" {
  named: List<Outage> = [Outage { first: 0, last: 1, at: 1s }, Outage { first: 5, last: 5, at: 0s }]
  options = Options {
    score: [],
    prize: [],
    crash: named,
    crashes: 20,
    restore: false,
    delay: 1h,
    trace: false,
  }

  var rng = random.new(1)
  chosen = options.faults(edit rng).crashes
  expect chosen.size == 23
  expect chosen[..3].map(crash => (crash.server, crash.at)) == [(0, 1s), (1, 1s), (5, 0s)]
  expect chosen.map(crash => crash.at).max() is some(latest) and 3h < latest <= 6h
}

test "--ranges is the exact size at which an answer starts to be folded" {
  players = each(2, 30, 2100)
  own = World.make_up(1, players, 1).summaries(players)
  unfolded = own[0].digest.range_count()
  command = "--servers 1 --players {players} --score 5 --ranges"
  expect number_before(printed("{command} {unfolded}"), "range") == unfolded
  expect number_before(printed("{command} {unfolded - 1}"), "range") < unfolded
}

test "--loss and --duplicates each set their own share of the messages" {
  (arguments, lost, duplicated) = each(("", 0, 0), ("--loss 100", 1, 0), ("--duplicates 100", 0, 1))
  text = small_run(arguments)
  sent = number_before(text, "sent")
  expect sent > 0
  expect number_before(text, "lost") == lost * sent
  expect number_before(text, "duplicated") == duplicated * sent
}

test "--tries sets how long a silent server is waited for" {
  (arguments, wait) = each(("--tries 1", 100ms), ("", 600ms), ("--tries 20", 2s))

  // Each of the other three servers is asked in turn.
  expect small_run("--loss 100 {arguments}").contains("was ready after {wait * 3}.")
}

test "a server can get 1,000 tries" {
  expect printed("--servers 2 --players 10 --crash 0 --tries 1000 --prize 1") == """
    Messages: 1,000 sent, 0 lost, 0 duplicated
    Crashed: server 0
    The last answer was ready after 100s.

    Answer from server 1
      Covers server 1: 5 players in 5 ranges
      Leaves out server 0

      Prize  Places  Cutoff score  True cutoff
      top 1       1       163,017      163,017

    """
}

const tries_refusal = "rank: --tries must be 1 to 1000 (see --help)\n"

test "a run is refused for its tries if and only if they're outside 1 to 1,000" (drawn: i128) {
  faults = each("", "--crash 5", "--servers 1", "--servers 2048 --crashes 9 --loss 100 --restore")
  for tries in [drawn, drawn % 2000, 0, 1, 1000, 1001] {
    arguments = "{faults} --tries {tries}"
    expected = if 1 <= tries <= 1000 { some(Int(tries)) } else { none }
    expect accepted(arguments).map(options => Int(options.tries)) == expected
    if expected is none { expect refusal(arguments) == tries_refusal }
  }
}

test "a --tries that's too large, too long or not a whole number is told the range" {
  arguments = each(
    "--servers 2 --players 10 --tries 1001",
    "--crash 5 --tries 1000000000",
    "--tries 99999999999999999999",
    "--tries -99999999999999999999",
    "--tries 1.5",
    "--tries forever",
  )

  expect refusal(arguments) == tries_refusal
}

test "--help gives the range of --tries" {
  help = printed("--help")
  expect help.lines().any(line => line.contains("--tries") and line.contains("(1 to 1000)"))
}

test "--delay can make messages too slow to be waited for" {
  expect small_run("--delay 1ms").contains("was ready after 4ms.")
  expect small_run("--delay 1h").count("Answer from server ") == 4
}

test "a trace shows the search for a substitute, and doesn't change the run" {
  faults = "--crash 2 --delay 1ms --tries 1"
  expect small_run("{faults} --trace")
    == [
      "     0ms  server 2 crashes",
      "     2ms  server 0 in round 1 merges the summary from server 1",
      "     2ms  server 1 in round 1 merges the summary from server 0",
      "   100ms  server 3 in round 1 has nobody left to ask, and moves on",
      "   101ms  server 1 in round 2 merges the summary from server 3",
      "   101ms  server 1 has its answer, which covers 3 servers",
      "   102ms  server 0 in round 2 hears nothing, and turns to server 3",
      "   102ms  server 3 in round 2 merges the summary from server 1",
      "   102ms  server 3 has its answer, which covers 3 servers",
      "   104ms  server 0 in round 2 merges the summary from server 3",
      "   104ms  server 0 has its answer, which covers 3 servers",
      small_run(faults),
    ].join("\n")
}

test "on a slow network, a server goes back to the only survivor in the other half" {
  faults = "--crash 17-31 --delay 90ms --tries 1 --seed 3"
  text = printed("--servers 32 --players 0 {faults} --trace")
  expect text.contains("server 0 in round 5 hears that server 16 is busy, and goes back to it\n")
  expect text.contains("server 0 in round 5 merges the summary from server 16\n")
}

test "an option that's out of range is refused" {
  (option, value) = each(
    ("--servers", "0"),
    ("--players", "-1"),
    ("--ranges", "0"),
    ("--ranges", "9223372036854775808"),
    ("--leaders", "-1"),
    ("--leaders", "9223372036854775808"),
    ("--board", "-1"),
    ("--board", "1"),
    ("--board", "9223372036854775808"),
    ("--score", "1000000"),
    ("--prize", "101%"),
    ("--crash", "64"),
    ("--crash", "3@soon"),
    ("--crashes", "65"),
    ("--loss", "101"),
    ("--duplicates", "101"),
    ("--delay", "0ms"),
  )

  expect refusal("{option} {value}").contains(option)
}

test "a run that's over a limit is refused, and told what the limit is" {
  servers = "--servers must be 1 to 4096"
  players = "--players must be 0 to 200000000"
  product = "must be at most 4096000, so lower --servers, --ranges or --leaders"
  (arguments, message) = each(
    ("--servers 4097 --players 0", servers),
    ("--servers 100000", servers),
    ("--servers 9223372036854775807 --crash 0-999999999999 --crashes 1", servers),
    ("--servers 9223372036854775808", servers),
    ("--players 200000001", players),
    ("--players 20000000000", players),
    ("--players 9223372036854775807", players),
    ("--players 9999999999999999999999999999999999999999", players),
    ("--servers 2049", product),
    ("--servers 4096 --players 1001 --ranges 1000000 --crash 1-4095 --tries 1", product),
    ("--servers 4096 --players 200000000 --ranges 9223372036854775807", product),
    ("--servers 2048 --leaders 1", product),
    ("--ranges 9223372036854775807 --leaders 9223372036854775807", product),
  )

  expect refusal(arguments).contains("{message} (see --help)")
}

test "a huge --ranges is fine for a few players, even with the most servers" {
  size = "--servers 4096 --players 1000 --ranges 9223372036854775807"
  expect printed("{size} --crash 1-4095 --tries 1 --score 999999") == """
    Messages: 4,095 sent, 0 lost, 0 duplicated
    Crashed: servers 1-4095
    The last answer was ready after 7.8s.

    Answer from server 0
      Covers server 0: 1 player in 1 range
      Leaves out servers 1-4095

        Score  Rank  Percentile  True rank
      999,999     1      100.00          1

    """
}

type Positive = Int where it >= 1

test "a run is refused for its size if and only if it's over a limit" (
  drawn_servers: Positive,
  drawn_players: Positive,
  drawn_ranges: Positive,
  drawn_leaders: Positive,
) {
  for servers in [drawn_servers, drawn_servers % 4096 + 1, 2048, 4096, 4097] {
    most = max(4_096_000 / servers, 1)
    for players in [drawn_players, 0, most, most + 1, 200_000_000, 200_000_001] {
      for ranges in [drawn_ranges, most, most + 1, Int.max_value()] {
        size = "--servers {servers} --players {players} --ranges {ranges}"
        room = max(most - min(ranges, players), 0)
        for leaders in [drawn_leaders, 0, room, room + 1, Int.max_value()] {
          fits = servers <= 4096
            and players <= 200_000_000
            and i128(servers) * (min(ranges, players) + min(leaders, players)) <= 4_096_000
          expect (accepted("{size} --leaders {leaders}") is not none) == fits
        }
      }
    }
  }
}
