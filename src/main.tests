// Tests how main reads its options. The tests of whole runs are in command/, by subject.
import server/scenarios { CommandResult, run_command }
import ./command/helpers { printed, refusal }

with scenarios

// Runs the real main on a new simulated machine.
pub fn run_main(arguments: Str) -> CommandResult {
  var result = CommandResult {}
  scenarios.run(main, autostart: false, () => { result = run_command(arguments) })
  result
}

// Reads the options as main does, without running them.
fn accepted(arguments: Str) -> Options? {
  cli.parse<Options>("rank", arguments.words().list()) catch _ { return none }
}

test "every named crash happens, and random ones are added over a time that follows --delay" {
  named: List<Outage> = [Outage { first: 0, last: 1, at: 1s }, Outage { first: 5, last: 5, at: 0s }]
  options = Options {
    score: [],
    prize: [],
    crash: named,
    crashes: 20,
    restore: false,
    delay: 1h,
    trace: false,
  }

  var rng = random.new(1)
  chosen = options.faults(edit rng).crashes
  expect chosen.size == 23
  expect chosen[..3].map(crash => (crash.server, crash.at)) == [(0, 1s), (1, 1s), (5, 0s)]
  expect chosen.map(crash => crash.at).max() is some(latest) and 3h < latest <= 6h
}

const tries_refusal = "rank: --tries must be 1 to 1000 (see --help)\n"

test "a run is refused for its tries if and only if they're outside 1 to 1,000" (drawn: i128) {
  faults = each("", "--crash 5", "--servers 1", "--servers 2048 --crashes 9 --loss 100 --restore")
  for tries in [drawn, drawn % 2000, 0, 1, 1000, 1001] {
    arguments = "{faults} --tries {tries}"
    expected = if 1 <= tries <= 1000 { some(Int(tries)) } else { none }
    expect accepted(arguments).map(options => Int(options.tries)) == expected
    if expected is none { expect refusal(arguments) == tries_refusal }
  }
}

test "a --tries that's too large, too long or not a whole number is told the range" {
  arguments = each(
    "--servers 2 --players 10 --tries 1001",
    "--crash 5 --tries 1000000000",
    "--tries 99999999999999999999",
    "--tries -99999999999999999999",
    "--tries 1.5",
    "--tries forever",
  )

  expect refusal(arguments) == tries_refusal
}

test "--help gives the range of --tries" {
  help = printed("--help")
  expect help.lines().any(line => line.contains("--tries") and line.contains("(1 to 1000)"))
}

test "an option that's out of range is refused" {
  (option, value) = each(
    ("--servers", "0"),
    ("--players", "-1"),
    ("--ranges", "0"),
    ("--ranges", "9223372036854775808"),
    ("--leaders", "-1"),
    ("--leaders", "9223372036854775808"),
    ("--board", "-1"),
    ("--board", "1"),
    ("--board", "9223372036854775808"),
    ("--score", "1000000"),
    ("--prize", "101%"),
    ("--crash", "64"),
    ("--crash", "3@soon"),
    ("--crashes", "65"),
    ("--loss", "101"),
    ("--duplicates", "101"),
    ("--delay", "0ms"),
  )

  expect refusal("{option} {value}").contains(option)
}

test "a run that's over a limit is refused, and told what the limit is" {
  servers = "--servers must be 1 to 4096"
  players = "--players must be 0 to 200000000"
  product = "must be at most 4096000, so lower --servers, --ranges or --leaders"
  (arguments, message) = each(
    ("--servers 4097 --players 0", servers),
    ("--servers 100000", servers),
    ("--servers 9223372036854775807 --crash 0-999999999999 --crashes 1", servers),
    ("--servers 9223372036854775808", servers),
    ("--servers 99999999999999999999", servers),
    ("--players 200000001", players),
    ("--players 20000000000", players),
    ("--players 9223372036854775807", players),
    ("--players 9999999999999999999999999999999999999999", players),
    ("--servers 2049", product),
    ("--servers 4096 --players 1001 --ranges 1000000 --crash 1-4095 --tries 1", product),
    ("--servers 4096 --players 200000000 --ranges 9223372036854775807", product),
    ("--servers 2048 --leaders 1", product),
    ("--ranges 9223372036854775807 --leaders 9223372036854775807", product),
  )

  expect refusal(arguments).contains("{message} (see --help)")
}

test "the limit on ranges and leaders that a refusal gives is the one that's enforced" {
  expect refusal("--servers 2049").contains("at most {max_ranges_and_leaders},")
}

type Positive = Int where it >= 1

test "a run is refused for its size if and only if it's over a limit" (
  drawn_servers: Positive,
  drawn_players: Positive,
  drawn_ranges: Positive,
  drawn_leaders: Positive,
) {
  for servers in [drawn_servers, drawn_servers % 4096 + 1, 2048, 4096, 4097] {
    most = max(4_096_000 / servers, 1)
    for players in [drawn_players, 0, most, most + 1, 200_000_000, 200_000_001] {
      for ranges in [drawn_ranges, most, most + 1, Int.max_value()] {
        size = "--servers {servers} --players {players} --ranges {ranges}"
        room = max(most - min(ranges, players), 0)
        for leaders in [drawn_leaders, 0, room, room + 1, Int.max_value()] {
          fits = servers <= 4096
            and players <= 200_000_000
            and i128(servers) * (min(ranges, players) + min(leaders, players)) <= 4_096_000
          expect (accepted("{size} --leaders {leaders}") is not none) == fits
        }
      }
    }
  }
}
