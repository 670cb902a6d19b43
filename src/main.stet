// The command: it makes up a world, runs its servers over a faulty network, and prints the answers.
import cli
import io
import random
import ./crashes { Outage, unnamed }
import ./digest { Score, SizeLimit }
import ./groups
import ./leaders { LeaderCount }
import ./network { Delay, Faults, Percent }
import ./report { Questions }
import ./standing { Prize }
import ./summary { Summary, origin_of }
import ./world { World }

// One process holds every server's scores and summaries, so the command limits the size of a run.
// The other modules work for any size.
const max_servers = 4096
const max_players = 200_000_000

// Options' refusal spells this number out, since the message of a `where` can't use a constant. A
// test checks that the two agree.
const max_ranges_and_leaders = 4_096_000

// Every try at a crashed server is simulated, so tries cost real time.
const max_tries = 1000

type ServerCount = Int where 1 <= it <= max_servers
type PlayerCount = Int where 0 <= it <= max_players
type TryCount = Int where 1 <= it <= max_tries

// Simulates game servers that merge score summaries, and prints the standings that they can tell.
data Options {
  servers: ServerCount = 64,         // how many servers there are, numbered from 0
  players: PlayerCount = 2_000_000,  // how many players they have between them
  ranges: SizeLimit = 2000,          // the most score ranges in a summary
  leaders: LeaderCount = 0,          // give exact places to this many of the best players
  score: List<Score>,                // rank this score
  prize: List<Prize>,                // find the cutoff for the top 100, or the top 1%
  board: LeaderCount = 0,            // list this many leaders and their servers, up to --leaders
  crash: List<Outage>,               // crash these servers, as in 3, 3@50ms or 8-15@120ms
  crashes: Size = 0,                 // crash this many at random, on top of the named ones
  restore: Bool,                     // add the crashed servers' backups to each answer at the end
  loss: Percent = 0,                 // the percentage of messages that are lost
  duplicates: Percent = 0,           // the percentage of messages that arrive twice
  delay: Delay = 40ms,               // the longest that a message takes
  tries: TryCount = 6,               // how many requests, 100ms apart, a silent server gets
  seed: Int = 1,                     // the same seed gives the same scores and faults
  trace: Bool,                       // print what each server does as it happens
}
  where servers * (min(ranges, players) + min(leaders, players)) <= max_ranges_and_leaders,
    "--servers * (min(--ranges, --players) + min(--leaders, --players)) must be at most 4096000, so lower --servers, --ranges or --leaders",
    board <= leaders, "--board is more than --leaders",
    crashes <= servers, "--crashes is more than --servers",
    crash.all(outage => outage.last < servers), "--crash names a server that doesn't exist",
    crashes <= unnamed(crash, servers).size,
    "--crashes is more than the servers that no --crash names"

Options is cli.Cli {
  prize as "--prize TOP",
  crash as "--crash SERVERS",
  loss as "--loss PERCENT",
  duplicates as "--duplicates PERCENT"
}

fn Options.questions(self) -> Questions {
  if not @score.is_empty() or not @prize.is_empty() or @board > 0 {
    return Questions { scores: @score, prizes: @prize, board: @board }
  }

  Questions {
    scores: [500_000, 250_000, 100_000, 25_000],
    prizes: [:top_share(100), :top_share(1000), :top_share(5000)],
  }
}

fn Options.faults(self, edit rng: random.Rng) -> Faults {
  claim crashes.are_as_asked(result.crashes, @crash, @crashes)

  named = @crash.flat_map(outage => outage.crashes())
  drawn = crashes.at_random(@crashes, @crash, @servers, @delay, edit rng)
  proof crashes.stay_apart(@crash, named, drawn)
  Faults { crashes: named + drawn, loss: @loss, duplicates: @duplicates, max_delay: @delay }
}

fn simulate_fleet(options: Options) -> Text {
  claim before World.make_up(fleet, players, _) { options.is_within_limits(fleet, players) }
  claim before network.run(firsts, tries, chosen, _, _) { options.asks_for(firsts, tries, chosen) }
  claim before report.coverage(answer, _, _) {
    any network.run(_, _, chosen, _, _) returned _ { options.may_report(answer, chosen) }
  }

  made_up = World.make_up(options.servers, options.players, options.seed)
  var rng = random.stream(options.seed, 1)
  faults = options.faults(edit rng)
  summaries = made_up.summaries(options.ranges, options.leaders)
  outcome = network.run(summaries, options.tries, faults, rng, (at, id, sighting) => {
    if options.trace { Console.print(report.trace_line(at, id, sighting)) }
  })

  found = groups.to_report(outcome.fates, options.restore)
  report.overview(outcome) + report.answers(found, made_up, options.questions())
}

// No scores are made up for a run that's too large, or whose tries are out of range. The limits are
// written out again here, so that a slip in a constant can't change the claim too.
spec fn Options.is_within_limits(self, fleet: Int, players: Int) -> Bool {
  fleet <= 4096
    and players <= 200_000_000
    and fleet * (min(@ranges, players) + min(@leaders, players)) <= 4_096_000
    and 1 <= @tries <= 1000
}

// The run is the one that was asked for.
spec fn Options.asks_for(self, firsts: [Summary], tries: Int, chosen: Faults) -> Bool {
  firsts.size == @servers
    and origin_of(firsts).limit == @ranges
    and origin_of(firsts).leader_limit == @leaders
    and origin_of(firsts).scores.sum(own => own.size) == @players
    and tries == @tries
    and chosen.loss == @loss
    and chosen.duplicates == @duplicates
    and chosen.max_delay == @delay
    and crashes.are_as_asked(chosen.crashes, @crash, @crashes)
}

// Restored or not, each answer that's reported has the limits that were asked for. With --restore,
// none leaves out a server that was made to crash.
spec fn Options.may_report(self, answer: Summary, chosen: Faults) -> Bool {
  answer.digest.limit == @ranges
    and answer.leaders.limit == @leaders
    and every crash in chosen.crashes { not @restore or answer.covered.has(crash.server) }
}

// Of a number that's too long for an Int, cli only says that it's out of range, and not what the
// range is. Nor does it give the range for a value that isn't an integer, as in `--tries forever`.
fn with_range(take problem: cli.Error) -> cli.Error {
  match (problem.name.unquoted(), problem.reason) {
    ("--servers", :invalid) => cli.invalid("rank", "--servers must be 1 to {max_servers}")
    ("--players", :invalid) => cli.invalid("rank", "--players must be 0 to {max_players}")
    ("--tries", :invalid | :bad_number) => cli.invalid("rank", "--tries must be 1 to {max_tries}")
    else => problem
  }
}

fn main() -> u8 {
  options = cli.read<Options>("rank") catch e { return cli.report(with_range(e)) }
  text = simulate_fleet(options)
  io.with_stdout(add => add(text)) catch e { return io.report(3, "rank: output was lost: {e}") }
  0
}
