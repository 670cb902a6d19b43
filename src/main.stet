// The command: it makes up a world, runs its servers over a faulty network, and prints the answers.
import cli
import io
import random
import ./digest { Score, SizeLimit }
import ./network { Delay, Faults, Percent }
import ./report { Questions }
import ./rounds { FleetSize }
import ./server { Tries }
import ./standing { Prize }
import ./world { World }

// Simulates game servers that merge score summaries, and prints the standings that they can tell.
data Options {
  servers: FleetSize = 64,    // how many servers there are, numbered from 0
  players: Size = 2_000_000,  // how many players they have between them
  ranges: SizeLimit = 2000,   // the most score ranges in a summary
  score: List<Score>,         // rank this score
  prize: List<Prize>,         // find the cutoff for the top 100, or the top 1%
  loss: Percent = 0,          // the percentage of messages that are lost
  duplicates: Percent = 0,    // the percentage of messages that arrive twice
  delay: Delay = 40ms,        // the longest that a message takes
  tries: Tries = 6,           // how many requests, 100ms apart, a silent server gets
  seed: Int = 1,              // the same seed gives the same scores and faults
}

Options is cli.Cli {
  prize as "--prize TOP", loss as "--loss PERCENT", duplicates as "--duplicates PERCENT"
}

fn Options.questions(self) -> Questions {
  if not @score.is_empty() or not @prize.is_empty() {
    return Questions { scores: @score, prizes: @prize }
  }

  Questions {
    scores: [500_000, 250_000, 100_000, 25_000],
    prizes: [:top_share(100), :top_share(1000), :top_share(5000)],
  }
}

fn simulate_fleet(options: Options) -> Text {
  made_up = World.make_up(options.servers, options.players, options.seed)
  faults = Faults { loss: options.loss, duplicates: options.duplicates, max_delay: options.delay }
  outcome = network.run(
    made_up.summaries(options.ranges),
    options.tries,
    faults,
    random.stream(options.seed, 1),
    (_, _, _) => {},
  )

  report.overview(outcome) + report.answers(outcome, made_up, options.questions())
}

fn main() -> u8 {
  options = cli.read<Options>("rank") catch e { return cli.report(e) }
  text = simulate_fleet(options)
  io.with_stdout(add => add(text)) catch e { return io.report(3, "rank: output was lost: {e}") }
  0
}
