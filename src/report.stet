// Puts a run's outcome into words.
import parallel
import unicode
import ./backups { Answer }
import ./digest { Bounds, Score }
import ./estimate { Estimate, is_truth_of }
import ./groups { Group }
import ./leaders { LeaderCount, Leaders }
import ./network { Outcome, Sighting }
import ./standing { Prize, percent_text, percentile }
import ./summary { ServerId, Summary }
import ./truth { Truth }
import ./world { World }

pub data Questions { scores: List<Score>, prizes: List<Prize>, board: LeaderCount = 0 }

pub fn trace_line(at: Duration, id: ServerId, sighting: Sighting) -> Text {
  what = match sighting {
    :crashed => "crashes"
    :finished(covered) => "has its answer, which covers {covered.with_noun("server", "servers")}"
    :step(round, step) => "in round {round + 1} " + match step {
      :merged(from) => "merges the summary from server {from}"
      :refused_overlap(from) => "refuses an overlapping summary from server {from}"
      :substituted(others) => "hears nothing, and turns to {servers(others)}"
      :went_back(to) => "hears that server {to} is busy, and goes back to it"
      :gave_up => "has nobody left to ask, and moves on"
    }
  }

  "{"{at.ms()}".pad_start(6)}ms  server {id} {what}"
}

pub fn overview(outcome: Outcome) -> Text {
  traffic = outcome.traffic
  crashed = ids(outcome.fates.size).filter(id => outcome.fates[id] is :crashed(_, _))
  var text = "Messages: {traffic.sent.with_commas()} sent, {traffic.lost.with_commas()} lost, "
  text.add("{traffic.duplicated.with_commas()} duplicated\n")
  text.add("Crashed: {if crashed.is_empty() { "none" } else { servers(crashed) }}\n")
  last = outcome.last_answer_at() else return text + "No server is left to answer.\n"
  text + "The last answer was ready after {last}.\n"
}

// Gives each group's answer, in the order of the groups.
pub fn answers(found: [Group], world: World, questions: Questions) -> Text {
  proved require every group in found { world.is_origin_of(group.answer.summary.value) }

  // Faults can leave thousands of different answers, and their tables are the slow part, so those
  // are made first, on every core. The rest has to stay in a plain loop, since main has claims
  // about each call of `coverage`, and a proof can't follow calls that are made in parallel.
  all_tables = parallel.map(found, group => tables(group.answer.summary.value, world, questions))
  var text = ""
  for at, group in found {
    Answer { summary, from_backup } = group.answer
    text.add("\nAnswer from {servers(group.holders)}\n")
    text.add(coverage(summary.value, from_backup, world.scores.size))
    text.add(all_tables[at])
    text.add(board(summary.leaders.first(questions.board)))
  }

  text
}

fn coverage(answer: Summary, from_backup: [ServerId], fleet: Size) -> Text {
  players = answer.digest.players.with_noun("player", "players")
  ranges = answer.digest.range_count().with_noun("range", "ranges")
  missing = answer.covered.complement(fleet).list()
  held = answer.leaders.best.size.with_noun("leader", "leaders")
  with_leaders = if answer.leaders.limit > 0 { ", with {held}" } else { "" }
  var text = "  Covers {servers(answer.covered.list())}: {players} in {ranges}{with_leaders}\n"
  if not from_backup.is_empty() { text.add("  From backup: {servers(from_backup)}\n") }
  if missing.is_empty() { text } else { text + "  Leaves out {servers(missing)}\n" }
}

fn tables(answer: Summary, world: World, questions: Questions) -> Text {
  proved require world.is_origin_of(answer)

  listed = answer.covered.list()
  truth = Truth(world, listed, questions.scores.size, questions.prizes.size)
  rank_table(answer, truth, questions.scores) + prize_table(answer, truth, questions.prizes)
}

fn rank_table(answer: Summary, truth: Truth, scores: [Score]) -> Text {
  proved require is_truth_of(truth, answer)

  var rows = List<List<Text>>()
  for score in scores {
    rank = Estimate.of_rank(answer, truth, score)
    rows.push([
      score.with_commas(),
      between(rank.bounds, place => place.with_commas()),
      percentile(answer, score).map(share => between(share, percent_text)) else "-",
      rank.actual.with_commas(),
    ])
  }

  tabulate(["Score", "Rank", "Percentile", "True rank"], rows)
}

fn prize_table(answer: Summary, truth: Truth, prizes: [Prize]) -> Text {
  proved require is_truth_of(truth, answer)

  var rows = List<List<Text>>()
  for prize in prizes {
    places = prize.places(answer.digest.players)
    (bounds, exact) = match Estimate.of_cutoff(answer, truth, places) {
      some(cutoff) =>
        (between(cutoff.bounds, score => score.with_commas()), cutoff.actual.with_commas())
      none => ("too few players", "-")
    }

    rows.push(["top {prize}", places.with_commas(), bounds, exact])
  }

  tabulate(["Prize", "Places", "Cutoff score", "True cutoff"], rows)
}

fn board(shown: Leaders) -> Text {
  var rows = List<List<Text>>()
  for leader in shown.best {
    rank = shown.rank(leader.score) else panic("a leader's rank is known")
    rows.push([rank.with_commas(), leader.score.with_commas(), "{leader.server}"])
  }

  text = tabulate(["Rank", "Score", "Server"], rows)
  if shown.ties == 0 { return text }
  text + "  Tied with the last: {shown.ties.with_noun("more player", "more players")}\n"
}

fn tabulate(take headings: List<Text>, rows: List<List<Text>>) -> Text {
  if rows.is_empty() { return "" }
  lines = unicode.format_table([headings] + rows, [:right, :right, :right, :right])
  "\n" + lines.lines().map(line => "  {line}\n").join("")
}

fn between(bounds: Bounds, show: fn(Int) -> Text) -> Text {
  if bounds.low == bounds.high { return show(bounds.low) }
  "{show(bounds.low)} to {show(bounds.high)}"
}

fn ids(fleet: Size) -> List<ServerId> { List.filled_by(fleet, id => id) }

// Names some servers in the order given, as in "servers 0-2, 5".
fn servers(list: [ServerId]) -> Text {
  var runs = List<Text>(), start = 0
  for at, id in list {
    if list.get(at + 1) == id + 1 { continue }
    runs.push(if start == at { "{id}" } else { "{list[start]}-{id}" })
    start = at + 1
  }

  "{if list.size == 1 { "server" } else { "servers" }} {runs.join(", ")}"
}
