// Puts a run's outcome into words.
import parallel
import unicode
import ./backups { has_backups_from, has_own_backups, is_restored }
import ./digest { Bounds, Score }
import ./estimate { Estimate, is_truth_of }
import ./leaders { LeaderCount, Leaders }
import ./network { Fate, Outcome, Sighting }
import ./standing { Prize, percent_text, percentile }
import ./summary { Origin, ServerId, Summary }
import ./truth { Truth }
import ./world { World }

pub data Questions { scores: List<Score>, prizes: List<Prize>, board: LeaderCount = 0 }

pub fn trace_line(at: Duration, id: ServerId, sighting: Sighting) -> Text {
  what = match sighting {
    :crashed => "crashes"
    :finished(covered) => "has its answer, which covers {covered.with_noun("server", "servers")}"
    :step(round, step) => "in round {round + 1} " + match step {
      :merged(from) => "merges the summary from server {from}"
      :refused_overlap(from) => "refuses an overlapping summary from server {from}"
      :substituted(others) => "hears nothing, and turns to {servers(others)}"
      :went_back(to) => "hears that server {to} is busy, and goes back to it"
      :gave_up => "has nobody left to ask, and moves on"
    }
  }

  "{"{at.ms()}".pad_start(6)}ms  server {id} {what}"
}

pub fn overview(outcome: Outcome) -> Text {
  traffic = outcome.traffic
  crashed = ids(outcome.fates.size).filter(id => outcome.fates[id] is :crashed(_, _))
  var text = "Messages: {traffic.sent.with_commas()} sent, {traffic.lost.with_commas()} lost, "
  text.add("{traffic.duplicated.with_commas()} duplicated\n")
  text.add("Crashed: {if crashed.is_empty() { "none" } else { servers(crashed) }}\n")
  last = outcome.last_answer_at() else return text + "No server is left to answer.\n"
  text + "The last answer was ready after {last}.\n"
}

data Group { holders: List<ServerId>, answer: Frozen<Summary>, from_backup: List<ServerId> = [] }

pub spec fn is_outcome_of(outcome: Outcome, world: World) -> Bool {
  has_own_backups(outcome.fates) and any origin: Origin {
    origin.scores == world.scores
      and has_backups_from(outcome.fates, origin)
      and every fate in outcome.fates {
        if fate is :answered(answer, _) { answer.comes_from(origin) }
      }
  }
}

// Gives each different answer of the run once. Servers that cover the same servers made the same
// merges, so their answers are the same.
fn groups(fates: [Fate]) -> List<Group> {
  claim every group in result { is_answer_in(fates, group.answer.value) }
  claim every group in result { group.from_backup.is_empty() }

  var by_coverage = Map<List<u64>, Group>()
  for id, fate in fates {
    :answered(answer, _) = fate else continue
    by_coverage.get_or_insert(answer.covered.key(), Group { holders: [], answer }).holders.push(id)
  }

  by_coverage.values()
}

// The answers to print, with the most complete first. They're grouped before they're restored,
// since different answers can come to cover the same servers, with different backups and bounds.
fn final_groups(fates: [Fate], restore: Bool) -> List<Group> {
  proved require has_own_backups(fates)
  claim every group in result {
    if restore {
      any fate in fates {
        fate is :answered(original, _)
          and is_restored(group.answer.value, group.from_backup, original.value, fates)
      }
    } else {
      is_answer_in(fates, group.answer.value) and group.from_backup.is_empty()
    }
  }

  claim every at in 1..result.size {
    result[at - 1].answer.covered.count() >= result[at].answer.covered.count()
  }

  var found = groups(fates)
  if restore { found = parallel.map(found, group => group.restored(fates)) }
  found.sorted_by(group => -group.answer.covered.count())
}

fn Group.restored(self, fates: [Fate]) -> Group {
  proved require has_own_backups(fates)
  claim is_restored(result.answer.value, result.from_backup, @answer.value, fates)

  backups.Restored { answer, from_backup } = backups.restore(@answer, fates)
  Group { holders: @holders, answer, from_backup }
}

spec fn is_answer_in(fates: [Fate], summary: Summary) -> Bool {
  any fate in fates {
    fate is :answered(answer, _) and identical(answer.value, summary)
  }
}

pub fn answers(
  outcome: Outcome,
  world: World,
  questions: Questions,
  restore: Bool = false,
) -> Text {
  proved require is_outcome_of(outcome, world)

  found = final_groups(outcome.fates, restore)
  prove every group in found { world.is_origin_of(group.answer.value) }
  all_tables = parallel.map(found, group => tables(group.answer.value, world, questions))
  var text = ""
  for at, group in found {
    text.add("\nAnswer from {servers(group.holders)}\n")
    text.add(coverage(group.answer.value, group.from_backup, outcome.fates.size))
    text.add(all_tables[at])
    text.add(board(group.answer.leaders.first(questions.board)))
  }

  text
}

fn coverage(answer: Summary, from_backup: [ServerId], fleet: Size) -> Text {
  players = answer.digest.players.with_noun("player", "players")
  ranges = answer.digest.range_count().with_noun("range", "ranges")
  missing = answer.covered.complement(fleet).list()
  held = answer.leaders.best.size.with_noun("leader", "leaders")
  with_leaders = if answer.leaders.limit > 0 { ", with {held}" } else { "" }
  var text = "  Covers {servers(answer.covered.list())}: {players} in {ranges}{with_leaders}\n"
  if not from_backup.is_empty() { text.add("  From backup: {servers(from_backup)}\n") }
  if missing.is_empty() { text } else { text + "  Leaves out {servers(missing)}\n" }
}

fn tables(answer: Summary, world: World, questions: Questions) -> Text {
  proved require world.is_origin_of(answer)

  listed = answer.covered.list()
  truth = Truth(world, listed, questions.scores.size, questions.prizes.size)
  rank_table(answer, truth, questions.scores) + prize_table(answer, truth, questions.prizes)
}

fn rank_table(answer: Summary, truth: Truth, scores: [Score]) -> Text {
  proved require is_truth_of(truth, answer)

  var rows = List<List<Text>>()
  for score in scores {
    rank = Estimate.of_rank(answer, truth, score)
    rows.push([
      score.with_commas(),
      between(rank.bounds, place => place.with_commas()),
      percentile(answer, score).map(share => between(share, percent_text)) else "-",
      rank.actual.with_commas(),
    ])
  }

  tabulate(["Score", "Rank", "Percentile", "True rank"], rows)
}

fn prize_table(answer: Summary, truth: Truth, prizes: [Prize]) -> Text {
  proved require is_truth_of(truth, answer)

  var rows = List<List<Text>>()
  for prize in prizes {
    places = prize.places(answer.digest.players)
    (bounds, exact) = match Estimate.of_cutoff(answer, truth, places) {
      some(cutoff) =>
        (between(cutoff.bounds, score => score.with_commas()), cutoff.actual.with_commas())
      none => ("too few players", "-")
    }

    rows.push(["top {prize}", places.with_commas(), bounds, exact])
  }

  tabulate(["Prize", "Places", "Cutoff score", "True cutoff"], rows)
}

fn board(shown: Leaders) -> Text {
  var rows = List<List<Text>>()
  for leader in shown.best {
    rank = shown.rank(leader.score) else panic("a leader's rank is known")
    rows.push([rank.with_commas(), leader.score.with_commas(), "{leader.server}"])
  }

  text = tabulate(["Rank", "Score", "Server"], rows)
  if shown.ties == 0 { return text }
  text + "  Tied with the last: {shown.ties.with_noun("more player", "more players")}\n"
}

fn tabulate(take headings: List<Text>, rows: List<List<Text>>) -> Text {
  if rows.is_empty() { return "" }
  lines = unicode.format_table([headings] + rows, [:right, :right, :right, :right])
  "\n" + lines.lines().map(line => "  {line}\n").join("")
}

fn between(bounds: Bounds, show: fn(Int) -> Text) -> Text {
  if bounds.low == bounds.high { return show(bounds.low) }
  "{show(bounds.low)} to {show(bounds.high)}"
}

fn ids(fleet: Size) -> List<ServerId> { List.filled_by(fleet, id => id) }

// Names some servers in the order given, as in "servers 0-2, 5".
fn servers(list: [ServerId]) -> Text {
  var runs = List<Text>(), start = 0
  for at, id in list {
    if list.get(at + 1) == id + 1 { continue }
    runs.push(if start == at { "{id}" } else { "{list[start]}-{id}" })
    start = at + 1
  }

  "{if list.size == 1 { "server" } else { "servers" }} {runs.join(", ")}"
}
