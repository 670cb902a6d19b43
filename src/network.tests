import ./digest { Score, max_score }
import ./model { best_first, expect_leaders, expect_truthful }

type SmallFleet = Size where 1 <= it <= 20
type Millis = Int where 0 <= it <= 1500

// Servers have different numbers of players, and some have none.
fn scores_of(id: ServerId) -> List<Score> {
  var rng = random.new(id)
  List.filled_by(id * 5 % 7, at => rng.between(0, if at % 2 == 0 { 3 } else { max_score }))
}

fn fleet_scores(fleet: Size) -> List<List<Score>> { List.filled_by(fleet, id => scores_of(id)) }

fn firsts(fleet: Size, leader_limit: Size = 0) -> List<Summary> {
  List.filled_by(fleet, id => Summary.of(id, scores_of(id), 24, leader_limit))
}

fn play(fleet: Size, faults: Faults, seed: Int = 1, tries: Tries = 3) -> Outcome {
  run_unwatched(firsts(fleet), tries, faults, random.new(seed))
}

fn coverage(outcome: Outcome) -> List<List<ServerId>?> {
  outcome.fates.map(fate => if fate is :answered(answer, _) { answer.covered.list() } else { none })
}

fn crashes_in(fleet: Size, drawn: [(u8, Millis)]) -> List<Crash> {
  drawn.map(((id, ms)) => Crash { server: Int(id) % fleet, at: Duration.from_ms(ms) })
}

test "with no faults, every answer covers the whole fleet" {
  fleet = each(1..18)
  everyone: List<ServerId> = List.filled_by(fleet, id => id)
  for ids in coverage(play(fleet, Faults {})) { expect ids == everyone }
}

test "a substitute stands in for a crashed partner" {
  outcome = play(4, Faults { crashes: [Crash { server: 2, at: 0s }] })
  expect coverage(outcome) == [[0, 1, 3], [0, 1, 3], none, [0, 1, 3]]
}

test "a crashed server's scores live on if it had passed them along" {
  outcome = play(4, Faults { crashes: [Crash { server: 2, at: 2ms }], max_delay: 1ms })
  expect coverage(outcome) == [[0, 1, 2, 3], [0, 1, 2, 3], none, [0, 1, 2, 3]]
}

test "if every message is lost, each server answers for itself" {
  outcome = play(3, Faults { loss: 100 })
  expect coverage(outcome) == [[0], [1], [2]] and outcome.traffic.lost == outcome.traffic.sent
}

test "retries make up for lost and repeated messages" {
  outcome = play(16, Faults { loss: 20, duplicates: 20 }, tries: 12)
  expect outcome.traffic.lost > 0 and outcome.traffic.duplicated > 0
  expect coverage(outcome).all(ids => ids?.size == 16)
}

test "messages are lost, repeated and delayed as often as the faults say" {
  faults = Faults { loss: 25, duplicates: 60, max_delay: 3500us }
  var network = Simulation(firsts(2), 3, faults, random.new(1)).network
  for _ in 0..1000 { network.send(0, 1, :request(0), 10ms) }

  var delays = List<Duration>()
  while network.agenda.next() is some(event) {
    if event.input is :message(_, _) { delays.push(event.at - 10ms) }
  }

  // These ranges are three standard deviations to each side.
  traffic = network.traffic
  expect traffic.sent == 1000 and 209 <= traffic.lost <= 291 and 403 <= traffic.duplicated <= 497
  expect delays.size == traffic.sent - traffic.lost + traffic.duplicated
  delays.dedup()
  expect delays == [1ms, 2ms, 3ms]
}

test "a server that's named twice crashes once, at the earlier time" {
  crashes: List<Crash> = [Crash { server: 1, at: 9ms }, Crash { server: 1, at: 5ms }]
  expect play(2, Faults { crashes }).fates[1] is :crashed(_, at) and at == 5ms
}

test "whenever a server crashes, it leaves a backup of just its own players" {
  crashes: List<Crash> = [Crash { server: 1, at: each(0s, 3ms, 1h) }]
  fate = play(4, Faults { crashes, max_delay: 1ms }).fates[1]
  :crashed(backup, _) = fate else panic("it was told to crash")
  expect backup.covered.list() == [1]
  expect_truthful(backup.value, fleet_scores(4), ranges: 24, leader_limit: 0)
}

test "on a sound network, each survivor's answer covers every survivor" (
  fleet: SmallFleet,
  drawn: List<(u8, Millis)>,
  duplicates: Percent,
  tries: u8,
  seed: Int,
) {
  crashes = crashes_in(fleet, drawn)
  outcome = play(fleet, Faults { crashes, duplicates, max_delay: 49ms }, seed, 1 + tries % 3)
  survivors =
    List.filled_by(fleet, id => id).filter(id => not crashes.any(crash => crash.server == id))
  for id in survivors {
    expect coverage(outcome)[id] is some(ids) and survivors.all(other => ids.has(other))
  }
}

test "whatever fails, each survivor has a true answer, and no overlap is ever offered" (
  fleet: SmallFleet,
  drawn: List<(u8, Millis)>,
  loss: Percent,
  duplicates: Percent,
  delay: Millis,
  seed: Int,
) {
  crashes = crashes_in(fleet, drawn)
  faults = Faults { crashes, loss, duplicates, max_delay: Duration.from_ms(1 + delay / 3) }
  outcome = run(firsts(fleet), 3, faults, random.new(seed), (_, _, sighting) => {
    expect sighting is not :step(_, :refused_overlap(_))
  })

  for id, fate in outcome.fates {
    expect (fate is :crashed(_, _)) == crashes.any(crash => crash.server == id)
    if fate is :answered(answer, _) {
      expect answer.covered.has(id)
      expect_truthful(answer.value, fleet_scores(fleet), ranges: 24, leader_limit: 0)
    }
  }
}

// The report relies on this to print one answer for all of them.
test "servers with the same coverage have the same answer" (fleet: SmallFleet, seed: Int) {
  outcome = play(fleet, Faults { loss: 30 }, seed)
  answers =
    outcome.fates.filter_map(fate => if fate is :answered(answer, _) { answer } else { none })
  for answer in answers {
    first = answers.first_where(other => other.covered.list() == answer.covered.list()) else answer
    for score in answer.covered.list().flat_map(id => scores_of(id)) {
      expect first.digest.rank(score) == answer.digest.rank(score)
    }
  }
}

test "whatever fails, an answer's leaders are the best players of the servers that it covers" (
  fleet: SmallFleet,
  room: u8,
  drawn: List<(u8, Millis)>,
  loss: Percent,
  duplicates: Percent,
  seed: Int,
) {
  limit = Size(room % 40)
  faults = Faults { crashes: crashes_in(fleet, drawn), loss, duplicates, max_delay: 150ms }
  for fate in run_unwatched(firsts(fleet, limit), 3, faults, random.new(seed)).fates {
    :answered(answer, _) = fate else continue
    expect_leaders(answer.leaders, best_first(fleet_scores(fleet), answer.covered.list()), limit)
  }
}
