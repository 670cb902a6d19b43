import ./summary { Origin, merge_all }

fn own(id: ServerId) -> Summary { Summary.of(id, [500], 8) }

fn reply(round: Size, ids: [ServerId]) -> Message {
  :reply(round, Frozen.of(merge_all(ids.map(id => own(id)))))
}

fn shown(actions: [Action]) -> Text {
  lines = actions.map(action => match action {
    :send(to, :request(round)) => "ask {to} in {round}"
    :send(to, :busy(round)) => "busy to {to} in {round}"
    :send(to, :reply(round, sent)) => "{sent.covered.list()} to {to} in {round}"
    :note(_, :merged(from)) => "merged {from}"
    :note(_, :refused_overlap(from)) => "refused {from}"
    :note(_, :substituted(ids)) => "try {ids}"
    :note(_, :went_back(to)) => "back to {to}"
    :note(_, :gave_up) => "gave up"
  })

  lines.join(", ")
}

fn Server.covers(self) -> List<ServerId>? { (try @answer()).covered.list() }

fn first_of(fleet: Size, tries: Tries) -> Server {
  setting: ProofOnly<Setting> = proof_only(
    Setting {
      fleet,
      origin: Origin { scores: List.filled(fleet, [500]), limit: 8, leader_limit: 0 },
      tries,
      max_delay: 1s,
    }
  )

  Server(0, fleet, own(0), tries, setting)
}

// Server 0 of 4, which has sent its first request, and gives each contact two tries.
fn started() -> Server {
  var server = first_of(4, tries: 2)
  _ = server.wake(0s)
  server
}

test "a lone server's answer is its own summary" {
  var server = first_of(1, tries: 2)
  expect shown(server.wake(0s)) == ""
  expect server.covers() == [0] and server.alarm is none
}

test "a server merges with one partner in each round" {
  var server = first_of(4, tries: 2)
  expect shown(server.wake(0s)) == "ask 1 in 0"
  expect shown(server.receive(1, reply(0, [1]), 10ms)) == "merged 1, ask 2 in 1"
  expect server.covers() is none
  expect shown(server.wake(100ms)) == ""
  expect shown(server.receive(2, reply(1, [2, 3]), 105ms)) == "merged 2"
  expect server.covers() == [0, 1, 2, 3] and server.alarm is none
}

test "a silent partner is asked again, then replaced, and at last done without" {
  var server = started()
  expect shown(server.wake(100ms)) == "ask 1 in 0"
  expect shown(server.wake(200ms)) == "gave up, ask 2 in 1"
  expect shown(server.wake(300ms)) == "ask 2 in 1"
  expect shown(server.wake(400ms)) == "try [3], ask 3 in 1"
  expect shown(server.receive(3, reply(1, [3]), 410ms)) == "merged 3"
  expect server.covers() == [0, 3]
}

test "a busy partner isn't given up on" {
  var server = started()
  for turn in 1..10 {
    _ = server.receive(1, :busy(0), 100ms * turn)
    expect shown(server.wake(100ms * turn)) == "ask 1 in 0"
  }
}

test "a busy message about another round doesn't extend the wait" {
  var server = first_of(8, tries: 1)
  _ = server.wake(0s)
  _ = server.receive(1, reply(0, [1]), 10ms)
  (from, round) = each((1, 0), (4, 2))
  expect shown(server.receive(from, :busy(round), 20ms)) == ""
  expect shown(server.wake(110ms)) == "try [3], ask 3 in 1"
}

test "a partner that was busy and then goes silent gets its tries again, and no more" {
  var server = started()
  _ = server.receive(1, :busy(0), 10ms)
  for turn in 1..=2 { expect shown(server.wake(100ms * turn)) == "ask 1 in 0" }
  expect shown(server.wake(300ms)) == "gave up, ask 2 in 1"
}

test "a partner isn't given up on because its busy message came late" {
  var server = first_of(4, tries: 1)
  _ = server.wake(0s)
  expect shown(server.receive(1, reply(0, [1]), 10ms)) == "merged 1, ask 2 in 1"
  expect shown(server.wake(110ms)) == "try [3], ask 3 in 1"
  expect shown(server.receive(2, :busy(1), 120ms)) == "back to 2"
  expect shown(server.wake(210ms)) == "ask 2 in 1"
  _ = server.receive(2, reply(1, [2]), 220ms)
  expect server.covers() == [0, 1, 2]
}

type SmallFleet = Size where 2 <= it <= 20

// In each gap between alarms, any server that has been asked in this round may say that it's busy.
test "a server is only left out once it has ignored every try since it last spoke" (
  fleet: SmallFleet,
  gaps: List<List<u8>>,
) {
  tries = each(1..=3)
  var server = first_of(fleet, tries), asked = List<ServerId>(), ignored = List.filled(fleet, 0)
  while server.alarm is some(now) {
    for action in server.wake(now) {
      if action is :send(to, :request(_)) {
        asked.push_unique(to)
        ignored[to] += 1
      }
    }

    for past in server.rounds[..server.round()] {
      expect ignored[past.other.start..past.other.end].all(count => count >= tries)
    }

    present = server.rounds.get(server.round())?.other else break
    for pick in gaps.get(now.ms() / 100) else [] {
      from = asked[Int(pick) % asked.size]
      if not present.has(from) { continue }
      _ = server.receive(from, :busy(server.round()), now + 1ms)
      ignored[from] = 0
    }
  }

  expect server.covers() == [0]
}

test "an early request waits for its own round" {
  var server = first_of(8, tries: 2)
  _ = server.wake(0s)
  _ = server.receive(4, :request(2), 5ms)
  expect shown(server.receive(1, reply(0, [1]), 10ms)) == "merged 1, ask 2 in 1"
  expect shown(server.receive(2, reply(1, [2]), 20ms))
    == "merged 2, [0, 1, 2] to 4 in 2, ask 4 in 2"
}

test "an early request is answered once, as soon as the server gets that far" {
  var server = started()
  for _ in 0..2 {
    expect shown(server.receive(2, :request(1), 5ms)) == "busy to 2 in 1"
  }

  expect shown(server.receive(1, reply(0, [1]), 10ms)) == "merged 1, [0, 1] to 2 in 1, ask 2 in 1"
}

test "a late request gets that round's summary, which leaves out the asker" {
  var server = started()
  _ = server.receive(1, reply(0, [1]), 10ms)
  _ = server.receive(2, reply(1, [2, 3]), 20ms)
  expect shown(server.receive(1, :request(0), 30ms)) == "[0] to 1 in 0"
}

test "repeated and overlapping replies add nothing" {
  var server = started()
  _ = server.receive(1, reply(0, [1]), 10ms)
  expect shown(server.receive(1, reply(0, [1]), 11ms)) == ""
  expect shown(server.receive(2, reply(1, [1, 2]), 12ms)) == "refused 2"
  _ = server.receive(3, reply(1, [2, 3]), 13ms)
  expect server.answer()?.digest.players == 4
}
