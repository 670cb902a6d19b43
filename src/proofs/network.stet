part of network

spec fn setting_of(firsts: [Summary], tries: Tries, faults: Faults) -> Setting {
  Setting {
    fleet: firsts.size,
    origin: origin_of(firsts),
    tries,
    max_delay: faults.max_delay,
    is_sound: faults.is_sound(),
    crashing: faults.crashes.map(crash => crash.server),
  }
}

spec fn may_happen(setting: Setting, event: Event) -> Bool {
  event.server < setting.fleet
    and (event.input is not :crash or setting.crashing.has(event.server))
    and if event.input is :message(from, message) {
      setting.may_send(from, event.server, message, event.at.micros() - setting.max_delay.micros())
    }
}

// No event is lost, and none is added in the past.
spec fn only_adds(before: [Event], after: [Event], now: Duration) -> Bool {
  before.size <= after.size
    and (every at in 0..before.size { identical(after[at], before[at]) })
    and every at in before.size..after.size { after[at].at >= now }
}

spec fn is_alarm(event: Event, id: ServerId, due: Duration) -> Bool {
  event.server == id and event.at == due and event.input is :alarm
}

// A message that was sent `now` arrives within half a retry interval.
spec fn is_on_its_way(
  events: [Event],
  from: ServerId,
  to: ServerId,
  message: Message,
  now: Duration,
) -> Bool {
  any event in events {
    event.server == to
      and event.at.micros() < now.micros() + half_retry_micros()
      and event.input is :message(sender, sent)
      and sender == from
      and identical(sent, message)
  }
}

spec fn are_on_their_way(
  events: [Event],
  from: ServerId,
  actions: [Action],
  now: Duration,
) -> Bool {
  every action in actions {
    if action is :send(to, message) { is_on_its_way(events, from, to, message, now) }
  }
}

// This event is a response that reaches the server before `due`, or a request of its own that
// reaches `contact` in time for one.
spec fn is_lifeline(
  event: Event,
  id: ServerId,
  round: Size,
  contact: ServerId,
  due: Duration,
) -> Bool {
  :message(from, message) = event.input else return false
  if message is :request(about) {
    about == round
      and from == id
      and event.server == contact
      and event.at.micros() + half_retry_micros() <= due.micros()
  } else {
    is_response(message, round) and event.server == id and event.at < due
  }
}

// The events that this server depends on are still to come.
spec fn is_tended(node: Server, events: [Event]) -> Bool {
  opaque
  due = node.alarm else return true
  (any event in events { is_alarm(event, node.id, due) }) and every contact: ServerId {
    if node.awaits(contact) {
      any event in events { is_lifeline(event, node.id, node.round(), contact, due) }
    }
  }
}

// How things stand for a server that's up, once the next event has been taken from the agenda.
spec fn is_ready_for(node: Server, taken: Event, rest: [Event]) -> Bool {
  node.is_on_time(taken.at)
    and is_tended(node, rest + [taken])
    and if node.alarm == taken.at {
      every contact: ServerId { not node.awaits(contact) }
    }
}

// If `taken` was a request to a dependable server, then the response is on its way.
spec fn is_settled(setting: Setting, taken: Event, events: [Event]) -> Bool {
  if setting.is_dependable(taken.server) and taken.input is :message(from, :request(round)) {
    any event in events {
      event.server == from
        and event.at.micros() < taken.at.micros() + half_retry_micros()
        and event.input is :message(_, response)
        and is_response(response, round)
    }
  }
}

proof fn adding_keeps_tended(node: Server, before: [Event], after: [Event], now: Duration) {
  require only_adds(before, after, now)
  claim if is_tended(node, before) { is_tended(node, after) }
}

// No server's alarm is passed over, and none rings while a dependable server has yet to respond.
proof fn taking_keeps_tended(node: Server, before: [Event], after: [Event], taken: Event) {
  require is_permutation(after + [taken], before), every later in after { taken.at <= later.at }
  require is_tended(node, before)
  claim is_tended(node, after + [taken])
  claim if node.alarm is some(due) { taken.at <= due }
  claim if node.alarm == taken.at {
    every contact: ServerId { not node.awaits(contact) }
  }
}

proof fn others_stay_tended(node: Server, rest: [Event], taken: Event, after: [Event]) {
  require node.id != taken.server, is_tended(node, rest + [taken])
  require only_adds(rest, after, taken.at), is_settled(node.setting, taken, after)
  claim is_tended(node, after)
}

spec fn is_crash(event: Event, crash: Crash) -> Bool {
  event.server == crash.server and event.at == crash.at and event.input is :crash
}

spec fn is_scheduled(crash: Crash, events: [Event]) -> Bool {
  any event in events { is_crash(event, crash) }
}

// This crash has happened, or an earlier one of the same server has.
spec fn is_down_by(crash: Crash, hosts: [Host]) -> Bool {
  crash.server < hosts.size and hosts[crash.server].crashed_at is some(at) and at <= crash.at
}

proof fn others_stay_scheduled(
  crash: Crash,
  before: [Event],
  rest: [Event],
  taken: Event,
  after: [Event],
) {
  require is_permutation(rest + [taken], before), only_adds(rest, after, taken.at)
  claim if is_scheduled(crash, before) and not is_crash(taken, crash) { is_scheduled(crash, after) }
}

// A request weighs more than the two copies of a response that it can lead to.
spec fn weight(message: Message) -> Int {
  if message is :request(_) { 3 } else { 1 }
}

spec fn event_weight(event: Event) -> Int {
  claim result >= 1

  if event.input is :message(_, message) { weight(message) } else { 1 }
}

spec fn action_weight(action: Action) -> Int {
  if action is :send(_, message) { 2 * weight(message) } else { 0 }
}

spec fn Network.load(self) -> Int {
  claim result >= 0

  @agenda.pending.sum(event => event_weight(event))
}

spec fn work_left(hosts: [Host]) -> Int {
  claim result >= 0

  hosts.sum(host => host.node.work_left())
}
