part of network

spec fn setting_of(firsts: [Summary], tries: Tries, faults: Faults) -> Setting {
  Setting { fleet: firsts.size, origin: origin_of(firsts), tries, max_delay: faults.max_delay }
}

spec fn may_happen(setting: Setting, event: Event) -> Bool {
  event.server < setting.fleet
    and if event.input is :message(from, message) {
      setting.may_send(from, event.server, message, event.at.micros() - setting.max_delay.micros())
    }
}

// No event is lost, and none is added in the past.
spec fn only_adds(before: [Event], after: [Event], now: Duration) -> Bool {
  before.size <= after.size
    and (every at in 0..before.size { identical(after[at], before[at]) })
    and every at in before.size..after.size { after[at].at >= now }
}

spec fn is_alarm(event: Event, id: ServerId, due: Duration) -> Bool {
  event.server == id and event.at == due and event.input is :alarm
}

// The events that this server depends on are still to come.
spec fn is_tended(node: Server, events: [Event]) -> Bool {
  opaque
  if node.alarm is some(due) {
    any event in events { is_alarm(event, node.id, due) }
  }
}

proof fn adding_keeps_tended(node: Server, before: [Event], after: [Event], now: Duration) {
  require only_adds(before, after, now)
  claim if is_tended(node, before) { is_tended(node, after) }
}

// No server's alarm is passed over, and taking an event only affects the server that it's for.
proof fn taking_keeps_tended(node: Server, before: [Event], after: [Event], taken: Event) {
  require is_permutation(after + [taken], before), every later in after { taken.at <= later.at }
  require is_tended(node, before)
  claim is_tended(node, after + [taken])
  claim if node.id != taken.server { is_tended(node, after) }
  claim if node.alarm is some(due) { taken.at <= due }

  permutation_has_same_items(after + [taken], before)
}

// A request weighs more than the two copies of a response that it can lead to.
spec fn weight(message: Message) -> Int {
  if message is :request(_) { 3 } else { 1 }
}

spec fn event_weight(event: Event) -> Int {
  claim result >= 1

  if event.input is :message(_, message) { weight(message) } else { 1 }
}

spec fn action_weight(action: Action) -> Int {
  if action is :send(_, message) { 2 * weight(message) } else { 0 }
}

spec fn Network.load(self) -> Int {
  claim result >= 0

  @agenda.pending.sum(event => event_weight(event))
}

spec fn work_left(hosts: [Host]) -> Int {
  claim result >= 0

  hosts.sum(host => host.node.work_left())
}
