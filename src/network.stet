// A simulated network that delays, reorders, loses and repeats messages, and crashes servers.
must only panic explicitly

import random
import ./agenda { Agenda, Event }
import ./rounds { round_count }
import ./server { Action, Message, Server, Tries, is_response }
import ./setting { Setting, half_retry_micros, retry_micros }
import ./summary { ServerId, Summary, origin_of }

part proofs/network

// The chance of a fault, as a whole number.
pub type Percent = Int where 0 <= it <= 100, "must be from 0 to 100"
pub type Delay = Duration where it >= 1ms, "must be at least 1ms"
pub data Crash { server: ServerId, at: Duration } where at >= 0s

pub data Faults {
  crashes: List<Crash> = [],
  loss: Percent = 0,
  duplicates: Percent = 0,
  max_delay: Delay = 40ms,
}

// No message is lost, and each takes under 50ms. They may still be repeated and reordered.
pub spec fn Faults.is_sound(self) -> Bool { @loss == 0 and @max_delay < 50ms }

pub spec fn Faults.spares(self, id: Int) -> Bool {
  every crash in @crashes { crash.server != id }
}

pub spec fn Faults.has_crash(self, id: Int, at: Duration) -> Bool {
  any crash in @crashes { crash.server == id and crash.at == at }
}

// How a server ended up. One that crashes has no answer to give, even if it had finished, and
// leaves only its backup.
pub type Fate =
  | answered(Frozen<Summary>, at: Duration)
  | crashed(backup: Frozen<Summary>, at: Duration)

pub data Traffic { sent: Size = 0, lost: Size = 0, duplicated: Size = 0 }
pub data Outcome { fates: List<Fate>, traffic: Traffic }

// Returns none if every server crashed.
pub fn Outcome.last_answer_at(self) -> Duration? {
  @fates.filter_map(fate => if fate is :answered(_, at) { at } else { none }).max()
}

// What an onlooker sees happen at a server.
pub type Sighting = crashed | step(round: Size, server.Step) | finished(covered: Size)

type Network {
  faults: Faults,
  rng: random.Rng,
  agenda: Agenda,
  traffic: Traffic = Traffic {},
  setting: ProofOnly<Setting>,
}
  claim every event in @agenda.pending { may_happen(@setting, event) }
  claim @setting.max_delay == @faults.max_delay and @setting.is_sound == @faults.is_sound()
  claim every event in @agenda.pending {
    if event.input is :crash { @faults.has_crash(event.server, event.at) }
  }
  claim every method {
    identical(@setting, old @setting) and identical(@faults, old @faults)
  }

fn Network.happens(edit self, chance: Percent) -> Bool { @rng.below(100) < chance }

fn Network.send(edit self, from: ServerId, to: ServerId, message: Message, now: Duration) {
  proved require @setting.may_send(from, to, message, now.micros())
  claim @load() <= old @load() + 2 * weight(message)
  claim if @setting.is_sound { is_on_its_way(@agenda.pending, from, to, message, now) }
  claim only_adds(old @agenda.pending, @agenda.pending, now)

  @traffic.sent += 1
  if @happens(@faults.loss) {
    @traffic.lost += 1
    return
  }

  copies = if @happens(@faults.duplicates) { 2 } else { 1 }
  if copies > 1 { @traffic.duplicated += 1 }
  for sent in 0..copies {
    invariant @load() == old @load() + sent * weight(message)

    delay = Duration.from_ms(@rng.between(1, @faults.max_delay.ms()))
    @agenda.add(Event { at: now + delay, server: to, input: :message(from, message) })
  }
}

fn Network.carry_out(
  edit self,
  id: ServerId,
  actions: [Action],
  now: Duration,
  watch: fn(Duration, ServerId, Sighting),
) {
  proved require @setting.may_do(id, actions, now)
  claim @load() <= old @load() + actions.sum(action => action_weight(action))
  claim if @setting.is_sound { are_on_their_way(@agenda.pending, id, actions, now) }
  claim only_adds(old @agenda.pending, @agenda.pending, now)

  for at, action in actions {
    invariant @load() <= old @load() + actions[..at].sum(done => action_weight(done))
    invariant if @setting.is_sound { are_on_their_way(@agenda.pending, id, actions[..at], now) }

    match action {
      :send(to, message) => @send(id, to, message, now)
      :note(round, step) => watch(now, id, :step(round, step))
    }
  }
}

// Gives a server a message or wakes it, and then does what it asks for.
fn Network.deliver(
  edit self,
  event: Event,
  edit node: Server,
  watch: fn(Duration, ServerId, Sighting),
) {
  proved require node.id == event.server and identical(node.setting, @setting)
  proved require may_happen(@setting, event)
  proved require event.input is not :crash
  proved require is_ready_for(node, event, @agenda.pending)
  claim is_settled(@setting, event, @agenda.pending)
  claim node.is_on_time(event.at) and is_tended(node, @agenda.pending)
  claim only_adds(old @agenda.pending, @agenda.pending, event.at)
  claim node.work_left() < (old node).work_left()
    or (node.work_left() == (old node).work_left() and @load() < old @load() + event_weight(event))
  claim node.id == event.server and identical(node.setting, @setting)

  earlier_alarm = node.alarm
  actions = if event.input is :message(from, message) {
    node.receive(from, message, event.at)
  } else {
    node.wake(event.at)
  }

  @carry_out(event.server, actions, event.at, watch)
  if node.alarm != earlier_alarm and node.alarm is some(due) {
    @agenda.add(Event { at: due, server: event.server, input: :alarm })
  }
}

// The machine that a server runs on.
data Host { node: Server, finished_at: Duration? = none, crashed_at: Duration? = none }

type Simulation { hosts: List<Host>, network: Network, now: ProofOnly<Duration> = proof_only(0s) }
  claim @hosts.size == @network.setting.fleet
  claim every id, host in @hosts {
    host.node.id == id and identical(host.node.setting, @network.setting)
  }
  claim every event in @network.agenda.pending { event.at >= @now }
  claim every host in @hosts {
    if host.crashed_at is none {
      host.node.is_on_time(@now) and is_tended(host.node, @network.agenda.pending)
    }
  }
  claim every id, host in @hosts { host.crashed_at is none or @network.setting.crashing.has(id) }
  claim every id, host in @hosts {
    if host.crashed_at is some(at) { at <= @now and @network.faults.has_crash(id, at) }
  }
  claim every crash in @network.faults.crashes {
    is_down_by(crash, @hosts) or is_scheduled(crash, @network.agenda.pending)
  }
  claim every host in @hosts {
    match host.finished_at {
      some(at) => at.micros() <= @network.setting.last_deadline()
      none => host.node.alarm is not none
    }
  }

fn Simulation.new(
  take summaries: List<Summary>,
  tries: Tries,
  faults: Faults,
  take rng: random.Rng,
) -> Simulation {
  proved require every id, own in summaries { own.is_first_of(id, origin_of(summaries)) }
  proved require every crash in faults.crashes { crash.server < summaries.size }
  claim identical(result.network.setting, setting_of(summaries, tries, faults))
  claim identical(result.network.faults, faults)

  fleet = summaries.size
  setting: ProofOnly<Setting> = proof_only(setting_of(summaries, tries, faults))
  var agenda = Agenda(), hosts = List<Host>()

  // Crashes are scheduled first, so a server does nothing at the instant of its crash.
  for crash in faults.crashes {
    agenda.add(Event { at: crash.at, server: crash.server, input: :crash })
  }

  for id, own in take summaries {
    invariant hosts.size == id

    invariant every host in hosts {
      host.crashed_at is none and host.node.alarm == 0s and is_tended(host.node, agenda.pending)
    }

    spec earlier = agenda.pending
    agenda.add(Event { at: 0s, server: id, input: :alarm })
    prove every host in hosts { is_tended(host.node, agenda.pending) } by {
      adding_keeps_tended(host.node, earlier, agenda.pending, 0s)
    }

    hosts.push(Host { node: Server(id, fleet, own, tries, setting) })
  }

  Simulation { hosts, network: Network { faults, rng, agenda, setting } }
}

// Makes the next event happen. Returns false if there's none left.
fn Simulation.step(edit self, watch: fn(Duration, ServerId, Sighting)) -> Bool {
  claim identical(@network.setting, old @network.setting)
  claim identical(@network.faults, old @network.faults)
  claim result or @network.agenda.pending.is_empty()

  // Each event brings a server nearer to its last deadline, or else leaves less in the network.
  claim if result {
    work_left(@hosts) < work_left(old @hosts)
      or (work_left(@hosts) == work_left(old @hosts) and @network.load() < (old @network).load())
  }

  spec all = @network.agenda.pending
  event = @network.agenda.next() else return false
  spec rest = @network.agenda.pending
  prove every each in @hosts {
    if each.crashed_at is none { is_ready_for(each.node, event, rest) }
  } by {
    taking_keeps_tended(each.node, all, rest, event)
  }

  @now = proof_only(event.at)
  edit host = @hosts[event.server]
  if host.crashed_at is none and event.input is :crash {
    host.crashed_at = event.at
    watch(event.at, event.server, :crashed)
  } else if host.crashed_at is none {
    proof server.finishes_in_time(host.node)
    @network.deliver(event, edit host.node, watch)
    if host.finished_at is none and host.node.alarm is none {
      host.finished_at = event.at
      watch(event.at, event.server, :finished(answer_of(host.node).covered.count()))
    }
  }

  prove every id, each in old @hosts {
    if each.crashed_at is none and id != event.server {
      is_tended(each.node, @network.agenda.pending)
    }
  } by {
    others_stay_tended(each.node, rest, event, @network.agenda.pending)
  }

  prove every crash in @network.faults.crashes {
    if is_scheduled(crash, all) and not is_crash(event, crash) {
      is_scheduled(crash, @network.agenda.pending)
    }
  } by {
    others_stay_scheduled(crash, all, rest, event, @network.agenda.pending)
  }

  true
}

// Starts a server with each summary, and runs them until nothing more happens.
pub fn run(
  take summaries: List<Summary>,
  tries: Tries,
  faults: Faults,
  take rng: random.Rng,
  watch: fn(Duration, ServerId, Sighting),
) -> Outcome {
  require summaries.size >= 1, faults.crashes.all(crash => crash.server < summaries.size)
  proved require every id, own in summaries { own.is_first_of(id, origin_of(summaries)) }
  claim result.fates.size == summaries.size
  claim every id, fate in result.fates {
    if fate is :answered(answer, _) {
      answer.covered.has(id) and answer.comes_from(origin_of(summaries))
    }
  }

  // A backup has its own server's players and no others, whenever that server crashed.
  claim every id, fate in result.fates {
    if fate is :crashed(backup, _) { backup.is_first_of(id, origin_of(summaries)) }
  }

  // Each server that's meant to crash does, at the earliest of its times, and no other server does.
  claim every crash in faults.crashes {
    result.fates[crash.server] is :crashed(_, at) and at <= crash.at
  }

  claim every id, fate in result.fates {
    if fate is :crashed(_, at) { faults.has_crash(id, at) }
  }

  // Every server that stays up has an answer, which on a sound network covers all that stay up.
  claim every id, fate in result.fates {
    if faults.spares(id) { fate is :answered(_, _) }
  }

  claim every fate in result.fates {
    if faults.is_sound() and fate is :answered(answer, _) {
      every id in 0..summaries.size {
        if faults.spares(id) { answer.covered.has(id) }
      }
    }
  }

  // Whatever fails, nobody waits for longer than this.
  spec doublings = round_count((old summaries).size)
  spec longest_round = faults.max_delay.micros() + retry_micros() * (1 + doublings * tries)
  spec deadline = doublings * longest_round
  claim every fate in result.fates {
    if fate is :answered(_, at) { at.micros() <= deadline }
  }

  var simulation = Simulation(summaries, tries, faults, rng)
  spec setting = simulation.network.setting
  prove every id in 0..setting.fleet {
    if faults.spares(id) { not setting.crashing.has(id) }
  }

  while simulation.step(watch) {
    decreases (work_left(simulation.hosts), simulation.network.load())
  }

  prove setting.last_deadline() == deadline
  Outcome { fates: simulation.hosts.map(host => host.fate()), traffic: simulation.network.traffic }
}

// Every run ends. That's claimed here, since an onlooker that prints may block for ever.
pub fn run_unwatched(
  take summaries: List<Summary>,
  tries: Tries,
  faults: Faults,
  take rng: random.Rng,
) -> Outcome {
  require summaries.size >= 1, faults.crashes.all(crash => crash.server < summaries.size)
  proved require every id, own in summaries { own.is_first_of(id, origin_of(summaries)) }
  claim terminates

  run(summaries, tries, faults, rng, (_, _, _) => {})
}

fn Host.fate(self) -> Fate {
  proved require @crashed_at is not none or (@node.alarm is none and @finished_at is not none)
  claim never panics
  claim if result is :answered(_, at) { @finished_at == at }

  if @crashed_at is some(at) { return :crashed(@node.backup(), at) }
  :answered(answer_of(@node), @finished_at else panic("a server with no alarm set has finished"))
}

fn answer_of(node: Server) -> Frozen<Summary> {
  proved require node.alarm is none
  claim never panics

  node.answer() else panic("a server with no alarm set has its answer")
}
