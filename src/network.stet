// A simulated network that delays, reorders, loses and repeats messages, and crashes servers.
import random
import ./server { Action, Message, Server, Tries }
import ./summary { ServerId, Summary }

pub type Percent = Int where 0 <= it <= 100, "must be from 0 to 100"
pub type Delay = Duration where it >= 1ms, "must be at least 1ms"
pub data Crash { server: ServerId, at: Duration }

pub data Faults {
  crashes: List<Crash> = [],
  loss: Percent = 0,
  duplicates: Percent = 0,
  max_delay: Delay = 40ms,
}

// How a server ended up. One that crashes has no answer to give, even if it had finished.
pub type Fate = answered(Frozen<Summary>) | crashed(at: Duration)

pub data Traffic { sent: Size = 0, lost: Size = 0, duplicated: Size = 0 }
pub data Outcome { fates: List<Fate>, traffic: Traffic, last_answer_at: Duration }

// What an onlooker sees happen at a server.
pub type Sighting = crashed | step(round: Size, server.Step) | finished(covered: Size)

type Input = crash | alarm | message(from: ServerId, Message)
data Event { at: Duration, sequence: Size, server: ServerId, input: Input }

type Network {
  faults: Faults,
  rng: random.Rng,
  events: Heap<Event> = Heap(),
  scheduled: Size = 0,
  traffic: Traffic = Traffic {},
}

// Events at the same time happen in the order that they were scheduled.
fn is_sooner(a: Event, b: Event) -> Bool { (a.at, a.sequence) < (b.at, b.sequence) }

fn Network.schedule(edit self, at: Duration, id: ServerId, take input: Input) {
  @events.push(Event { at, sequence: @scheduled, server: id, input }, is_sooner)
  @scheduled += 1
}

fn Network.happens(edit self, chance: Percent) -> Bool { @rng.below(100) < chance }

fn Network.send(edit self, from: ServerId, to: ServerId, message: Message, now: Duration) {
  @traffic.sent += 1
  if @happens(@faults.loss) {
    @traffic.lost += 1
    return
  }

  copies = if @happens(@faults.duplicates) { 2 } else { 1 }
  @traffic.duplicated += copies - 1
  for _ in 0..copies {
    delay = Duration.from_ms(@rng.between(1, @faults.max_delay.ms()))
    @schedule(now + delay, to, :message(from, message))
  }
}

// Starts a server with each summary, and runs them until nothing more happens.
pub fn run(
  take summaries: List<Summary>,
  tries: Tries,
  faults: Faults,
  take rng: random.Rng,
  watch: fn(Duration, ServerId, Sighting),
) -> Outcome {
  require summaries.size >= 1, faults.crashes.all(crash => crash.server < summaries.size)

  fleet = summaries.size
  var network = Network { faults, rng }, servers = List<Server>(), last_answer_at = 0s
  var crashed_at = Map<ServerId, Duration>()

  // Crashes are scheduled first, so a server does nothing at the instant of its crash.
  for crash in faults.crashes { network.schedule(crash.at, crash.server, :crash) }
  for id, own in take summaries {
    servers.push(Server(id, fleet, own, tries))
    network.schedule(0s, id, :alarm)
  }

  while network.events.pop(is_sooner) is some(Event { at: now, server: id, input, .. }) {
    if crashed_at.has(id) { continue }
    edit node = servers[id]
    earlier_alarm = node.alarm
    actions: List<Action> = match input {
      :alarm => node.wake(now)
      :message(from, message) => node.receive(from, message, now)
      :crash => {
        crashed_at[id] = now
        watch(now, id, :crashed)
        continue
      }
    }

    for action in actions {
      match action {
        :send(to, message) => network.send(id, to, message, now)
        :note(round, step) => watch(now, id, :step(round, step))
      }
    }

    if node.alarm == earlier_alarm { continue }
    if node.alarm is some(due) {
      network.schedule(due, id, :alarm)
    } else {
      last_answer_at = now
      watch(now, id, :finished(answer_of(node).covered.count()))
    }
  }

  fates = List.filled_by(fleet, id => {
    if crashed_at.get(id) is some(at) {
      Fate.crashed(at)
    } else {
      :answered(answer_of(servers[id]))
    }
  })

  Outcome { fates, traffic: network.traffic, last_answer_at }
}

fn answer_of(node: Server) -> Frozen<Summary> {
  node.answer() else panic("a server with no alarm set has its answer")
}
