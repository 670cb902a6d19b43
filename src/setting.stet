// The terms in which the servers' and the network's proofs rely on each other. None of it is built,
// so no server can act on what's here.
import ./rounds { Round, asked_before, group, other_half, round_count }
import ./server { Action, Message, Tries }
import ./summary { Origin, ServerId, Summary }

part proofs/setting

// How long a server waits before it asks again. The claims have this number apart from the code's
// `server.retry_interval`, so that a slip in one can't change both.
pub spec fn retry_micros() -> Int { 100_000 }

// On a sound network a message takes less than this, so a request and its response beat the retry.
pub spec fn half_retry_micros() -> Int { retry_micros() / 2 }

// What stays the same throughout a run.
pub spec data Setting {
  fleet: Size,
  origin: Origin,
  tries: Tries,
  max_delay: Duration,
  is_sound: Bool = false,         // whether a response always comes before the next retry is due
  crashing: List<ServerId> = [],  // the servers that crash at some time
} where max_delay >= 0s

// Nobody may give up on this server.
pub spec fn Setting.is_dependable(self, id: ServerId) -> Bool {
  @is_sound and not @crashing.has(id)
}

// Every server that's up has started this round by now. Times here are in microseconds, since a
// Duration has a limit. A round can last until the last busy message arrives, then until the next
// alarm, and then for every try of every wave.
pub spec fn Setting.deadline(self, round: Int) -> Int {
  opaque
  round * (@max_delay.micros() + retry_micros() + retry_micros() * round_count(@fleet) * @tries)
}

pub spec fn Setting.last_deadline(self) -> Int { @deadline(round_count(@fleet)) }

// The latest that a server's alarm can be set for, with time left for its remaining tries.
pub spec fn Setting.latest_alarm(self, round: Int, wave: Int, unanswered: Int) -> Int {
  if round >= round_count(@fleet) { return @deadline(round) }
  @deadline(round + 1) - retry_micros() * ((round_count(@fleet) - wave) * @tries - unanswered)
}

// Server `id` may start this round with this summary. It has real scores, from that server's group
// only, and leaves out no dependable server in the group.
pub spec fn Setting.may_hold(self, id: ServerId, round: Int, summary: Summary) -> Bool {
  opaque
  known = group(id, @fleet, round)
  summary.comes_from(@origin) and every member: ServerId {
    if summary.covered.has(member) {
      known.has(member)
    } else {
      not (known.has(member) and @is_dependable(member))
    }
  }
}

// The waves before this one asked no dependable server.
pub spec fn Setting.may_reach_wave(self, id: ServerId, round: Round, wave: Size) -> Bool {
  every member: ServerId {
    if round.other.has(member) and @is_dependable(member) {
      round.turn_of(id, member) >= asked_before(wave)
    }
  }
}

// The two are in opposite halves of a group in this round.
pub spec fn Setting.are_opposite(self, a: ServerId, b: ServerId, round: Int) -> Bool {
  a < @fleet
    and b < @fleet
    and round < round_count(@fleet)
    and other_half(a, @fleet, round).has(b)
    and other_half(b, @fleet, round).has(a)
}

pub spec fn Setting.may_send(
  self,
  from: ServerId,
  to: ServerId,
  message: Message,
  at: Int,
) -> Bool {
  match message {
    :request(round) => @are_opposite(from, to, round)
    :busy(round) => @are_opposite(from, to, round) and at <= @deadline(round)
    :reply(round, sent) => @are_opposite(from, to, round) and @may_hold(from, round, sent.value)
  }
}

pub spec fn Setting.may_do(self, id: ServerId, actions: [Action], now: Duration) -> Bool {
  every action in actions {
    if action is :send(to, message) { @may_send(id, to, message, now.micros()) }
  }
}

pub spec fn Setting.may_add(self, id: ServerId, before: [Action], after: [Action]) -> Bool {
  every now: Duration {
    if @may_do(id, before, now) { @may_do(id, after, now) }
  }
}
