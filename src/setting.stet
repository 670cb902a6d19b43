// The terms in which the servers' and the network's proofs rely on each other. None of it is built,
// so no server can act on what's here.
import ./rounds { group, other_half, round_count }
import ./server { Action, Message }
import ./summary { Origin, ServerId, Summary }

part proofs/setting

// What stays the same throughout a run.
pub spec data Setting { fleet: Size, origin: Origin }

// Server `id` may start this round with this summary: it has real scores, from its own group only.
pub spec fn Setting.may_hold(self, id: ServerId, round: Int, summary: Summary) -> Bool {
  opaque
  summary.comes_from(@origin) and every member: ServerId {
    if summary.covered.has(member) { group(id, @fleet, round).has(member) }
  }
}

// The two are in opposite halves of a group in this round.
pub spec fn Setting.are_opposite(self, a: ServerId, b: ServerId, round: Int) -> Bool {
  a < @fleet
    and b < @fleet
    and round < round_count(@fleet)
    and other_half(a, @fleet, round).has(b)
    and other_half(b, @fleet, round).has(a)
}

pub spec fn Setting.may_send(self, from: ServerId, to: ServerId, message: Message) -> Bool {
  match message {
    :request(round) => @are_opposite(from, to, round)
    :busy(round) => @are_opposite(from, to, round)
    :reply(round, sent) => @are_opposite(from, to, round) and @may_hold(from, round, sent.value)
  }
}

pub spec fn Setting.may_do(self, id: ServerId, actions: [Action]) -> Bool {
  every action in actions {
    if action is :send(to, message) { @may_send(id, to, message) }
  }
}
