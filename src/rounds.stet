// Who swaps with whom.
//
// The fleet is halved again and again, down to single servers. The rounds put those halves back
// together, smallest first, so the group that a server knows about doubles each time.
must only panic explicitly

import ./span { Span }
import ./summary { ServerId }

part proofs/rounds

pub type FleetSize = Int where it >= 1

// A round joins a server's own half of a group with the other half. If the fleet's size isn't a
// power of two, some servers have an empty other half in the first round.
pub data Round { own: Span, other: Span }

// The fewest doublings that reach the fleet's size.
pub spec fn round_count(fleet: Int) -> Int {
  decreases max(fleet, 0)
  claim result >= 0
  claim fleet <= 1 << result and (result == 0 or 1 << (result - 1) < fleet)

  if fleet <= 1 { 0 } else { 1 + round_count((fleet + 1) / 2) }
}

// The servers that this one can know about when it starts a round, counting from round 0.
pub spec fn group(id: ServerId, fleet: Size, round: Int) -> Span {
  decreases max(round_count(fleet) - round, 0)
  claim result.end <= fleet and (id >= fleet or result.has(id))

  if round >= round_count(fleet) { return Span { start: 0, end: fleet } }
  split(group(id, fleet, round + 1), id).own
}

// The servers that it asks about in that round.
pub spec fn other_half(id: ServerId, fleet: Size, round: Int) -> Span {
  split(group(id, fleet, round + 1), id).other
}

fn split(whole: Span, id: ServerId) -> Round {
  lower = whole.lower_half()
  upper = whole.upper_half()
  if lower.has(id) {
    Round { own: lower, other: upper }
  } else {
    Round { own: upper, other: lower }
  }
}

pub spec fn is_schedule(rounds: [Round], id: ServerId, fleet: Size) -> Bool {
  rounds.size == round_count(fleet) and every number, round in rounds {
    round.own == group(id, fleet, number) and round.other == other_half(id, fleet, number)
  }
}

// Every server of a fleet has the same number of rounds.
pub fn schedule(id: ServerId, fleet: Size) -> List<Round> {
  require id < fleet
  claim is_schedule(result, id, fleet)
  claim terminates

  var rounds = List<Round>(), whole = Span { start: 0, end: fleet }, largest_group: Int = fleet
  while largest_group > 1 {
    invariant rounds.size + round_count(largest_group) == round_count(fleet)
    invariant whole == group(id, fleet, round_count(largest_group))
    invariant every done, round in rounds {
      round == split(group(id, fleet, round_count(fleet) - done), id)
    }

    round = split(whole, id)
    rounds.push(round)
    whole = round.own
    largest_group = largest_group.ceil_div(2)
  }

  rounds.reversed()
}

// How many servers the waves before this one have room for.
pub spec fn asked_before(wave: Int) -> Int {
  require wave >= 0

  (1 << wave) - 1
}

// Where `contact` comes in the order that server `id` asks the other half in.
pub spec fn Round.turn_of(self, id: ServerId, contact: ServerId) -> Int {
  opaque

  claim result >= 0 and (result < @other.length() or @other.length() == 0)

  if @other.length() == 0 { return 0 }
  (contact - @other.start - (id - @own.start)).floor_mod(@other.length())
}

pub spec fn Round.is_contact(self, id: ServerId, wave: Size, contact: ServerId) -> Bool {
  @other.has(contact) and asked_before(wave) <= @turn_of(id, contact) < asked_before(wave + 1)
}

// The servers to ask for the other half's summary, since any of them can give it. Wave 0 is the
// partner. Each later wave has twice as many substitutes, so that even a large outage takes few
// waves to search. The result is empty once the whole half has been asked.
pub fn Round.contacts(self, id: ServerId, wave: Size) -> List<ServerId> {
  require @own.has(id)
  proved require wave <= 56
  claim every contact: ServerId { result.has(contact) == @is_contact(id, wave, contact) }
  claim result.is_empty() == (asked_before(wave) >= @other.length())

  // Each server starts from its own position, which spreads the requests over the half.
  position = id - @own.start
  var ids = List<ServerId>()
  for turn in (1 << wave) - 1..min((2 << wave) - 1, @other.length()) {
    invariant every contact: ServerId {
      ids.has(contact)
        == (@other.has(contact) and asked_before(wave) <= @turn_of(id, contact) < turn)
    }

    next = @other.start + (position + turn) % @other.length()
    prove every contact: ServerId {
      (contact == next) == (@other.has(contact) and @turn_of(id, contact) == turn)
    } by {
      one_server_per_turn(self, id, turn, contact)
    }

    ids.push(next)
  }

  ids
}

// The wave in which server `id` asks `contact`.
pub fn Round.wave_of(self, id: ServerId, contact: ServerId) -> Size {
  require @own.has(id), @other.has(contact)
  claim @is_contact(id, result, contact)

  position = id - @own.start
  turn = (contact - @other.start - position).floor_mod(@other.length())
  (turn + 1).bit_width() - 1
}
