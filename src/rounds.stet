// Who swaps with whom.
//
// The fleet is halved again and again, down to single servers. The rounds put those halves back
// together, smallest first, so the group that a server knows about doubles each time.
import ./span { Span }
import ./summary { ServerId }

pub type FleetSize = Int where it >= 1

// A round joins a server's own half of a group with the other half. If the fleet's size isn't a
// power of two, some servers have an empty other half in the first round.
pub data Round { own: Span, other: Span }

// Every server of a fleet has the same number of rounds.
pub fn schedule(id: ServerId, fleet: FleetSize) -> List<Round> {
  require id < fleet

  var rounds = List<Round>(), group = Span { start: 0, end: fleet }, largest_group: Int = fleet
  while largest_group > 1 {
    lower = group.lower_half()
    upper = group.upper_half()
    round = if lower.has(id) {
      Round { own: lower, other: upper }
    } else {
      Round { own: upper, other: lower }
    }

    rounds.push(round)
    group = round.own
    largest_group = largest_group.ceil_div(2)
  }

  rounds.reversed()
}

// The servers to ask for the other half's summary, since any of them can give it. Wave 0 is the
// partner. Each later wave has twice as many substitutes, so that even a large outage takes few
// waves to search. The result is empty once the whole half has been asked.
pub fn Round.contacts(self, id: ServerId, wave: Size) -> List<ServerId> {
  require @own.has(id)

  // Each server starts from its own position, which spreads the requests over the half.
  position = id - @own.start
  var ids = List<ServerId>()
  for turn in (1 << wave) - 1..min((2 << wave) - 1, @other.length()) {
    ids.push(@other.start + (position + turn) % @other.length())
  }

  ids
}
