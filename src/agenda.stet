// The events that have yet to happen in a simulation.
must only panic explicitly

import ./server { Message }
import ./summary { ServerId }

pub type Input = crash | alarm | message(from: ServerId, Message)
pub data Event { at: Duration, server: ServerId, input: Input }

data Entry { event: Event, sequence: Size }

pub type Agenda {
  entries: Heap<Entry> = Heap(),
  added: Size = 0,
  // The same events in no particular order, for proofs.
  pub readonly pending: ProofOnly<List<Event>> = proof_only([]),
}
  claim is_heap(@entries.items(), is_sooner)
  claim is_permutation(@pending, events_of(@entries.items()))

spec fn events_of(entries: [Entry]) -> [Event] { entries.map(entry => entry.event) }

// Events at the same time happen in the order that they were added.
fn is_sooner(a: Entry, b: Entry) -> Bool { (a.event.at, a.sequence) < (b.event.at, b.sequence) }

pub fn Agenda.new() -> Agenda {
  claim result.pending.is_empty()

  Agenda {}
}

pub fn Agenda.add(edit self, take event: Event) {
  claim identical(@pending, old @pending + [event])

  entry = Entry { event, sequence: @added }
  spec all = @entries.items() + [entry]
  @pending = proof_only(@pending + [entry.event])
  @entries.push(entry, is_sooner)
  @added += 1
  proof permutation_map(@entries.items(), all, each => each.event)
}

// Removes the soonest event.
pub fn Agenda.next(edit self) -> Event? {
  claim if result is none { (old @pending).is_empty() and @pending.is_empty() }
  claim if result is some(event) { is_permutation(@pending + [event], old @pending) }
  claim if result is some(event) {
    every later in @pending { event.at <= later.at }
  }

  entry = try @entries.pop(is_sooner)
  @pending = proof_only(events_of(@entries.items()))
  entry.event
}
