// The rules that each server follows. They know nothing of the network: a server is told what
// happened and when, and returns what it does about it.
//
// In each round, a server asks its partner for the other half's summary and merges that with its
// own, while the partner does the same. If the partner stays silent it asks substitutes, and if the
// whole half does, it goes on without them. A server that says it's busy isn't silent, even if the
// search has already passed it.
must only panic explicitly

import ./rounds { FleetSize, Round, is_schedule }
import ./setting {
  Setting, deadlines_rise, halves_never_overlap, may_go_on_without, may_hold_merged, may_hold_own,
  retry_micros, round_has_room,
}
import ./summary { ServerId, Summary }

part proofs/server

pub const retry_interval = 100ms

pub type Tries = Int where it >= 1

pub type Message =
  | request(round: Size)  // Send me your half's summary for this round.
  | busy(round: Size)     // I'm alive, and will send it when I get that far.
  | reply(round: Size, Frozen<Summary>)

pub type Action = send(to: ServerId, Message) | note(round: Size, Step)

// What a server tells an onlooker about its progress.
pub type Step =
  | merged(from: ServerId)
  | refused_overlap(from: ServerId)
  | substituted(List<ServerId>)
  | went_back(to: ServerId)
  | gave_up

data Waiter { id: ServerId, round: Size }

pub type Server {
  pub readonly id: ServerId,
  rounds: List<Round>,
  tries: Tries,  // how many requests in a row go unanswered before it asks someone else

  // What it had at the start of each round so far. Slower servers still need the earlier ones.
  summaries: List<Frozen<Summary>>,
  waiters: List<Waiter> = [],
  wave: Size = 0,
  unanswered: Size = 0,

  // When to call `wake`. It's none once the server has its answer.
  pub readonly alarm: Duration? = 0s,
  pub readonly setting: ProofOnly<Setting>,
}
  claim 1 <= @summaries.size <= @rounds.size + 1
  claim every kept in @summaries { kept.covered.has(@id) }
  claim @id < @setting.fleet and is_schedule(@rounds, @id, @setting.fleet)
  claim every round, kept in @summaries { @setting.may_hold(@id, round, kept.value) }
  claim every waiter in @waiters { @setting.are_opposite(@id, waiter.id, waiter.round) }
  claim @wave <= @rounds.size and @unanswered <= @tries and @tries == @setting.tries
  claim if @unanswered > 0 { @wave < @rounds.size and @summaries.size <= @rounds.size }
  claim if @rounds.get(@summaries.size - 1) is some(present) {
    @setting.may_reach_wave(@id, present, @wave)
  }
  // It has an alarm set until it has its answer, and it's never behind its deadlines.
  claim if @alarm is some(due) {
    due.micros() <= @setting.latest_alarm(@summaries.size - 1, @wave, @unanswered)
  } else {
    @summaries.size == @rounds.size + 1
  }
  claim every method { @id == old @id and identical(@setting, old @setting) }

// It hasn't slept through its alarm, and the clock hasn't gone back since it set it.
pub spec fn Server.is_on_time(self, now: Duration) -> Bool {
  if @alarm is some(due) { now <= due and due.micros() <= now.micros() + retry_micros() }
}

// It has asked this dependable server, and has heard nothing since.
pub spec fn Server.awaits(self, contact: ServerId) -> Bool {
  @unanswered > 0
    and @setting.is_dependable(contact)
    and @rounds[@round()].is_contact(@id, @wave, contact)
}

// It hasn't passed this server's wave, or used any of that wave's tries.
pub spec fn Server.owes_every_try(self, contact: ServerId) -> Bool {
  @unanswered == 0 and @rounds[@round()].turn_of(@id, contact) >= rounds.asked_before(@wave)
}

// It has finished, or has just asked everyone that it awaits and set its alarm.
pub spec fn Server.has_acted(self, now: Duration, actions: [Action]) -> Bool {
  due = @alarm else return true
  due.micros() == now.micros() + retry_micros() and every contact: ServerId {
    if @awaits(contact) { has_request(actions, contact, @round()) }
  }
}

pub spec fn has_request(actions: [Action], contact: ServerId, round: Size) -> Bool {
  any action in actions {
    action is :send(to, :request(about)) and to == contact and about == round
  }
}

// This falls whenever the server's alarm rings or it ends a round.
pub spec fn Server.work_left(self) -> Int {
  claim result >= 0

  due = @alarm else return 0
  proof finishes_in_time(self)
  1 + (@setting.last_deadline() - due.micros()) + (@rounds.size - @round())
}

pub spec fn is_response(message: Message, round: Int) -> Bool {
  match message {
    :request(_) => false
    :busy(about) | :reply(about, _) => about == round
  }
}

pub fn Server.new(
  id: ServerId,
  fleet: FleetSize,
  own: Summary,
  tries: Tries,
  setting: ProofOnly<Setting>,
) -> Server {
  require own.covered.has(id)
  proved require fleet == setting.fleet and id < fleet and own.is_first_of(id, setting.origin)
  proved require tries == setting.tries
  claim result.id == id and identical(result.setting, setting) and result.alarm == 0s

  proof may_hold_own(setting, id, own)
  Server { id, rounds: rounds.schedule(id, fleet), tries, summaries: [Frozen.of(own)], setting }
}

// The summary of its own players, as it was before the rounds began.
pub fn Server.backup(self) -> Frozen<Summary> {
  claim result.is_first_of(@id, @setting.origin)

  proof rounds.groups_double(@id, @setting.fleet, 0)
  @summaries[0]
}

// Returns none until every round is over.
pub fn Server.answer(self) -> Frozen<Summary>? {
  claim if @alarm is none { result is not none }
  claim if result is some(last) { last.covered.has(@id) and last.comes_from(@setting.origin) }
  claim if result is some(last) {
    every id in 0..@setting.fleet {
      if @setting.is_dependable(id) { last.covered.has(id) }
    }
  }

  @summaries.get(@rounds.size)
}

pub fn Server.wake(edit self, now: Duration) -> List<Action> {
  proved require @is_on_time(now)
  proved require if @alarm == now {
    every contact: ServerId { not @awaits(contact) }
  }

  claim @setting.may_do(@id, result, now)
  claim if old @alarm == now {
    @has_acted(now, result) and @work_left() < old @work_left()
  } else {
    identical(self, old self) and result.is_empty()
  }

  var actions = List<Action>()
  if @alarm is not some(due) or now < due { return actions }
  if @unanswered >= @tries {
    @wave += 1
    @unanswered = 0
    substitutes = @rounds[@round()].contacts(@id, @wave)
    actions.push(
      :note(@round(), if substitutes.is_empty() { :gave_up } else { :substituted(substitutes) })
    )
  }

  @ask(now, edit actions)
  actions
}

pub fn Server.receive(edit self, from: ServerId, message: Message, now: Duration) -> List<Action> {
  proved require @setting.may_send(from, @id, message, now.micros() - @setting.max_delay.micros())
  proved require @is_on_time(now)
  claim @setting.may_do(@id, result, now)

  // A request always gets one response, at once.
  claim if message is :request(round) {
    result.size == 1
      and result[0] is :send(to, response)
      and to == from
      and is_response(response, round)
  }

  // Whoever says that it's busy gets all of its tries again, however late in the round that is.
  claim if message is :busy(round) and round == @round() { @owes_every_try(from) }

  // A reply for the present round ends it, and a busy message for that round starts the count of
  // tries again, from the sender's wave if that's an earlier one. No other message affects its
  // wait.
  claim if message is :reply(round, _) and round == old @round() {
    @round() > round and @has_acted(now, result) and @work_left() < old @work_left()
  } else {
    @round() == old @round()
      and @alarm == old @alarm
      and (message is :request(_) or result.all(action => action is :note(_, :went_back(_))))
      and if is_response(message, @round()) {
        @unanswered == 0 and @wave == min(old @wave, @rounds[@round()].wave_of(@id, from))
      } else {
        @unanswered == old @unanswered and @wave == old @wave
      }
  }

  var actions = List<Action>()
  match message {
    :request(round) => if @summaries.get(round) is some(kept) {
      actions.push(:send(from, :reply(round, kept)))
    } else {
      proof meets_deadline(self, round)
      @waiters.push_unique(Waiter { id: from, round })
      actions.push(:send(from, :busy(round)))
    }
    :busy(round) => if round == @round() {
      their_wave = @rounds[round].wave_of(@id, from)
      if their_wave < @wave {
        @wave = their_wave
        actions.push(:note(round, :went_back(from)))
      }

      proof round_has_room(@setting, round, @wave)
      @unanswered = 0
    }
    // A reply for an earlier round is a repeat, or came too late.
    :reply(round, theirs) => if round == @round() and round < @rounds.size {
      @merge(from, theirs.value, now, edit actions)
    }
  }

  actions
}

pub fn Server.round(self) -> Size { @summaries.size - 1 }

fn Server.merge(
  edit self,
  from: ServerId,
  theirs: Summary,
  now: Duration,
  edit actions: List<Action>,
) {
  proved require @setting.are_opposite(from, @id, @round())
    and @setting.may_hold(from, @round(), theirs)
  proved require @setting.may_do(@id, actions, now)
  proved require @is_on_time(now)
  claim @setting.may_do(@id, actions, now) and @has_acted(now, actions)

  // The schedule keeps the halves apart, so a reply is never refused.
  claim @round() > old @round()

  round = @round()
  spec mine = @summaries[round].value
  proof halves_never_overlap(@setting, @id, from, round, mine, theirs)
  if @summaries[round].merge(theirs) is some(both) {
    proof may_hold_merged(@setting, @id, from, round, mine, theirs, both)
    actions.push(:note(round, :merged(from)))
    @finish_round(Frozen.of(both), edit actions)
    @ask(now, edit actions)
  } else {
    actions.push(:note(round, :refused_overlap(from)))
  }
}

// Sends this wave's requests, after finishing any round that has nobody left to ask.
fn Server.ask(edit self, now: Duration, edit actions: List<Action>) {
  proved require @setting.may_do(@id, actions, now)
  proved require @is_on_time(now) and @unanswered < @tries
  claim @setting.may_do(@id, actions, now) and @has_acted(now, actions)
  claim @round() >= old @round()

  retry_at = now + retry_interval
  if retry_at - now != retry_interval { panic("the clock ran out, after 36,000 years") }
  while @round() < @rounds.size {
    contacts = @rounds[@round()].contacts(@id, @wave)
    if not contacts.is_empty() {
      for at, to in contacts {
        invariant every asked in contacts[..at] { has_request(actions, asked, @round()) }

        proof rounds.halves_agree(@id, to, @setting.fleet, @round())
        actions.push(:send(to, :request(@round())))
      }

      // There are no more waves than rounds, which is all that the deadline has time for.
      proof rounds.waves_are_few(@id, @setting.fleet, @round(), @wave)
      @unanswered += 1
      @alarm = retry_at
      return
    }

    proof may_go_on_without(@setting, @id, @round(), @summaries[@round()].value)
    @finish_round(@summaries[@round()], edit actions)
  }

  @alarm = none
}

fn Server.finish_round(edit self, outcome: Frozen<Summary>, edit actions: List<Action>) {
  proved require outcome.covered.has(@id) and @setting.may_hold(@id, @round() + 1, outcome.value)
  proved require @round() < @rounds.size
  claim @setting.may_add(@id, old actions, actions)
  claim @round() == old @round() + 1 and @alarm == old @alarm and @unanswered == 0

  proof meets_deadline(self, @round() + 1)
  proof if @round() + 1 < @rounds.size { round_has_room(@setting, @round() + 1, 0) }
  @summaries.push(outcome)
  @wave = 0
  @unanswered = 0
  next = @round()
  for waiter in @waiters {
    if waiter.round == next { actions.push(:send(waiter.id, :reply(next, outcome))) }
  }

  @waiters.retain(waiter => waiter.round != next)
}
