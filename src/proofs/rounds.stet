part of rounds

// A round's two halves don't overlap, and together they make the next round's group.
pub proof fn halves_join(id: ServerId, fleet: Size, round: Int) {
  require round < round_count(fleet)

  spec own = group(id, fleet, round)
  spec other = other_half(id, fleet, round)
  claim own.end <= other.start or other.end <= own.start
  claim every member: ServerId {
    group(id, fleet, round + 1).has(member) == (own.has(member) or other.has(member))
  }
}

// A server starts alone, and its group at most doubles in each round.
pub proof fn groups_double(id: ServerId, fleet: Size, round: Int) {
  require 0 <= round <= round_count(fleet)
  decreases round_count(fleet) - round
  claim group(id, fleet, round).length() <= 1 << round
  claim round == round_count(fleet) or other_half(id, fleet, round).length() <= 1 << round

  if round < round_count(fleet) { groups_double(id, fleet, round + 1) }
}

pub proof fn waves_are_few(id: ServerId, fleet: Size, round: Size, wave: Size) {
  require round < round_count(fleet), asked_before(wave) < other_half(id, fleet, round).length()
  claim wave <= round

  groups_double(id, fleet, round)
}

// Whoever a server asks in a round has the same two halves in that round, the other way around.
pub proof fn halves_agree(id: ServerId, partner: ServerId, fleet: Size, round: Int) {
  require id < fleet, round < round_count(fleet), other_half(id, fleet, round).has(partner)
  claim group(partner, fleet, round) == other_half(id, fleet, round)
  claim other_half(partner, fleet, round) == group(id, fleet, round)

  members_agree(id, partner, fleet, round + 1)
}

proof fn members_agree(id: ServerId, member: ServerId, fleet: Size, round: Int) {
  require group(id, fleet, round).has(member)
  decreases max(round_count(fleet) - round, 0)
  claim group(member, fleet, round) == group(id, fleet, round)

  if round < round_count(fleet) { members_agree(id, member, fleet, round + 1) }
}

proof fn one_server_per_turn(round: Round, id: ServerId, turn: Int, contact: ServerId) {
  require round.own.has(id), 0 <= turn < round.other.length()
  claim (contact == round.other.start + (id - round.own.start + turn) % round.other.length())
    == (round.other.has(contact) and round.turn_of(id, contact) == turn)
}
