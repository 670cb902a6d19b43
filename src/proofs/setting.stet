part of setting

pub proof fn may_hold_own(setting: Setting, id: ServerId, own: Summary) {
  require id < setting.fleet, own.is_first_of(id, setting.origin)
  claim setting.may_hold(id, 0, own)

  rounds.groups_double(id, setting.fleet, 0)
}

// So a server that follows the rules never has to refuse a reply.
pub proof fn halves_never_overlap(
  setting: Setting,
  id: ServerId,
  from: ServerId,
  round: Int,
  mine: Summary,
  theirs: Summary,
) {
  require setting.are_opposite(from, id, round)
  require setting.may_hold(id, round, mine), setting.may_hold(from, round, theirs)
  claim every member: ServerId {
    not (mine.covered.has(member) and theirs.covered.has(member))
  }

  rounds.halves_agree(id, from, setting.fleet, round)

  // So the sender's group is this server's other half, which is apart from its own.
  rounds.halves_join(id, setting.fleet, round)
}

pub proof fn may_hold_merged(
  setting: Setting,
  id: ServerId,
  from: ServerId,
  round: Int,
  mine: Summary,
  theirs: Summary,
  both: Summary,
) {
  require setting.are_opposite(from, id, round), both.is_merge_of(mine, theirs)
  require setting.may_hold(id, round, mine), setting.may_hold(from, round, theirs)
  claim setting.may_hold(id, round + 1, both)

  rounds.halves_agree(id, from, setting.fleet, round)
}

pub proof fn may_go_on_without(setting: Setting, id: ServerId, round: Int, mine: Summary) {
  require round < round_count(setting.fleet), setting.may_hold(id, round, mine)
  require every member: ServerId {
    not (other_half(id, setting.fleet, round).has(member) and setting.is_dependable(member))
  }

  claim setting.may_hold(id, round + 1, mine)
}

pub proof fn deadlines_rise(setting: Setting, earlier: Int, later: Int) {
  require earlier <= later
  claim setting.deadline(earlier) <= setting.deadline(later)
}

// A server can start its tries again on any busy message that was sent in time.
pub proof fn round_has_room(setting: Setting, round: Int, wave: Int) {
  require round < round_count(setting.fleet), wave >= 0
  claim setting.deadline(round) + setting.max_delay.micros() + retry_micros()
    <= setting.latest_alarm(round, wave, 0)
}
