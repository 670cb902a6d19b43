part of server

proof fn meets_deadline(node: Server, round: Int) {
  require node.round() < round <= node.rounds.size
  claim node.alarm is some(due) and due.micros() <= node.setting.deadline(round)

  deadlines_rise(node.setting, node.round() + 1, round)
}

pub proof fn finishes_in_time(node: Server) {
  claim if node.alarm is some(due) { due.micros() <= node.setting.last_deadline() }

  if node.round() < node.rounds.size { meets_deadline(node, node.rounds.size) }
}
