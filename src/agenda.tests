test "events come out by time, and ties in the order that they were added" (times: List<u8>) {
  var agenda = Agenda(), added = List<(Duration, ServerId)>()
  for id, time in times {
    at = Duration.from_ms(time % 4)
    agenda.add(Event { at, server: id, input: :alarm })
    added.push((at, id))
  }

  for (at, id) in added.sorted() {
    expect agenda.next() is some(event) and event.at == at and event.server == id
  }

  expect agenda.next() is none
}
