fn waves(round: Round, id: ServerId) -> List<List<ServerId>> {
  List.filled_by(7, wave => round.contacts(id, wave)).filter(ids => not ids.is_empty())
}

fn members(group: Span) -> List<ServerId> { List.filled_by(group.length(), at => group.start + at) }

test "a server asks its partner, and then more and more substitutes" {
  expect schedule(5, 16).map(round => waves(round, 5))
    == [[[4]], [[7], [6]], [[1], [2, 3], [0]], [[13], [14, 15], [8, 9, 10, 11], [12]]]
}

test "the odd server out skips the first round" {
  expect schedule(0, 3).map(round => waves(round, 0)) == [[], [[1], [2]]]
}

test "the number of rounds is the number of doublings" {
  expect [1, 2, 3, 4, 5, 1024, 1025].map(fleet => schedule(0, fleet).size)
    == [0, 1, 2, 2, 3, 10, 11]
}

test "a server's rounds reach each of the others once" {
  fleet = each(1..34)
  for id in 0..fleet {
    reached = schedule(id, fleet).flat_map(round => waves(round, id).flat_map(ids => ids))
    expect (reached + [id]).sorted() == members(Span { start: 0, end: fleet })
  }
}

test "each contact's wave is the one that asks it" {
  for round in schedule(5, each(6..34)) {
    for wave, ids in waves(round, 5) { expect ids.all(id => round.wave_of(5, id) == wave) }
  }
}

test "both halves agree on each round" {
  fleet = each(1..34)
  for id in 0..fleet {
    for number, round in schedule(id, fleet) {
      for other in members(round.other) {
        expect schedule(other, fleet)[number] == Round { own: round.other, other: round.own }
      }
    }
  }
}
