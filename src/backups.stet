// Brings crashed servers' players back into an answer, once the run is over.
import ./network { Fate }
import ./summary { Origin, ServerId, Summary }

// A summary that a run ends with, and the servers in it that came from their backups.
pub data Answer { summary: Frozen<Summary>, from_backup: List<ServerId> = [] }

pub spec fn has_crashed(fates: [Fate], id: Int) -> Bool { fates.get(id) is some(:crashed(_, _)) }

// Each backup covers its own server, and no other.
pub spec fn has_own_backups(fates: [Fate]) -> Bool {
  every id, fate in fates {
    if fate is :crashed(backup, _) {
      every other: ServerId { backup.covered.has(other) == (other == id) }
    }
  }
}

pub spec fn has_backups_from(fates: [Fate], origin: Origin) -> Bool {
  every fate in fates {
    if fate is :crashed(backup, _) { backup.comes_from(origin) }
  }
}

// The crashed servers below `end` that an answer leaves out, in rising order.
spec fn lacked_by(answer: Summary, fates: [Fate], end: Int) -> [Int] {
  range_list(0, end).filter(id => has_crashed(fates, id) and not answer.covered.has(id))
}

// The answer covers what the original did, the crashed servers and no others. It names those that
// it gained, and is still made from the fleet's own scores and limits.
pub spec fn is_restored(answer: Answer, original: Summary, fates: [Fate]) -> Bool {
  (every id: ServerId {
    answer.summary.covered.has(id) == (original.covered.has(id) or has_crashed(fates, id))
  })
    and answer.from_backup == lacked_by(original, fates, fates.size)
    and every origin: Origin {
      if original.comes_from(origin) and has_backups_from(fates, origin) {
        answer.summary.comes_from(origin)
      }
    }
}

// Adds the backups one at a time, lowest server first. Each merge compresses, so any other order
// could give other bounds.
pub fn restore(original: Frozen<Summary>, fates: [Fate]) -> Answer {
  proved require has_own_backups(fates)
  claim is_restored(result, original.value, fates)

  var summary = original, from_backup = List<ServerId>()
  for id, fate in fates {
    invariant every other: ServerId {
      summary.covered.has(other)
        == (original.covered.has(other) or (other < id and has_crashed(fates, other)))
    }

    :crashed(backup, _) = fate else continue

    // The merge is refused if the answer already covers this server.
    both = summary.merge(backup.value) else continue
    summary = Frozen.of(both)
    from_backup.push(id)
  }

  Answer { summary, from_backup }
}
