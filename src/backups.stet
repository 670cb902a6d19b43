// Brings crashed servers' players back into an answer, once the run is over.
import ./network { Fate }
import ./summary { ServerId, Summary }

pub data Restored { answer: Frozen<Summary>, from_backup: List<ServerId> }

// Adds the backups one at a time, lowest server first. Each merge compresses, so any other order
// could give other bounds.
pub fn restore(original: Frozen<Summary>, fates: [Fate]) -> Restored {
  var answer = original, from_backup = List<ServerId>()
  for id, fate in fates {
    :crashed(backup, _) = fate else continue

    // The merge is refused if the answer already covers this server.
    both = answer.merge(backup.value) else continue
    answer = Frozen.of(both)
    from_backup.push(id)
  }

  Restored { answer, from_backup }
}
