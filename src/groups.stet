// Works out the different answers that a run gave, and which servers gave each.
import parallel
import ./backups { Answer, has_own_backups, is_restored }
import ./network { Fate }
import ./summary { ServerId }

// An answer, and the servers that ended the run with it.
pub data Group { holders: List<ServerId>, answer: Answer }

// The groups as the report gives them: restored if that's asked for, and with the most complete
// answer first. They're grouped before they're restored, since different answers can come to cover
// the same servers, with different backups and bounds.
pub fn to_report(fates: [Fate], restore: Bool) -> List<Group> {
  proved require has_own_backups(fates)
  claim every group in result {
    if restore {
      any fate in fates {
        fate is :answered(original, _) and is_restored(group.answer, original.value, fates)
      }
    } else {
      is_as_given(group.answer, fates)
    }
  }

  claim every at in 1..result.size {
    result[at - 1].answer.summary.covered.count() >= result[at].answer.summary.covered.count()
  }

  var found = by_coverage(fates)
  if restore { found = parallel.map(found, group => group.restored(fates)) }
  found.sorted_by(group => -group.answer.summary.covered.count())
}

// Groups the survivors by the servers that their own answers cover, with nothing restored. Servers
// that cover the same servers made the same merges, so their answers are the same.
fn by_coverage(fates: [Fate]) -> List<Group> {
  claim every group in result { is_as_given(group.answer, fates) }

  var found = Map<List<u64>, Group>()
  for id, fate in fates {
    :answered(summary, _) = fate else continue
    answer = Answer { summary }
    found.get_or_insert(summary.covered.key(), Group { holders: [], answer }).holders.push(id)
  }

  found.values()
}

fn Group.restored(self, fates: [Fate]) -> Group {
  proved require has_own_backups(fates)
  claim is_restored(result.answer, @answer.summary.value, fates)

  Group { holders: @holders, answer: backups.restore(@answer.summary, fates) }
}

// Some server ended the run with just this answer, and no backup has been added to it.
spec fn is_as_given(answer: Answer, fates: [Fate]) -> Bool {
  answer.from_backup.is_empty() and any fate in fates {
    fate is :answered(summary, _) and identical(summary.value, answer.summary.value)
  }
}
