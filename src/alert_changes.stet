// What a preview shows of the levels that its decision would change.
import json { Json }
import ./caveats { Caveats, rests_on_doubt }
import ./levels { Subject, level_due }
import ./measure_view { Measure, is_true_to, shows }
import ./snapshot { Snapshot }

pub data AlertChange { before: Measure?, after: Measure? }
pub AlertChange is Json { writes_null = true }

// Whether `listed` has each measure whose level differs, as it is on both sides, and no other.
pub spec fn shows_changes(listed: [AlertChange], before: Snapshot, after: Snapshot) -> Bool {
  is_complete = every key: Subject {
    if level_due(before.history, before.standing.triggers, key)
        != level_due(after.history, after.standing.triggers, key) {
      any change in listed {
        is_true_to(change.before, key, before) and is_true_to(change.after, key, after)
      }
    }
  }

  is_complete and every change in listed {
    change.before?.level != change.after?.level and any key: Subject {
      is_true_to(change.before, key, before) and is_true_to(change.after, key, after)
    }
  }
}

pub fn changes(before: Snapshot, after: Snapshot) -> List<AlertChange> {
  claim shows_changes(result, before, after)

  changed = levels.changes(
    levels.findings(before.history, before.standing.triggers),
    levels.findings(after.history, after.standing.triggers),
  )

  // Each side is judged under its own decisions, since this one may raise a doubt or clear it.
  caveats_before = Caveats(before, changed.filter_map(change => change.before))
  caveats_after = Caveats(after, changed.filter_map(change => change.after))
  prove every change in changed {
    change.before is not some(finding)
      or caveats_before.is_doubtful(finding) == rests_on_doubt(finding, before)
  }

  prove every change in changed {
    change.after is not some(finding)
      or caveats_after.is_doubtful(finding) == rests_on_doubt(finding, after)
  }

  listed = changed.map(change => AlertChange {
    before: change.before.map(finding => Measure(finding, caveats_before)),
    after: change.after.map(finding => Measure(finding, caveats_after)),
  })

  prove every at, change in changed {
    shows(listed[at].before, change.before, rests_on_doubt(change.before, before))
      and shows(listed[at].after, change.after, rests_on_doubt(change.after, after))
  }

  listed
}
