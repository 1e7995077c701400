// What an engineer can decide about a site. Nothing else changes its figures or its levels.
import json { Json }
import ./field_book { Note }
import ./triggers { Triggers }
import ./units { KnownHeight, Tolerances }

part proofs/decision

pub type Decision =
  | accept_round(Acceptance)
  | reject_round(RoundChoice)
  | retire_reference(Retirement)
  | replace_marker(Replacement)
  | correct_height(HeightCorrection)
  | withdraw(Withdrawal)
  | set_triggers(Triggers)

pub Decision is Json { tag = :member("action") }

// `reason` says why the round is accepted. It's needed if a reference is flagged, or loops
// conflict.
pub data Acceptance { round: Text, reason: Note? = none }

pub data RoundChoice { round: Text }

// The reference is left out of the rounds surveyed at or after `from`, or of every round.
pub data Retirement { point: Text, from: Moment? = none }

// Rounds surveyed at or after `at` read the point's new marker.
pub data Replacement { point: Text, at: Moment }

// Mends a reference's known height that was entered wrongly. It applies to every round.
pub data HeightCorrection { point: Text, height_mm: KnownHeight }

// The site stands as if the approval with this revision had never been made.
pub data Withdrawal { revision: Int }

// A decision, with the tolerances that its site had when it was made.
pub data Ruling { decision: Decision, tolerances: Tolerances }

// `approved` is all of a site's decisions, and its first is revision 1.
pub spec fn is_withdrawn(approved: [Ruling], revision: Int) -> Bool {
  any at, ruling in approved {
    at >= revision and ruling.decision is :withdraw(withdrawal) and withdrawal.revision == revision
  }
}

// The decisions up to this revision, without the withdrawals and what they withdrew.
spec fn remaining_through(approved: [Ruling], revision: Int) -> [Ruling] {
  decreases revision

  // Nothing counts unless it was approved and not withdrawn, and no other decision is lost.
  claim every kept in result {
    any at, ruling in approved { ruling == kept and not is_withdrawn(approved, at + 1) }
  }

  claim every at, ruling in approved {
    if at < revision <= approved.size
        and ruling.decision is not :withdraw(_)
        and not is_withdrawn(approved, at + 1) {
      result.has(ruling)
    }
  }

  last = approved.get(revision - 1) else return []
  earlier = remaining_through(approved, revision - 1)
  if last.decision is :withdraw(_) or is_withdrawn(approved, revision) {
    earlier
  } else {
    earlier + [last]
  }
}

pub spec fn remaining(approved: [Ruling]) -> [Ruling] { remaining_through(approved, approved.size) }

// The decisions that count, in the order of their approval.
pub fn in_force(approved: [Ruling]) -> List<Ruling> {
  claim result == remaining(approved)

  var by_revision = List<Ruling?>()
  for done, ruling in approved {
    invariant by_revision.size == done
    invariant every at, kept in by_revision {
      if approved[at].decision is :withdraw(_) or is_withdrawn(approved[..done], at + 1) {
        kept is none
      } else {
        kept == approved[at]
      }
    }

    if ruling.decision is :withdraw(withdrawal) {
      by_revision[withdrawal.revision - 1] = none
      by_revision.push(none)
    } else {
      by_revision.push(ruling)
    }
  }

  prove every done in 0..=approved.size {
    by_revision[..done].filter_map(ruling => ruling) == remaining_through(approved, done)
  }

  by_revision.filter_map(ruling => ruling)
}
