// What an engineer can decide about a site. Nothing else changes its settlement figures.
import json { Json }
import ./field_book { Note }
import ./times
import ./units { KnownHeight }

pub type Decision =
  | accept_round(Acceptance)
  | reject_round(RoundChoice)
  | retire_reference(Retirement)
  | replace_marker(Replacement)
  | correct_height(HeightCorrection)

pub Decision is Json { tag = :member("action") }

// `reason` says why the round is accepted, and is needed if its checks cast doubt on it.
pub data Acceptance { round: Text, reason: Note? = none }

pub data RoundChoice { round: Text }

// The reference is left out of the rounds surveyed at or after `from`, or of every round.
pub data Retirement { point: Text, from: Moment? = none }

// Rounds surveyed at or after `at` read the point's new marker.
pub data Replacement { point: Text, at: Moment }

// Mends a reference's known height that was entered wrongly. It applies to every round.
pub data HeightCorrection { point: Text, height_mm: KnownHeight }

pub fn Decision.check_is_past(self, now: Moment) {
  match self {
    :retire_reference(Retirement { from, .. }) => if from is some(at) {
      times.check_is_past("from", at, now)
    }
    :replace_marker(Replacement { at, .. }) => times.check_is_past("at", at, now)
    :accept_round(_) | :reject_round(_) | :correct_height(_) => {}
  }
}
