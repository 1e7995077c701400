// Why a well-formed decision can be refused a preview. Its dates are checked first, and then
// whether it suits the site.
import error
import ./checks { Checks }
import ./decision {
  Acceptance, Decision, Replacement, Retirement, Ruling, Withdrawal, is_withdrawn,
}
import ./field_book { FieldBook }
import ./standing { Reference, Standing }
import ./state { State }
import ./times

pub fn check_dates(decision: Decision, now: Moment) {
  match decision {
    :retire_reference(Retirement { from, .. }) => if from is some(at) {
      times.check_is_past("from", at, now)
    }
    :replace_marker(Replacement { at, .. }) => times.check_is_past("at", at, now)
    :accept_round(_) | :reject_round(_) | :correct_height(_) | :withdraw(_) | :set_triggers(_) => {}
  }
}

spec fn may_retire(retirement: Retirement, standing: Standing) -> Bool {
  match standing.references.get(retirement.point)?.service {
    some(:in_use) =>
      standing.references.entry_list().count(entry => entry.value.service is :in_use) > 1
    some(:retired_from(current)) => retirement.from is not some(from) or from < current
    some(:retired_throughout) | none => false
  }
}

pub fn check(decision: Decision, standing: Standing, state: State) {
  claim succeeds == match decision {
    :accept_round(choice) => standing.status(choice.round) is :pending
      and state.rounds.row((standing.id, choice.round)) is some(round)
      and not standing.heights(choice.round, round.book).is_empty()
      and (not standing.check(choice.round, round.book).needs_reason()
        or (choice.reason is some(reason) and not reason.is_blank()))
    :reject_round(choice) => standing.status(choice.round) is :pending
      and state.rounds.row((standing.id, choice.round)) is not none
    :retire_reference(retirement) => may_retire(retirement, standing)
    :replace_marker(replacement) => not standing.references.has(replacement.point)
      and standing.monitoring.get(replacement.point) is some(markers)
      and not markers.replaced_at.has(replacement.at)
    :correct_height(correction) => standing.references.has(correction.point)
    :withdraw(Withdrawal { revision }) => state.sites.row(standing.id) is not none
      and state.approved(standing.id).get(revision - 1)?.decision
        is some(:accept_round(_) | :retire_reference(_) | :replace_marker(_) | :set_triggers(_))
      and not is_withdrawn(state.approved(standing.id), revision)
    :set_triggers(agreed) => agreed.fit(standing.monitoring.keys())
  }

  match decision {
    :accept_round(acceptance) => check_acceptance(acceptance, standing, state)
    :reject_round(choice) => _ = pending_book(choice.round, standing, state)
    :retire_reference(retirement) => check_retirement(retirement, standing)
    :replace_marker(replacement) => check_replacement(replacement, standing)
    :correct_height(correction) => _ = reference(correction.point, standing)
    :withdraw(withdrawal) => check_withdrawal(withdrawal, state.rulings(standing.id))
    :set_triggers(agreed) => agreed.check_spans(standing.monitoring.keys())
  }
}

fn pending_book(round: Str, standing: Standing, state: State) -> FieldBook {
  if standing.status(round) is not :pending {
    fail error.conflict("That round has been decided.", code: "already_decided")
  }

  state.round(standing.id, round).book
}

fn check_acceptance(acceptance: Acceptance, standing: Standing, state: State) {
  checks = standing.check(acceptance.round, pending_book(acceptance.round, standing, state))
  if checks.heights_mm.is_empty() {
    fail error.conflict("No loop that closes is tied to a reference.", code: "no_heights")
  }

  if acceptance.reason is not some(reason) or reason.is_blank() { demand_reason(checks) }
}

// It isn't an error.Error, whose message is logged and so can't have names that members chose.
pub data NeedsReason { message: Text }

fn demand_reason(checks: Checks) {
  claim fails == checks.needs_reason()

  flagged = checks.references.entry_list().filter(entry => entry.value is :moved | :suspect)
  if flagged.is_empty() and checks.loop_conflicts.is_empty() { return }

  var message = "Give a reason for accepting this round."
  for entry in flagged {
    message.add(" Reference {entry.key} is flagged as {entry.value}.")
  }

  if not checks.loop_conflicts.is_empty() { message.add(" The round's loops conflict.") }
  fail NeedsReason { message }
}

fn reference(name: Str, standing: Standing) -> Reference {
  standing.references.get(name) else fail error.not_found("The site has no reference of that name.")
}

// A retired reference can be retired again only to reach further back.
fn check_retirement(retirement: Retirement, standing: Standing) {
  match (reference(retirement.point, standing).service, retirement.from) {
    (:in_use, _) => if standing.references.count((_, it) => it.service is :in_use) == 1 {
      fail error.conflict("Add another reference before retiring the last.", code: "last_reference")
    }
    (:retired_from(_), none) => {}
    (:retired_from(current), some(from)) if from < current => {}
    else => fail error.conflict("That reference is retired already.", code: "already_retired")
  }
}

fn check_replacement(replacement: Replacement, standing: Standing) {
  if standing.references.has(replacement.point) {
    fail error.conflict("Retire a damaged reference, and add a new one.", code: "is_reference")
  }

  markers = standing.monitoring.get(replacement.point)
    else fail error.not_found("The site has no point of that name.")
  if markers.replaced_at.has(replacement.at) {
    fail error.conflict("That replacement is recorded already.", code: "already_replaced")
  }
}

fn can_be_withdrawn(decision: Decision) -> Bool {
  match decision {
    :accept_round(_) | :retire_reference(_) | :replace_marker(_) | :set_triggers(_) => true
    :reject_round(_) | :correct_height(_) | :withdraw(_) => false
  }
}

fn check_withdrawal(withdrawal: Withdrawal, approved: [Ruling]) {
  revision = withdrawal.revision
  if not (1 <= revision <= approved.size) {
    fail error.not_found("The site has no approval with that revision.")
  }

  if not can_be_withdrawn(approved[revision - 1].decision) {
    fail error.conflict(
      "Only an acceptance, a retirement, a replacement or a set of triggers can be withdrawn.",
      code: "cannot_withdraw",
    )
  }

  if approved[revision..].any(later => later.decision == :withdraw(withdrawal)) {
    fail error.conflict("That decision is withdrawn already.", code: "already_withdrawn")
  }
}
