// Proves that no figure or level changes, except as an approved preview showed. `then` and `now`
// are the store at two times, with any uploads, new points, changes of tolerances and other sites'
// decisions in between. `State.rules` shows that each change leaves it valid, and extends what it
// had.
part of approvals

proof fn accepted_rounds_are_stored(state: State, site: Str) {
  require state.is_valid()
  claim every ruling in state.approved(site) {
    ruling.decision is not :accept_round(choice)
      or state.rounds.row((site, choice.round)) is not none
  }
}

pub proof fn no_figure_changes_without_an_approval(then: State, now: State, site: Str, point: Str) {
  require then.is_valid(), now.is_valid(), now.extends(then)
  require now.revision(site) == then.revision(site)
  require Standing(then, site) returns a and History(then, a) returns _
  require Standing(now, site) returns b and History(now, b) returns _
  claim every round: Text {
    History(now, Standing(now, site)).figure(point, round)
      == History(then, Standing(then, site)).figure(point, round)
  }

  claim History(now, Standing(now, site)).series(point)
    == History(then, Standing(then, site)).series(point)

  state.decisions_follow_revisions(then, now, site)
  history.same_figures(
    then,
    Standing(then, site),
    now,
    Standing(now, site),
    remaining(then.approved(site)),
    remaining(now.approved(site)),
    point,
  )
}

// Whether the site's latest approval is one that `State.rules` allows of a preview made `then`.
spec fn approves_preview(then: State, now: State, site: Str, decision: Decision) -> Bool {
  now.approvals.row((site, now.revision(site))) is some(approval)
    and approval.decision == decision
    and then.sites.row(site) is some(stored)
    and (decision is not :accept_round(_) or approval.tolerances(stored) == stored.tolerances())
}

// The preview was worked out `then`, and its decision is the site's one approval since.
pub proof fn an_approval_gives_the_previewed_figures(
  then: State,
  now: State,
  site: Str,
  decision: Decision,
) {
  require then.is_valid(), now.is_valid(), now.extends(then)
  require now.revision(site) == then.revision(site) + 1
  require approves_preview(then, now, site, decision)
  require Standing(then, site) returns a
    and a.after(decision, then) returns next
    and History(then, next) returns _
  require Standing(now, site) returns b and History(now, b) returns _

  spec previewed = Standing(then, site).after(decision, then)
  spec shown = History(then, previewed)
  spec given = History(now, Standing(now, site))
  claim every point: Text {
    given.series(point) == shown.series(point)
      and every round: Text { given.figure(point, round) == shown.figure(point, round) }
  }

  claim Standing(now, site).triggers == previewed.triggers

  state.decisions_follow_revisions(then, now, site)
  accepted_rounds_are_stored(then, site)
  stored = then.sites.row(site) else return
  approval = now.approvals.row((site, now.revision(site))) else return
  (proposed, made) = (Standing(then, site).ruling(decision), approval.ruling(stored))
  if decision is :withdraw(_) {
    a_withdrawal_ignores_tolerances(then.approved(site), proposed, made)
  } else {
    earlier = remaining(then.approved(site))
    standing.adds_one_decision(Standing(then, site), previewed, then, earlier, proposed)
    adds_to_remaining(then.approved(site), made)
    standing.only_acceptances_need_tolerances(earlier, proposed, made)
  }

  (foreseen, actual) = (remaining(then.approved(site) + [proposed]), remaining(now.approved(site)))
  prove every kept in foreseen {
    kept.decision is not :accept_round(choice) or then.rounds.row((site, choice.round)) is not none
  }

  prove every point: Text {
    given.series(point) == shown.series(point)
      and every round: Text { given.figure(point, round) == shown.figure(point, round) }
  } by {
    history.same_figures(then, previewed, now, Standing(now, site), foreseen, actual, point)
  }
}

pub proof fn no_level_changes_without_an_approval(
  then: State,
  now: State,
  site: Str,
  key: Subject,
) {
  require then.is_valid(), now.is_valid(), now.extends(then)
  require now.revision(site) == then.revision(site)
  require Standing(then, site) returns a and History(then, a) returns _
  require Standing(now, site) returns b and History(now, b) returns _

  spec earlier = Standing(then, site)
  spec later = Standing(now, site)
  claim level_due(History(now, later), later.triggers, key)
    == level_due(History(then, earlier), earlier.triggers, key)

  state.decisions_follow_revisions(then, now, site)
  prove every point: Text {
    History(now, later).series(point) == History(then, earlier).series(point)
  } by {
    no_figure_changes_without_an_approval(then, now, site, point)
  }
}

pub proof fn an_approval_gives_the_previewed_levels(
  then: State,
  now: State,
  site: Str,
  decision: Decision,
  key: Subject,
) {
  require then.is_valid(), now.is_valid(), now.extends(then)
  require now.revision(site) == then.revision(site) + 1
  require approves_preview(then, now, site, decision)
  require Standing(then, site) returns a
    and a.after(decision, then) returns next
    and History(then, next) returns _
  require Standing(now, site) returns b and History(now, b) returns _

  spec previewed = Standing(then, site).after(decision, then)
  spec later = Standing(now, site)
  claim level_due(History(now, later), later.triggers, key)
    == level_due(History(then, previewed), previewed.triggers, key)

  an_approval_gives_the_previewed_figures(then, now, site, decision)
}

// The approval was made `then`, so `State.rules` gave it the site's tolerances of that time.
pub proof fn an_approval_shows_the_tolerances_of_its_time(
  then: State,
  now: State,
  site: Str,
  revision: Int,
  approval: Approval,
) {
  require now.extends(then)
  claim if then.sites.row(site) is some(was) and approval.tolerances(was) == was.tolerances() {
    now.sites.row(site) is some(stored)
      and ApprovalView(revision, approval, stored).loop_tolerance_mm == was.tolerances().loop_mm
      and ApprovalView(revision, approval, stored).reference_tolerance_mm
        == was.tolerances().reference_mm
  }
}
