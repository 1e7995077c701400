// The routes by which an engineer previews a decision, and then approves that preview.
import error
import json { Json }
import uuid
import server/http { Created, Reply, Request, Response, SignedIn }
import server/verbs { Verbs }
import ./access { Engineer }
import ./alert_changes { AlertChange }
import ./checks { Checks }
import ./decision {
  Decision, Ruling, a_withdrawal_ignores_tolerances, adds_to_remaining, remaining,
}
import ./field_book { Note }
import ./history { DatedChange, History }
import ./levels { Subject, level_due }
import ./paging { Page, Wanted }
import ./refusals { NeedsReason }
import ./route_limits
import ./snapshot { Snapshot }
import ./standing { Standing }
import ./state { Approval, database, Preview, Signature, Site, State }
import ./units { Mm }

part proofs/approvals

pub fn add_routes(edit router: http.Router<Text>) {
  // The usual limit on a body is too small for 500 spans, once they're indented.
  router.with(
    http.Options { ..route_limits.recalculation, max_body: 1 << 20 },
    group => group.write("POST /sites/:site/previews", preview),
  )
  router.write("POST /sites/:site/approvals", approve)
  router.read("GET /sites/:site/approvals", list)
}

data PreviewView is Json {
  id: Text,
  decision: Decision,
  checks: Checks?,                        // Of a round that would be accepted.
  changes: Map<Text, List<DatedChange>>,  // by point
  alert_changes: List<AlertChange>,
}

fn PreviewView.new(id: Str, state: State, site: Str, decision: Decision) -> PreviewView {
  claim succeeds
    == (Standing(state, site) returns standing and standing.after(decision, state) succeeds)

  claim if succeeds {
    before = Snapshot(state, Standing(state, site))
    after = Snapshot(state, before.standing.after(decision, state))
    result.decision == decision
      and before.history.differs_by(after.history, result.changes)
      and alert_changes.shows_changes(result.alert_changes, before, after)
  }

  // The round to be accepted is still pending, so its checks use the site's present tolerances.
  claim if succeeds and decision is :accept_round(choice) {
    result.checks is some(shown)
      and state.sites.row(site) is some(stored)
      and state.rounds.row((site, choice.round)) is some(round)
      and identical(
        shown,
        Checks(
          round.book.loops,
          stored.tolerances(),
          Standing(state, site).references_at(round.book.surveyed_at),
        ),
      )
  }

  // No engineer is shown flagged checks to approve without having given a reason.
  claim if succeeds and result.checks is some(shown) and shown.needs_reason() {
    decision is :accept_round(choice) and choice.reason is some(reason) and not reason.is_blank()
  }

  // The decision is tried first, so that a refusal doesn't wait for a recalculation.
  standing = Standing(state, site)
  after = Snapshot(state, standing.after(decision, state))
  before = Snapshot(state, standing)
  checks = if decision is :accept_round(choice) {
    some(before.standing.check(choice.round, state.round(site, choice.round).book))
  } else {
    none
  }

  changes = before.history.changes_to(after.history)
  PreviewView { id, decision, checks, changes, alert_changes: alert_changes.changes(before, after) }
}

// The recalculation is done in a read, so that other writers don't wait for it. The preview keeps
// the revision and the tolerances that were read, so it can't miss a change that slips in before
// it's saved.
fn preview(engineer: Engineer, request: Request, site: Str, decision: Decision) -> Response {
  refusals.check_dates(decision, Clock.now())
  id = "{uuid.v4(Random.bytes(16))}"
  (revision, tolerances, body) = database.read(request, state => {
    view = PreviewView(id, state, site, decision)
    (state.revision(site), state.site(site).tolerances(), json.encode(view))
  }) catch NeedsReason(refusal) {
    reply = json.object().put("error", "needs_reason").put("message", refusal.message)
    return http.json(409, reply.finish())
  }

  database.change(engineer.caller, (state, tx) => {
    state.previews.insert(
      (site, id),
      Preview(Ruling { decision, tolerances }, revision, tx.user_id),
    )
  })

  http.json(201, body)
}

data NewApproval is Json { preview: Text, note: Note = "" }

data ApprovalView is Json {
  revision: Int,
  decision: Decision,
  note: Text,
  approved_by: Text,
  approved_at: Moment,
  loop_tolerance_mm: Mm,
  reference_tolerance_mm: Mm,
}

fn ApprovalView.new(revision: Int, approval: Approval, site: Site) -> ApprovalView {
  Approval { decision, note, signed, .. } = approval
  tolerances = approval.tolerances(site)
  ApprovalView {
    revision,
    decision,
    note,
    approved_by: signed.name,
    approved_at: signed.at,
    loop_tolerance_mm: tolerances.loop_mm,
    reference_tolerance_mm: tolerances.reference_mm,
  }
}

fn approve(engineer: Engineer, request: Request, site: Str, new: NewApproval) -> Response {
  database.write(request, engineer.caller, (state, tx) => {
    stored = state.site(site)
    seen = state.previews.get((site, new.preview)) else fail stale_preview()
    if seen.revision != state.revision(site) or not seen.suits(stored) { fail stale_preview() }
    if seen.engineer != tx.user_id {
      fail error.forbidden("That preview was shown to another engineer.", code: "not_your_preview")
    }

    ruling = Ruling { decision: seen.decision, tolerances: stored.tolerances() }
    approval = Approval(ruling, new.preview, new.note, Signature(tx))
    state.approvals.insert((site, seen.revision + 1), approval)
    _ = state.previews.remove_range(:under(site))  // They're all stale now.
    Created(ApprovalView(seen.revision + 1, approval, stored)).respond()
  })
}

fn stale_preview() -> error.Error {
  error.conflict("That preview is out of date or unknown. Preview again.", code: "stale_preview")
}

fn list(_: SignedIn<Text>, request: Request, site: Str, wanted: Wanted) -> Page<ApprovalView> {
  database.read(request, state => {
    stored = state.site(site)
    rows = state.approvals.all().under(site)
    page = rows.page(wanted.from, wanted.limit, ((_, revision), row) => {
      ApprovalView(revision, row, stored)
    })

    Page { items: page.items, next: page.next }
  })
}
