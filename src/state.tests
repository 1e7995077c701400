// These tests break each rule in `State.rules` on purpose. The routes never do, so nothing else
// would notice if a rule were weakened or removed.

import ./books { around }
import ./decision { Acceptance, RoundChoice }
import ./field_book { Loop }
import ./units { Mm }

const depot = Site { name: "Depot", first_loop_tolerance: 2, first_reference_tolerance: 1 }

const finer = Tolerances { loop_mm: 1, reference_mm: 1 }

const by_eve = Signature { member: "eve", name: "eve", at: Moment.epoch() }

fn round_with(height: Mm) -> Round {
  loops: List<Loop> = [around([("A", 1000), ("P", height)])]
  Round { book: FieldBook { surveyed_at: Moment.epoch(), loops }, uploaded: by_eve }
}

const accept = Decision.accept_round(Acceptance { round: "first", reason: "B sank" })
const accept_missing = Decision.accept_round(Acceptance { round: "missing" })
const reject = Decision.reject_round(RoundChoice { round: "earlier" })

fn approve(
  edit state: State,
  decision: Decision,
  preview: Str,
  revision: Int,
  saved_tolerances: Tolerances? = none,
) {
  approval = Approval { decision, preview, note: "", signed: by_eve, saved_tolerances }
  state.approvals.put(("depot", revision), approval)
}

// Returns whether the rules let Eve make this edit, to a State that has one site at revision 1.
fn is_allowed(make_edit: fn(edit State), role: Role = :engineer, site: Site = depot) -> Bool {
  var before = State {}
  before.sites.insert("depot", site)
  before.points.insert(("depot", "A"), :reference(1000))
  before.points.insert(("depot", "P"), :monitoring)
  before.rounds.insert(("depot", "first"), round_with(500))
  approve(edit before, reject, "gone", 1)
  for (id, revision, engineer) in [("fresh", 1, "eve"), ("stale", 0, "eve"), ("ed's", 1, "ed")] {
    before.previews.insert(("depot", id), Preview { decision: accept, revision, engineer })
  }

  early = Preview { decision: accept_missing, revision: 1, engineer: "eve" }
  before.previews.insert(("depot", "early"), early)

  var after = copy before, tx = saved_state.fake_tx("eve", Moment.epoch(), role.rank)
  make_edit(edit after)
  saved_state.run_rules(before, after, edit tx)
  tx.broken_rule is none
}

test "only a site's present tolerances are altered" {
  expect is_allowed(state => state.sites.put("depot", Site { ..depot, saved_tolerances: finer }))
  expect not is_allowed(state => state.sites.put("depot", Site { ..depot, name: "Yard" }))
  expect is_allowed(state => state.sites.insert("other", depot))
  expect not is_allowed(state => state.sites.put("depot", Site {
    ..depot,
    first_loop_tolerance: 9,
  }))

  expect not is_allowed(state => state.sites.remove("depot"))
}

test "a point is never altered" {
  expect is_allowed(state => state.points.insert(("depot", "Q"), :monitoring))
  expect not is_allowed(state => state.points.put(("depot", "A"), :reference(1001)))
  expect not is_allowed(state => state.points.remove(("depot", "A")))
}

test "a round visits only its site's points" {
  var stray = round_with(499)
  stray.book.loops.push(around([("A", 1000), ("Q", 600)]))
  expect not is_allowed(state => state.rounds.insert(("depot", "second"), stray))
  expect not is_allowed(state => state.rounds.insert(("other", "second"), round_with(499)))
}

test "raw readings are never altered" {
  expect is_allowed(state => state.rounds.insert(("depot", "second"), round_with(499)))
  expect not is_allowed(state => state.rounds.put(("depot", "first"), round_with(499)))
  expect not is_allowed(state => state.rounds.remove(("depot", "first")))
}

test "an approval is never altered" {
  expect not is_allowed(state => approve(edit state, accept, "fresh", 1))
  expect not is_allowed(state => state.approvals.remove(("depot", 1)))
}

test "a decision is previewed by its approver, on the current revision" {
  expect is_allowed(state => approve(edit state, accept, "fresh", 2))
  expect not is_allowed(state => approve(edit state, reject, "fresh", 2))
  expect not is_allowed(state => approve(edit state, accept, "fresh", 3))
  for preview in ["stale", "ed's", "missing"] {
    expect not is_allowed(state => approve(edit state, accept, preview, 2))
  }
}

test "an approval keeps its preview's reason" {
  unexplained = Decision.accept_round(Acceptance { round: "first" })
  expect not is_allowed(state => approve(edit state, unexplained, "fresh", 2))
}

test "an approval has its site's tolerances, and an acceptance was previewed under them" {
  site = Site { ..depot, saved_tolerances: finer }
  expect not is_allowed(state => approve(edit state, accept, "fresh", 2, finer))
  expect not is_allowed(state => approve(edit state, accept, "fresh", 2), site: site)
  expect not is_allowed(state => approve(edit state, accept, "fresh", 2, finer), site: site)

  first = depot.tolerances()
  restored = Site { ..depot, saved_tolerances: first }
  expect is_allowed(state => approve(edit state, accept, "fresh", 2, first), site: restored)
}

test "only an uploaded round is accepted" {
  expect not is_allowed(state => approve(edit state, accept_missing, "early", 2))
}

test "only an engineer previews or approves" {
  role = each(Role.surveyor, Role.admin)
  expect not is_allowed(state => approve(edit state, accept, "fresh", 2), role)
  expect not is_allowed(state => state.previews.remove(("depot", "fresh")), role)
}

test "only an engineer alters a site" {
  role = each(Role.surveyor, Role.admin)
  expect not is_allowed(
    state => state.sites.put("depot", Site { ..depot, saved_tolerances: finer }),
    role,
  )
}

test "an approval that was saved without tolerances has its site's first ones" {
  var state = State {}
  state.sites.insert("depot", Site { ..depot, saved_tolerances: finer })
  approve(edit state, reject, "earlier", 1)
  approve(edit state, accept, "later", 2, finer)
  expect state.rulings("depot").map(ruling => ruling.tolerances) == [depot.tolerances(), finer]
}
