// These tests break each rule in `State.rules` on purpose. The routes never do, so nothing else
// would notice if a rule were weakened or removed.

const depot = Site { name: "Depot", loop_tolerance: 2, reference_tolerance: 1 }

// Returns whether the rules allow this edit to a State that has one site.
fn is_allowed(make_edit: fn(edit State)) -> Bool {
  var before = State {}
  before.sites.insert("depot", depot)
  before.points.insert(("depot", "A"), :reference(1000))
  var after = copy before, tx = saved_state.fake_tx("eve", Moment.epoch())
  make_edit(edit after)
  saved_state.run_rules(before, after, edit tx)
  tx.broken_rule is none
}

test "a site is never altered" {
  expect is_allowed(state => state.sites.insert("other", depot))
  expect not is_allowed(state => state.sites.put("depot", Site { ..depot, loop_tolerance: 9 }))
  expect not is_allowed(state => state.sites.remove("depot"))
}

test "a point is never altered" {
  expect is_allowed(state => state.points.insert(("depot", "Q"), :monitoring))
  expect not is_allowed(state => state.points.put(("depot", "A"), :reference(1001)))
  expect not is_allowed(state => state.points.remove(("depot", "A")))
}
