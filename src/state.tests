// These tests break each rule in `State.rules` on purpose. The routes never do, so nothing else
// would notice if a rule were weakened or removed.

import ./books { around }
import ./field_book { Loop }

const depot = Site { name: "Depot", loop_tolerance: 2, reference_tolerance: 1 }

const by_eve = Signature { member: "eve", name: "eve", at: Moment.epoch() }

fn round_with(height: Mm) -> Round {
  loops: List<Loop> = [around([("A", 1000), ("P", height)])]
  Round { book: FieldBook { surveyed_at: Moment.epoch(), loops }, uploaded: by_eve }
}

// Returns whether the rules allow this edit to a State that has one site.
fn is_allowed(make_edit: fn(edit State)) -> Bool {
  var before = State {}
  before.sites.insert("depot", depot)
  before.points.insert(("depot", "A"), :reference(1000))
  before.points.insert(("depot", "P"), :monitoring)
  before.rounds.insert(("depot", "first"), round_with(500))
  var after = copy before, tx = saved_state.fake_tx("eve", Moment.epoch())
  make_edit(edit after)
  saved_state.run_rules(before, after, edit tx)
  tx.broken_rule is none
}

test "a site is never altered" {
  expect is_allowed(state => state.sites.insert("other", depot))
  expect not is_allowed(state => state.sites.put("depot", Site { ..depot, loop_tolerance: 9 }))
  expect not is_allowed(state => state.sites.remove("depot"))
}

test "a point is never altered" {
  expect is_allowed(state => state.points.insert(("depot", "Q"), :monitoring))
  expect not is_allowed(state => state.points.put(("depot", "A"), :reference(1001)))
  expect not is_allowed(state => state.points.remove(("depot", "A")))
}

test "raw readings are never altered" {
  expect is_allowed(state => state.rounds.insert(("depot", "second"), round_with(499)))
  expect not is_allowed(state => state.rounds.put(("depot", "first"), round_with(499)))
  expect not is_allowed(state => state.rounds.remove(("depot", "first")))
}
