import ./books { around, misread }

fn check(loops: [Loop]) -> Checks {
  site = Site { name: "Depot", loop_tolerance: 2, reference_tolerance: 1 }
  Checks(loops, site, Map.of_pairs([("A", Mm(1000)), ("B", Mm(1200))]))
}

test "a failed loop has no corrections or heights, and casts no doubt on a reference" {
  checks = check([
    around([("A", 1000), ("P", 500)]),
    misread(around([("A", 1000), ("B", 1200), ("Q", 600)]), 9),
  ])
  expect checks.loops[0].closes and checks.loops[1].corrections_mm is none
  expect checks.without_height == ["B", "Q"]
  expect checks.references == Map.of_pairs([("A", Stability.unchecked)])
}

test "loops conflict if they differ by more than the reference tolerance" {
  first = around([("A", 1000), ("P", 500)])
  expect check([first, around([("A", 1000), ("P", each(499, 501))])]).loop_conflicts.is_empty()
  expect check([first, around([("A", 1000), ("P", each(498.99, 501.01))])]).loop_conflicts.size == 1
}
