import random
import ./books { around, misread }
import ./round_model { Report }

const usual = Tolerances { loop_mm: 2, reference_mm: 1 }

fn check(loops: [Loop]) -> Checks {
  Checks(loops, usual, Map.of_pairs([("A", Mm(1000)), ("B", Mm(1200)), ("C", Mm(900))]))
}

test "a failed loop has no corrections or heights, and flags no reference" {
  checks = check([
    around([("A", 1000), ("P", 500)]),
    misread(around([("A", 1000), ("B", 1200), ("Q", 600)]), 9),
  ])
  expect checks.loops[0].closes and checks.loops[1].corrections_mm is none
  expect checks.without_height == ["B", "Q"]
  expect checks.references == Map.of_pairs([("A", Stability.unchecked)])
}

test "loops conflict if they differ by more than the reference tolerance" {
  first = around([("A", 1000), ("P", 500)])
  expect check([first, around([("A", 1000), ("P", each(499, 501))])]).loop_conflicts.is_empty()
  expect check([first, around([("A", 1000), ("P", each(498.99, 501.01))])]).loop_conflicts.size == 1
}

test "two loops conflict by their own difference, though a third lies between them" {
  heights: [Mm; 3] = each([500, 501, 501.50], [501, 501.50, 500], [500, 501.50, 501])
  conflicts = check(heights[..].map(p => around([("A", 1000), ("P", p)]))).loop_conflicts
  expect conflicts.map(found => found.difference) == [1.50]
}

test "a ring of loops conflicts if it doesn't close, though no two of them share a rise" {
  ring = [
    around([("A", 1000), ("P", 500)]),
    around([("P", 500), ("Q", 600)]),
    around([("Q", 600), ("A", 1003)]),
  ]
  expect check(ring).loop_conflicts == [Discrepancy { from: "Q", to: "A", difference: 3 }]
}

// One loop puts P at 500, and a second one from B puts it at `p`.
fn check_two_loops(b: Mm, p: Mm) -> Checks {
  check([around([("A", 1000), ("P", 500), ("B", b), ("C", 900)]), around([("B", b), ("P", p)])])
}

test "a misreading in one of two loops doesn't have a sound reference called moved" {
  checks = check_two_loops(b: 1200, p: 492)
  expect checks.loop_conflicts.map(found => found.difference) == [8]
  expect checks.heights_mm.get("P") == Mm(497.33)
  expect checks.references.values() == [:suspect, :suspect, :suspect]
}

test "a misreading in one of two loops doesn't have a sunken reference called stable" {
  expect check_two_loops(b: 1198, p: 492).references.values() == [:suspect, :suspect, :suspect]
}

test "loops make the references suspect only once they conflict" {
  expect check_two_loops(b: 1200, p: 499).references.values() == [:stable, :stable, :stable]
  expect check_two_loops(b: 1200, p: 498.99).references.values() == [:suspect, :suspect, :suspect]
}

test "a reference is still called moved if it's beyond the tolerance plus the conflict" {
  expect check_two_loops(b: 1196.49, p: 498).references.values() == [:suspect, :moved, :suspect]
  expect check_two_loops(b: 1196.50, p: 498).references.values() == [:suspect, :suspect, :suspect]
}

test "a conflict flags no reference in another group of loops" {
  checks = check([
    around([("A", 1000), ("C", 900)]),
    around([("B", 1200), ("P", 500)]),
    around([("B", 1200), ("P", 492)]),
  ])
  expect checks.references
    == Map.of_pairs([("A", Stability.stable), ("B", :unchecked), ("C", :stable)])
}

// This is the limit of the rule that README.md gives.
test "several misreadings can add up to more than the largest conflict" {
  checks = check([
    around([("A", 1000), ("C", 900), ("P", 492)]),
    around([("A", 1000), ("C", 900), ("P", 500)]),
    around([("P", 500), ("Q", 592)]),
    around([("P", 500), ("Q", 600)]),
    around([("Q", 600), ("B", 1200)]),
    around([("Q", 600), ("B", 1192)]),
  ])
  expect checks.loop_conflicts[0].difference == 8
  expect checks.references.values() == [:suspect, :moved, :suspect]
}

const known: Heights =
  Map.of_pairs([("A", Mm(1000)), ("B", Mm(1200.01)), ("C", Mm(-900)), ("D", Mm(0))])

// The loops are exact and nothing has moved, but one point of one loop is out by up to 50 mm.
test "a misreading that brings a conflict has no reference near it called stable, and none moved" (
  seed: u64,
) {
  var rng = random.new(seed)
  var ground = known.map((name, height) => (Text(name), height)) + [("P", 500), ("Q", 600)]
  var routes = List<List<(Text, Mm)>>()
  for _ in 0..2 + rng.below(4) {
    rng.shuffle(edit ground)
    routes.push(copy ground[..2 + rng.below(5)])
  }

  wrong = rng.below(routes.size)
  routes[wrong][0].1 += Mm.units(rng.below(10_001) - 5_000)
  loops = routes.map(route => around(route.map(((name, height)) => (name[..], height))))
  checks = Checks(loops, usual, known)
  if checks.loop_conflicts.is_empty() { return }

  expect not checks.references.values().has(:moved)
  for (name, _) in routes[wrong] { expect checks.references.get(name) is not some(:stable) }
}

// Checks a random field book, and expects the model to agree.
fn check_random_book(seed: u64) -> Checks {
  var rng = random.new(seed), points = copy known
  for name in ["P", "Q", "R", "S"] { points[name] = Mm(rng.below(2_000) - 1_000) }
  loops = round_model.random_loops(edit rng, points)
  checks = Checks(loops, usual, known)
  expect json.decode<Report>(json.encode(checks)) == Report(loops, known)
  checks
}

test "a round's checks agree with a plain model" (seed: u64) { _ = check_random_book(seed) }

test "the model meets failed, corrected, conflicting and untied loops, and every verdict" {
  reports = List.filled_by(500, seed => check_random_book(u64(seed)))
  loops = reports.flat_map(report => report.loops)
  expect loops.any(it => not it.closes) and loops.any(it => it.closes and it.misclosure_mm != 0)
  expect reports.any(it => not it.loop_conflicts.is_empty())
  expect reports.any(it => {
    it.loops.all(each => each.closes)
      and not it.heights_mm.is_empty()
      and not it.without_height.is_empty()
  })

  for verdict in Stability.all {
    expect reports.any(it => it.references.values().has(verdict))
  }

  expect reports.any(it => it.references.values().has(:moved) and not it.loop_conflicts.is_empty())
}
