import ./books { around, misread }

const references: Heights = Map.of_pairs([("A", Mm(1000)), ("B", Mm(1200)), ("C", Mm(900))])

test "a reference that sank lifts every height by its share, until it's left out" {
  book = [around([("A", 1000), ("P", 500), ("B", 1197), ("C", 900)])]
  expect heights(book, 2, references).get("P") == Mm(501)

  var trusted = copy references
  _ = trusted.swap_remove("B")
  expect heights(book, 2, trusted).get("P") == Mm(500)
}

test "a loop that reaches a reference only through a failed loop gives no heights" {
  (tie, inner) = (around([("A", 1000), ("P", 500)]), around([("P", 500), ("Q", 600)]))
  expect heights([tie, inner], 2, references).get("Q") == Mm(600)
  expect heights([misread(tie, 5), inner], 2, references).is_empty()
}

test "references are compared only within their network" {
  book = [around([("A", 1000), ("B", 1197)]), around([("C", 700), ("P", 500)])]
  joined = network.join(closure.closed_loops(book, 2))
  comparison = compare_references(joined.networks, references, 1, [])
  expect comparison.verdicts
    == Map.of_pairs([("A", Stability.suspect), ("B", :suspect), ("C", :unchecked)])
  expect comparison.pairs == [Discrepancy { from: "A", to: "B", difference: -3 }]
}

type Peg = Int where 0 <= it < 6
type Ground = Mm where -2_000 <= it <= 2_000

test "perfect readings give the true height of just the points that lead to a reference" (
  truth: [Ground; 6],
  routes: [[Peg; 3]; 4],
) {
  book = routes.map(route => Set.of(route).keys()).filter(route => route.size > 1)
  var reached = Set<Peg>()  // Pegs 0 and 1 are the references.
  for _ in book {
    for route in book {
      if route.any(peg => peg < 2 or reached.has(peg)) { reached.extend(route) }
    }
  }

  names = ["A", "B", "P", "Q", "R", "S"]
  loops = book.map(route => around(route.map(peg => (names[peg], Mm(truth[peg])))))
  known: Heights = Map.of([0, 1], peg => (Text(names[peg]), Mm(truth[peg])))
  expect heights(loops, 2, known)
    == Map.of(reached.keys(), peg => (Text(names[peg]), Mm(truth[peg])))
}
