fn settlements(series: [(Int, Mm)]) -> List<Mm> {
  accumulate(series.map(((marker, height)) => Observation { marker, height }))
    .map(it => it.settlement)
}

test settlements {
  []                                       => []
  [(1, 500), (1, 498), (1, 501)]           => [0, 2, -1]
  [(1, 500), (1, 497), (2, 830), (2, 829)] => [0, 3, 3, 4]
  [(1, 500), (1, 497), (3, 100), (4, 900)] => [0, 3, 3, 3]
  [(2, 830), (2, 829)]                     => [0, 1]
}

test "changed, lost and new figures are listed, and unchanged ones aren't" {
  (low, high) =
    (Figure { marker: 1, height: 1, settlement: 1 }, Figure { marker: 1, height: 2, settlement: 0 })
  before: Figures = Map.of_pairs([("same", low), ("changed", low), ("lost", low)])
  after: Figures = Map.of_pairs([("same", low), ("changed", high), ("new", high)])
  expect changes(before, after) == [
    Change { round: "changed", before: low, after: high },
    Change { round: "lost", before: low, after: none },
    Change { round: "new", before: none, after: high },
  ]
}
