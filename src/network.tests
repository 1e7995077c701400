import ./books { around, misread }
import ./units { Tolerance }

fn levels(pairs: [(Str, Mm)]) -> Levels { Map.of(pairs, ((point, level)) => (Text(point), level)) }

fn join_closed(loops: [Loop], tolerance: Tolerance) -> Joined {
  join(closure.closed_loops(loops, tolerance))
}

test "levels include the corrections, and skip turning points" {
  var circuit = misread(around([("A", 0), ("P", 100), ("turn", 50), ("Q", -30)]), 0.40)
  circuit.setups[1].to = none
  expect join_closed([circuit], 2).networks == [levels([("A", 0), ("P", 100.30), ("Q", -29.90)])]
}

test "a later loop links two that share no point, unless it fails to close" {
  (west, east) = (around([("A", 0), ("P", 10)]), around([("Q", 20), ("B", 30)]))
  link = around([("Q", 20), ("P", 10)])
  expect join_closed([west, east, link], 2).networks
    == [levels([("A", 0), ("P", 10), ("Q", 20), ("B", 30)])]
  expect join_closed([west, east, misread(link, 5)], 2).networks
    == [levels([("A", 0), ("P", 10)]), levels([("Q", 0), ("B", 10)])]
}

test "loops that disagree about a rise are averaged, and the difference is reported" {
  joined = join_closed([around([("A", 0), ("P", 10)]), around([("A", 0), ("P", 14)])], 2)
  expect joined.networks == [levels([("A", -1), ("P", 11)])]
  expect joined.discrepancies == [Discrepancy { from: "A", to: "P", difference: 4 }]
}

expect join_closed([misread(around([("A", 0), ("P", 10)]), 5)], 2).networks.is_empty()
