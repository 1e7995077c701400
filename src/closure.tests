import ./field_book { Distance, Reading }

// A loop on level ground, with all of its error in the first backsight.
fn loop_with(error: Reading, distances: [Distance]) -> Loop {
  var setups = distances.map(distance => Setup { backsight: 0, foresight: 0, distance })
  setups[0].backsight = error
  Loop { start: "A", setups }
}

test allowed_error {
  1000, 2 => 2
  250, 2  => 1
  4000, 2 => 4
  500, 2  => 1.41
  0.02, 2 => 0
}

test "a loop closes at its tolerance, and not a hundredth beyond it" {
  expect closes(loop_with(1, [100, 150]), 2) and closes(loop_with(-1, [100, 150]), 2)
  expect not closes(loop_with(1.01, [100, 150]), 2)
  expect not closes(loop_with(-1.01, [100, 150]), 2)
}

test "an error is spread by distance" {
  expect corrections(loop_with(0.60, [10, 20, 30])) == [-0.10, -0.20, -0.30]
  expect corrections(loop_with(0, [10, 20])) == [0, 0]
}

test "hundredths that don't divide evenly are spaced along the loop" {
  expect corrections(loop_with(-0.10, [20, 20, 20])) == [0.03, 0.04, 0.03]
  expect corrections(loop_with(-0.02, [20, 20, 20, 20, 20])) == [0, 0.01, 0, 0.01, 0]
}

// The claims allow either setup, but a change of choice would alter figures that were approved.
test "half a hundredth rounds upward" {
  expect corrections(loop_with(-0.01, [20, 20])) == [0.01, 0]
  expect corrections(loop_with(0.01, [20, 20])) == [0, -0.01]
}

test "the largest loop doesn't overflow" {
  steepest = Setup { backsight: 10_000, foresight: -10_000, distance: 1_000 }
  circuit = Loop { start: "A", setups: List.filled(2_000, steepest) }
  expect not closes(circuit, 100)
  expect corrections(circuit).all(correction => correction == -20_000)
}
