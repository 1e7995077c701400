test judge {
  [], 1, none                 => []
  [7], 1, none                => [:unchecked]
  [0, 1], 1, none             => [:stable, :stable]
  [0, 1.01], 1, none          => [:suspect, :suspect]
  [0, -3, 0.20], 1, none      => [:stable, :moved, :stable]
  [0, 0.80, 1.60], 1, none    => [:suspect, :stable, :suspect]
  [0, 0, 0.80, 1.60], 1, none => [:stable, :stable, :stable, :moved]
  [0, 0, 5, 5], 1, none       => [:suspect, :suspect, :suspect, :suspect]
  [0, 5, 10], 1, none         => [:suspect, :suspect, :suspect]
  [4, 0, 0, 0, -4], 1, none   => [:moved, :stable, :stable, :stable, :moved]
}

test "with a conflict, a reference has to be clear of each that would be stable to be called moved" {
  expect judge([0, 1, 4.01], 1, Mm(2)) == [:suspect, :suspect, :moved]
  expect judge([0, 1, 4], 1, Mm(2)) == [:suspect, :suspect, :suspect]
  expect judge([0, 50, 100], 1, Mm(2)) == [:suspect, :suspect, :suspect]
  expect judge([7], 1, Mm(2)) == [:unchecked]
}

type Noise = Mm where 0 <= it <= 1
type Movement = Mm where 1 < it <= 1_000

test "one reference that leaves two or more others is the one that's blamed" (
  first: Noise,
  second: Noise,
  others: List<Noise>,
  movement: Movement,
  rose: Bool,
  place: u8,
) {
  var offsets: List<Mm> = [first, second]
  for other in others { offsets.push(other) }
  culprit = Int(place) % (offsets.size + 1)
  offsets.insert(culprit, if rose { 1 + movement } else { -movement })
  for at, verdict in judge(offsets, 1, none) {
    expect verdict == if at == culprit { :moved } else { :stable }
  }
}
