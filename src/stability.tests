test judge {
  [], 1                 => []
  [7], 1                => [:unchecked]
  [0, 1], 1             => [:stable, :stable]
  [0, 1.01], 1          => [:suspect, :suspect]
  [0, -3, 0.20], 1      => [:stable, :moved, :stable]
  [0, 0.80, 1.60], 1    => [:suspect, :stable, :suspect]
  [0, 0, 0.80, 1.60], 1 => [:stable, :stable, :stable, :moved]
  [0, 0, 5, 5], 1       => [:suspect, :suspect, :suspect, :suspect]
  [0, 5, 10], 1         => [:suspect, :suspect, :suspect]
  [4, 0, 0, 0, -4], 1   => [:moved, :stable, :stable, :stable, :moved]
}

type Noise = Mm where 0 <= it <= 1
type Movement = Mm where 1 < it <= 1_000

test "one reference that leaves two or more others is the one that's blamed" (
  first: Noise,
  second: Noise,
  others: List<Noise>,
  movement: Movement,
  rose: Bool,
  place: u8,
) {
  var offsets: List<Mm> = [first, second]
  for other in others { offsets.push(other) }
  culprit = Int(place) % (offsets.size + 1)
  offsets.insert(culprit, if rose { 1 + movement } else { -movement })
  for at, verdict in judge(offsets, 1) {
    expect verdict == if at == culprit { :moved } else { :stable }
  }
}
