// The units of measurement. They're exact decimals, so input that is finer is refused, not rounded.

// Millimeters, in whole hundredths.
pub type Mm = Decimal(2)

// Meters along the ground, in whole centimeters.
pub type Meters = Decimal(2)

pub type Tolerance = Mm where 0 < it <= 100

pub data Tolerances {
  loop_mm: Tolerance,       // The error allowed in a loop of 1 km.
  reference_mm: Tolerance,  // How far two references may shift against each other.
}

// Within 10 km of the datum, so it can be measured from sea level anywhere.
pub type KnownHeight = Mm where -10_000_000 <= it <= 10_000_000

// The mean in hundredths, to the nearest one.
pub spec fn rounded_mean(values: [Mm]) -> Int {
  if values.is_empty() { return 0 }
  total = values.sum(value => value.units)
  total.floor_div(values.size) + if 2 * total.floor_mod(values.size) >= values.size { 1 } else { 0 }
}

// A half always rounds upward, whatever the sign, so adding the same amount to every value adds
// exactly that to the mean. Heights then don't depend on which point a loop happened to start at.
pub fn mean(values: [Mm]) -> Mm {
  require not values.is_empty()
  claim result.units == rounded_mean(values)
  claim if every value in values { value == values[0] } { result == values[0] }

  Mm.units((2 * values.sum().units + values.size).floor_div(2 * values.size))
}

expect mean([1, 2, 2]) == 1.67
expect mean([0, 0.01]) == 0.01 and mean([-0.01, 0]) == 0
