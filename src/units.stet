// The units of measurement. They're exact decimals, so input that is finer is refused, not rounded.

// Millimeters, in whole hundredths.
pub type Mm = Decimal(2)

// Meters along the ground, in whole centimeters.
pub type Meters = Decimal(2)

pub type Tolerance = Mm where 0 < it <= 100
