// A field book: the raw readings of one survey round, as the surveyor took them.
import json { Json }
import ./units { Meters, Mm }

const name_bytes = ascii_set_where(c => c is 'A'..='Z' | 'a'..='z' | '0'..='9' | '-' | '_' | '.')

pub type PointName = Text
  where 1 <= it.size <= 32 and it.bytes.all(byte => name_bytes.has(byte)),
    "must be 1 to 32 letters, digits, hyphens, underscores or dots"

// A reading is negative if the staff was held upside down, against a marker overhead.
pub type Reading = Mm where -10_000 <= it <= 10_000
pub type Distance = Meters where 0 < it <= 1_000

// One position of the level. The backsight is to where the staff last stood, and the foresight is
// to the point `to`, or to an unmarked turning point. `distance` is both sights together.
pub data Setup { backsight: Reading, foresight: Reading, distance: Distance, to: PointName? = none }

pub Setup is Json {
  backsight as "backsight_mm"
  foresight as "foresight_mm"
  distance as "distance_m"
}

pub const max_setups = 2_000

pub data Loop { start: PointName, setups: List<Setup> }
  where 2 <= setups.size <= max_setups, "must have 2 to 2,000 setups"

pub Loop is Json
