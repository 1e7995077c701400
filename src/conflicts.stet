// Finds where loops that each close disagree with one another.
import ./network { Discrepancy, Levels }
import ./units { Tolerance }

// Whether `listed` has a rise that both loops measured, with a difference of at least `least`.
spec fn has_one_of(listed: [Discrepancy], one: Levels, other: Levels, least: Int) -> Bool {
  any found in listed {
    found.difference.units >= least
      and one.has(found.from)
      and one.has(found.to)
      and other.has(found.from)
      and other.has(found.to)
  }
}

// Whether `listed` warns of these two loops in full, if they differ about any rise by more than the
// tolerance.
pub spec fn warns_of(
  listed: [Discrepancy],
  one: Levels,
  other: Levels,
  tolerance: Tolerance,
) -> Bool {
  every a, one_a in one {
    every b, one_b in one {
      if other.get(a) is some(other_a) and other.get(b) is some(other_b) {
        difference = (one_b.units - one_a.units) - (other_b.units - other_a.units)
        difference <= tolerance.units or has_one_of(listed, one, other, difference)
      }
    }
  }
}
