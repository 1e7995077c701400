// Finds where loops that each close disagree with one another.
import ./network { Discrepancy, Levels }
import ./units { Mm, Tolerance }

// Whether `listed` has a rise that both loops measured, with a difference of at least `least`.
spec fn has_one_of(listed: [Discrepancy], one: Levels, other: Levels, least: Int) -> Bool {
  any found in listed {
    found.difference.units >= least
      and one.has(found.from)
      and one.has(found.to)
      and other.has(found.from)
      and other.has(found.to)
  }
}

// Whether `listed` warns of these two loops in full, if they differ about any rise by more than the
// tolerance.
pub spec fn warns_of(
  listed: [Discrepancy],
  one: Levels,
  other: Levels,
  tolerance: Tolerance,
) -> Bool {
  every a, one_a in one {
    every b, one_b in one {
      if other.get(a) is some(other_a) and other.get(b) is some(other_b) {
        difference = (one_b.units - one_a.units) - (other_b.units - other_a.units)
        difference <= tolerance.units or has_one_of(listed, one, other, difference)
      }
    }
  }
}

// The rise that two loops differ about the most. It's none unless they share two points.
fn between(earlier: Levels, later: Levels) -> Discrepancy? {
  claim every tolerance: Tolerance {
    warns_of(if result is some(found) { [found] } else { [] }, earlier, later, tolerance)
  }

  gaps = later.filter_map((point, level) => (Text(point), (try earlier.get(point)) - level))
  Discrepancy.widest(gaps.sorted_by(((_, gap)) => gap))
}

fn between_every_two(loops: [Levels]) -> List<Discrepancy> {
  claim every tolerance: Tolerance {
    every j, later in loops {
      every i in 0..j { warns_of(result, loops[i], later, tolerance) }
    }
  }

  var all = List<Discrepancy>()
  for j, later in loops {
    for i, earlier in loops[..j] {
      invariant every tolerance: Tolerance {
        every b in 0..j {
          every a in 0..b { warns_of(all, loops[a], loops[b], tolerance) }
        }
      }

      invariant every tolerance: Tolerance {
        every a in 0..i { warns_of(all, loops[a], later, tolerance) }
      }

      if between(earlier, later) is some(found) { all.push(found) }
    }
  }

  all
}

fn are_of_one_rise(a: Discrepancy, b: Discrepancy) -> Bool {
  (a.from == b.from and a.to == b.to) or (a.from == b.to and a.to == b.from)
}

// Each rise once, with its greatest difference.
fn worst_by_rise(all: [Discrepancy]) -> List<Discrepancy> {
  claim every kept in result { all.has(kept) }
  claim every found in all {
    any kept in result {
      are_of_one_rise(kept, found) and kept.difference >= found.difference
    }
  }

  var worst = List<Discrepancy>()
  for found in all.sorted_by(found => -found.difference) {
    if not worst.any(kept => are_of_one_rise(kept, found)) { worst.push(found) }
  }

  worst
}

// The rises that loops differ about by more than the tolerance, worst first. `misfits` are what
// joining the loops found. Only those show a ring of loops that doesn't close, but they're measured
// from means, which can hide a difference between two loops.
pub fn find(loops: [Levels], misfits: [Discrepancy], tolerance: Tolerance) -> List<Discrepancy> {
  claim every j, later in loops {
    every i in 0..j { warns_of(result, loops[i], later, tolerance) }
  }

  claim every found in result { found.difference > tolerance }

  all = misfits + between_every_two(loops)
  worst_by_rise(all.filter(found => found.difference > tolerance))
}

// The largest of the conflicts that are in this network. A rise's two points are in the same one.
pub fn largest_in(levels: Levels, listed: [Discrepancy]) -> Mm? {
  claim never panics
  claim every found in listed {
    if levels.has(found.from) { result is some(largest) and largest >= found.difference }
  }

  claim if result is some(largest) {
    any found in listed { levels.has(found.from) and found.difference == largest }
  }

  listed.filter(found => levels.has(found.from)).map(found => found.difference).max()
}
