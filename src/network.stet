// Joins the loops that close into networks, by the points that they share.
import json { Json }
import ./closure
import ./field_book { Loop }
import ./units { Mm, mean }

// How far each marked point is above some common zero.
pub type Levels = Map<Text, Mm>

// Two values for the rise from one point to another differ by this much.
pub data Discrepancy { from: Text, to: Text, difference: Mm }
pub Discrepancy is Json { difference as "difference_mm" }

// `gaps` has how far each shared point is higher by one set of levels than by another, least first.
// Returns the rise that the two differ about the most, or none unless they share two points.
pub fn Discrepancy.widest(gaps: [(Text, Mm)]) -> Discrepancy? {
  [(to, least), .., (from, greatest)] = gaps else return none
  Discrepancy { from, to, difference: greatest - least }
}

// `networks` share no point, so each has its own zero. `discrepancies` has the worst one for each
// loop that met earlier loops at several points.
pub data Joined { networks: List<Levels>, discrepancies: List<Discrepancy> }

// Whether no loops were found to differ about a rise, by even a hundredth.
pub spec fn Joined.agrees(self) -> Bool {
  every found in @discrepancies { found.difference == 0 }
}

// Between every two of the loop's points that have levels, the rise is that of the raw readings
// with the corrections in `added`.
pub spec fn follow(levels: Levels, circuit: Loop, added: [Mm]) -> Bool {
  every a, level_a in levels {
    every b, level_b in levels {
      every i in 0..circuit.setups.size {
        every j in 0..circuit.setups.size {
          if circuit.reaches(a, i) and circuit.reaches(b, j) {
            level_b.units - level_a.units
              == closure.corrected_rise(circuit, added, j + 1)
                - closure.corrected_rise(circuit, added, i + 1)
          }
        }
      }
    }
  }
}

// The corrected levels of a loop's marked points, above its start.
pub fn levels_of(circuit: Loop) -> Levels {
  claim never panics
  claim every point: Text { result.has(point) == circuit.visits(point) }
  claim every point, found in result {
    every at in 0..circuit.setups.size {
      if circuit.reaches(point, at) {
        found.units == closure.corrected_rise(circuit, closure.corrections(circuit), at + 1)
      }
    }
  }

  claim follow(result, circuit, closure.corrections(circuit))

  corrections = closure.corrections(circuit)
  prove every correction in corrections { -4_000_000_000 <= correction.units <= 4_000_000_000 }
  var levels = Levels(), level = Mm(0)
  for at, setup in circuit.setups {
    // A rise is at most 20 m, and a correction at most 2,000 of those, so this can't overflow.
    invariant -at * 4_002_000_000 <= level.units <= at * 4_002_000_000
    invariant level.units == closure.corrected_rise(circuit, corrections, at)
    invariant every point, found in levels {
      every done in 0..at {
        if circuit.reaches(point, done) {
          found.units == closure.corrected_rise(circuit, corrections, done + 1)
        }
      }
    }

    level += setup.backsight - setup.foresight + corrections[at]
    if setup.to is some(point) { levels[point] = level }
  }

  levels
}

// Whether `whole` has each point of `part`, and the same rise between every two of them.
pub spec fn keeps_rises(whole: Levels, part: Levels) -> Bool {
  every a, level_a in part {
    every b, level_b in part {
      whole.get(a) is some(new_a)
        and whole.get(b) is some(new_b)
        and new_b.units - new_a.units == level_b.units - level_a.units
    }
  }
}

// A network that is being built, with each loop's value for each point.
type Network { values: Map<Text, List<Mm>> = Map() }

// Whether all the loops so far give each point the same value.
spec fn Network.is_exact(self) -> Bool {
  every _, values in @values {
    values.size > 0 and every value in values { value == values[0] }
  }
}

spec fn Network.first_value(self, point: Str) -> Int {
  if @values.get(point) is some(values) and values.size > 0 { values[0].units } else { 0 }
}

// Whether it has each of this loop's points, with the loop's own rises between them.
spec fn Network.fits(self, levels: Levels) -> Bool {
  every a, level_a in levels {
    @values.has(a) and every b, level_b in levels {
      @first_value(b) - @first_value(a) == level_b.units - level_a.units
    }
  }
}

fn Network.touches(self, levels: Levels) -> Bool {
  claim result == any point: Text { levels.has(point) and @values.has(point) }

  levels.any((point, _) => @values.has(point))
}

// Each shared point, with how far its value here is above its level in the loop.
fn Network.gaps_to(self, levels: Levels) -> List<(Text, Mm)> {
  claim if @values.is_empty() { result.is_empty() }
  claim every point, level in levels {
    if @is_exact() and @values.has(point) {
      any gap in result { gap.1.units == @first_value(point) - level.units }
    }
  }

  levels.filter_map((point, level) => (Text(point), mean(try @values.get(point)) - level))
}

fn Network.record(edit self, levels: Levels, shift: Mm) {
  claim every point: Text {
    levels.has(point) or @values.get(point) == (old @values).get(point)
  }

  claim every point, level in levels {
    @values.get(point) is some(values)
      and values == ((old @values).get(point) else []) + [level + shift]
  }

  for point, level in levels { @values.get_or_insert(point, []).push(level + shift) }
}

// Adds a loop, shifted to fit the points that it shares as well as it can.
fn Network.add(edit self, levels: Levels) -> Discrepancy? {
  claim every point: Text {
    @values.has(point) == ((old @values).has(point) or levels.has(point))
  }

  claim if (old @values).is_empty() { result is none }
  claim if (old self).is_exact() and (result is not some(found) or found.difference == 0) {
    @is_exact()
      and @fits(levels)
      and every point, _ in old @values { @first_value(point) == (old self).first_value(point) }
  }

  gaps = @gaps_to(levels).sorted_by(((_, gap)) => gap)
  shift = if gaps.is_empty() { Mm(0) } else { mean(gaps.map(((_, gap)) => gap)) }
  spec agrees = @is_exact() and (gaps.size < 2 or gaps[0].1 == gaps[gaps.size - 1].1)
  prove if agrees {
    every gap in gaps { gap.1 == gaps[0].1 }
  }

  prove if agrees {
    every gap in gaps { gap.1 == shift }
  }

  prove if agrees {
    every point, level in levels {
      if @values.has(point) { @first_value(point) == level.units + shift.units }
    }
  }

  @record(levels, shift)
  Discrepancy.widest(gaps)
}

fn Network.levels(self) -> Levels {
  claim every point: Text { result.has(point) == @values.has(point) }
  claim if @is_exact() {
    every point, level in result { level.units == @first_value(point) }
  }

  Map.of_pairs(@values.map((point, values) => (Text(point), mean(values))))
}

pub spec fn any_has(networks: [Levels], point: Str) -> Bool {
  any levels in networks { levels.has(point) }
}

pub spec fn are_separate(networks: [Levels]) -> Bool {
  every i, a in networks {
    every j, b in networks {
      every point: Text {
        if a.has(point) and b.has(point) { i == j }
      }
    }
  }
}

spec fn is_among(part: Levels, waiting: [Levels]) -> Bool {
  any levels in waiting { identical(levels, part) }
}

pub spec fn is_kept(part: Levels, networks: [Levels]) -> Bool {
  any levels in networks { keeps_rises(levels, part) }
}

// Takes the loops in the book's order, except that one waits until it has a point to be joined by.
pub fn join(loops: [Loop]) -> Joined {
  claim are_separate(result.networks)
  claim every point: Text {
    any_has(result.networks, point) == any circuit in loops { circuit.visits(point) }
  }

  // Unless loops disagree, joining them changes no rise. A lone loop has none to disagree with.
  claim if loops.size == 1 { result.agrees() }
  claim if result.agrees() {
    every circuit in loops { is_kept(levels_of(circuit), result.networks) }
  }

  var waiting = loops.map(levels_of), joined = Joined { networks: [], discrepancies: [] }
  spec all = waiting
  while not waiting.is_empty() {
    invariant are_separate(joined.networks)
    invariant every point: Text {
      not (any_has(joined.networks, point) and any_has(waiting, point))
    }

    invariant every point: Text {
      (any_has(joined.networks, point) or any_has(waiting, point)) == any_has(all, point)
    }

    invariant if joined.agrees() {
      every part in all { is_among(part, waiting) or is_kept(part, joined.networks) }
    }

    var network = Network {}
    _ = network.add(waiting.remove(0))
    while waiting.find_where(levels => network.touches(levels)) is some(at) {
      invariant every point: Text {
        not (any_has(joined.networks, point)
          and (any_has(waiting, point) or network.values.has(point)))
      }

      invariant every point: Text {
        (any_has(joined.networks, point) or any_has(waiting, point) or network.values.has(point))
          == any_has(all, point)
      }

      invariant if joined.agrees() { network.is_exact() }
      invariant if joined.agrees() {
        every part in all {
          is_among(part, waiting) or is_kept(part, joined.networks) or network.fits(part)
        }
      }

      if network.add(waiting.remove(at)) is some(found) { joined.discrepancies.push(found) }
    }

    joined.networks.push(network.levels())
  }

  joined
}
