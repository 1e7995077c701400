// Joins the loops that close into networks, by the points that they share.
import json { Json }
import ./closure
import ./field_book { Loop }
import ./units { Mm, Tolerance, mean }

// How far each marked point is above some common zero.
pub type Levels = Map<Text, Mm>

// Two values for the rise from one point to another differ by this much.
pub data Discrepancy { from: Text, to: Text, difference: Mm }
pub Discrepancy is Json { difference as "difference_mm" }

// `networks` share no point, so each has its own zero. `discrepancies` has the worst one for each
// loop that met earlier loops at several points.
pub data Joined { networks: List<Levels>, discrepancies: List<Discrepancy> }

// The corrected levels of a loop's marked points, above its start.
fn levels_of(circuit: Loop) -> Levels {
  claim every point: Text { result.has(point) == circuit.visits(point) }
  claim every point, found in result {
    every at in 0..circuit.setups.size {
      if circuit.reaches(point, at) {
        found.units == closure.corrected_rise(circuit, closure.corrections(circuit), at + 1)
      }
    }
  }

  corrections = closure.corrections(circuit)
  var levels = Levels(), level = Mm(0)
  for at, setup in circuit.setups {
    invariant level.units == closure.corrected_rise(circuit, corrections, at)
    invariant every point, found in levels {
      every done in 0..at {
        if circuit.reaches(point, done) {
          found.units == closure.corrected_rise(circuit, corrections, done + 1)
        }
      }
    }

    level += setup.backsight - setup.foresight + corrections[at]
    if setup.to is some(point) { levels[point] = level }
  }

  levels
}

// A network that is being built, with each loop's value for each point.
type Network { values: Map<Text, List<Mm>> = Map() }

fn Network.touches(self, levels: Levels) -> Bool {
  claim result == any point: Text { levels.has(point) and @values.has(point) }

  levels.any((point, _) => @values.has(point))
}

// Adds a loop, shifted to fit the points that it shares as well as it can.
fn Network.add(edit self, levels: Levels) -> Discrepancy? {
  claim every point: Text {
    @values.has(point) == ((old @values).has(point) or levels.has(point))
  }

  gaps = levels
    .filter_map((point, level) => (Text(point), mean(try @values.get(point)) - level))
    .sorted_by(((_, gap)) => gap)

  shift = if gaps.is_empty() { Mm(0) } else { mean(gaps.map(((_, gap)) => gap)) }
  for point, level in levels { @values.get_or_insert(point, []).push(level + shift) }

  [(to, least), .., (from, greatest)] = gaps else return none
  Discrepancy { from, to, difference: greatest - least }
}

fn Network.levels(self) -> Levels {
  claim every point: Text { result.has(point) == @values.has(point) }

  Map.of_pairs(@values.map((point, values) => (Text(point), mean(values))))
}

pub spec fn any_has(networks: [Levels], point: Str) -> Bool {
  any levels in networks { levels.has(point) }
}

pub spec fn are_separate(networks: [Levels]) -> Bool {
  every i, a in networks {
    every j, b in networks {
      every point: Text {
        if a.has(point) and b.has(point) { i == j }
      }
    }
  }
}

// Takes the loops in the book's order, except that one waits until it has a point to be joined by.
pub fn join(loops: [Loop]) -> Joined {
  claim are_separate(result.networks)
  claim every point: Text {
    any_has(result.networks, point) == any circuit in loops { circuit.visits(point) }
  }

  var waiting = loops.map(levels_of), joined = Joined { networks: [], discrepancies: [] }
  spec all = waiting
  while not waiting.is_empty() {
    invariant are_separate(joined.networks)
    invariant every point: Text {
      not (any_has(joined.networks, point) and any_has(waiting, point))
    }

    invariant every point: Text {
      (any_has(joined.networks, point) or any_has(waiting, point)) == any_has(all, point)
    }

    var network = Network {}
    _ = network.add(waiting.remove(0))
    while waiting.find_where(levels => network.touches(levels)) is some(at) {
      invariant every point: Text {
        not (any_has(joined.networks, point)
          and (any_has(waiting, point) or network.values.has(point)))
      }

      invariant every point: Text {
        (any_has(joined.networks, point) or any_has(waiting, point) or network.values.has(point))
          == any_has(all, point)
      }

      if network.add(waiting.remove(at)) is some(found) { joined.discrepancies.push(found) }
    }

    joined.networks.push(network.levels())
  }

  joined
}

pub fn join_closed(loops: [Loop], tolerance: Tolerance) -> Joined {
  join(loops.filter(circuit => closure.closes(circuit, tolerance)))
}
