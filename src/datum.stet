// Ties a round's levels to the site's references, which turns them into heights.
import ./closure
import ./conflicts
import ./field_book { Loop }
import ./network { Discrepancy, Levels }
import ./stability { Stability }
import ./units { Mm, Tolerance, mean }

part proofs/datum

// By the name of the point.
pub type Heights = Map<Text, Mm>

// Each reference that is in the network, with its level less its known height.
fn offsets_in(levels: Levels, references: Heights) -> Map<Text, Mm> {
  claim every name: Text {
    result.has(name) == (levels.has(name) and references.has(name))
  }

  claim every name, offset in result {
    levels.get(name) is some(level)
      and references.get(name) is some(known)
      and offset.units == level.units - known.units
  }

  Map.of_pairs(references.filter_map((name, known) => (Text(name), (try levels.get(name)) - known)))
}

// Whether this network's heights are its levels less the mean offset, or it has neither.
spec fn is_placed(levels: Levels, offsets: [Mm], found: Heights) -> Bool {
  every point, level in levels {
    if offsets.is_empty() {
      not found.has(point)
    } else {
      found.get(point) is some(height) and height.units == level.units - units.rounded_mean(offsets)
    }
  }
}

spec fn is_moved_whole(levels: Levels, found: Heights) -> Bool {
  network.keeps_rises(found, levels) or every point, _ in levels { not found.has(point) }
}

// Each network is placed so that its references have their known heights on average. One without
// any reference gives no heights.
pub fn tie(networks: [Levels], references: Heights) -> Heights {
  proved require network.are_separate(networks)
  claim every point: Text {
    if result.has(point) { network.any_has(networks, point) }
  }

  claim every levels in networks {
    is_placed(levels, offsets_in(levels, references).values(), result)
  }

  claim every levels in networks { is_moved_whole(levels, result) }
  claim every levels in networks { offsets_in(levels, references) returns _ }

  var found = Heights()
  for at, levels in networks {
    invariant every point: Text {
      if found.has(point) { network.any_has(networks[..at], point) }
    }

    invariant every done in networks[..at] {
      is_placed(done, offsets_in(done, references).values(), found)
    }

    prove every done in networks[..at] {
      every point, _ in done { not levels.has(point) }
    }

    offsets = offsets_in(levels, references).values()
    if offsets.is_empty() { continue }
    offset = mean(offsets)
    spec earlier = found
    for point, level in levels { found[point] = level - offset }
    prove every point: Text { levels.has(point) or found.get(point) == earlier.get(point) }
    prove every point, level in levels {
      found.get(point) is some(height) and height.units == level.units - offset.units
    }

    prove is_placed(levels, offsets, found)
  }

  found
}

// The heights that a round contributes to the site's history.
pub fn heights(loops: [Loop], tolerance: Tolerance, references: Heights) -> Heights {
  // They're what they would be if the loops outside tolerance weren't in the book at all.
  spec closed = loops.filter(circuit => closure.is_within(circuit, tolerance))
  claim identical(result, tie(network.join(closed).networks, references))
  claim every point, _ in result {
    any circuit in loops {
      closure.is_within(circuit, tolerance) and circuit.visits(point)
    }
  }

  claim if network.join(closed).agrees() {
    every circuit in closed {
      network.follow(result, circuit, closure.corrections(circuit))
    }
  }

  joined = network.join(closure.closed_loops(loops, tolerance))
  found = tie(joined.networks, references)
  prove every circuit in closed {
    if joined.agrees() { network.follow(found, circuit, closure.corrections(circuit)) }
  } by {
    placing_keeps_rises(
      found,
      joined.networks,
      network.levels_of(circuit),
      circuit,
      closure.corrections(circuit),
    )
  }

  found
}

// `pairs` has the measured rise between every two references, less the rise between their known
// heights.
pub data Comparison { verdicts: Map<Text, Stability> = Map(), pairs: List<Discrepancy> = [] }

// Adds one network's references, given their offsets by name and its largest conflict.
fn Comparison.add(edit self, found: Map<Text, Mm>, tolerance: Tolerance, conflict: Mm?) {
  claim every name, own in found {
    @verdicts.get(name) == stability.verdict_given(conflict, own, found.values(), tolerance)
  }

  claim every name: Text {
    found.has(name) or @verdicts.get(name) == (old @verdicts).get(name)
  }

  (names, offsets) = (found.keys(), found.values())
  for i, verdict in stability.judge(offsets, tolerance, conflict) {
    @verdicts[names[i]] = verdict
    for j in i + 1..names.size {
      @pairs.push(Discrepancy { from: names[i], to: names[j], difference: offsets[j] - offsets[i] })
    }
  }
}

// References can be compared only if they're in the same network.
pub fn compare_references(
  networks: [Levels],
  references: Heights,
  tolerance: Tolerance,
  loop_conflicts: [Discrepancy],
) -> Comparison {
  proved require network.are_separate(networks)

  // The references that were measured get a verdict, and nothing else does.
  claim every name: Text {
    result.verdicts.has(name) == (references.has(name) and network.any_has(networks, name))
  }

  // Each gets the verdict for its own offset, among those of its network. Another network's
  // conflicts don't count.
  claim every levels in networks {
    conflict = conflicts.largest_in(levels, loop_conflicts)
    every name, own in offsets_in(levels, references) {
      result.verdicts.get(name) == stability.verdict_given(
        conflict,
        own,
        offsets_in(levels, references).values(),
        tolerance,
      )
    }
  }

  claim every levels in networks {
    if any found in loop_conflicts { levels.has(found.from) } {
      every name, _ in levels { result.verdicts.get(name) is not some(:stable) }
    }
  }

  // Between two stable references, the measured rise is within tolerance of the known one.
  claim every levels in networks {
    every a, known_a in references {
      every b, known_b in references {
        if levels.get(a) is some(level_a)
            and result.verdicts.get(a) is some(:stable)
            and levels.get(b) is some(level_b)
            and result.verdicts.get(b) is some(:stable) {
          (level_b.units - level_a.units) - (known_b.units - known_a.units) <= tolerance.units
        }
      }
    }
  }

  var comparison = Comparison {}
  for levels in networks {
    conflict = conflicts.largest_in(levels, loop_conflicts)
    comparison.add(offsets_in(levels, references), tolerance, conflict)
  }

  comparison
}
