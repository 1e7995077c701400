// Everything that the service finds when it checks a field book, as it's shown to people.
import json { Json }
import ./closure
import ./conflicts
import ./datum { Heights }
import ./field_book { Loop }
import ./network { Discrepancy }
import ./stability { Stability }
import ./units { Meters, Mm, Tolerance, Tolerances }

pub data LoopCheck is Json {
  closes: Bool,
  length_m: Meters,
  misclosure_mm: Mm,
  allowed_mm: Mm,
  corrections_mm: List<Mm>?,  // One for each setup.
}

fn LoopCheck.new(circuit: Loop, tolerance: Tolerance) -> LoopCheck {
  claim result.closes == closure.is_within(circuit, tolerance)
  claim result.closes == (result.corrections_mm is not none)
  claim if result.corrections_mm is some(corrections) {
    corrections == closure.corrections(circuit)
  }

  claim if result.corrections_mm is some(corrections) {
    result.misclosure_mm.units + corrections.sum(correction => correction.units) == 0
  }

  (closes, length_m) = (closure.closes(circuit, tolerance), closure.length(circuit))
  LoopCheck {
    closes,
    length_m,
    misclosure_mm: closure.misclosure(circuit),
    allowed_mm: closure.allowed_error(length_m, tolerance),
    corrections_mm: if closes { closure.corrections(circuit) } else { none },
  }
}

pub data Checks is Json {
  loop_tolerance_mm: Mm,
  reference_tolerance_mm: Mm,
  loops: List<LoopCheck>,
  loop_conflicts: List<Discrepancy>,  // Where loops that each close disagree with one another.
  references: Map<Text, Stability>,
  reference_pairs: List<Discrepancy>,
  heights_mm: Heights,
  without_height: List<Text>,  // Points in the book that no closed loops tie to a reference.
}

pub fn Checks.new(loops: [Loop], tolerances: Tolerances, references: Heights) -> Checks {
  // It shows the very tolerances that everything below is judged by.
  claim result.loop_tolerance_mm == tolerances.loop_mm
    and result.reference_tolerance_mm == tolerances.reference_mm

  // The references are judged by the loops that close, and by no others.
  spec closed = loops.filter(circuit => closure.is_within(circuit, tolerances.loop_mm))
  claim result.loop_conflicts == conflicts.find(
    closed.map(network.levels_of),
    network.join(closed).discrepancies,
    tolerances.reference_mm,
  )

  spec compared = datum.compare_references(
    network.join(closed).networks,
    references,
    tolerances.reference_mm,
    result.loop_conflicts,
  )
  claim identical(result.references, compared.verdicts) and result.reference_pairs == compared.pairs

  claim identical(result.heights_mm, datum.heights(loops, tolerances.loop_mm, references))
  claim result.loops.size == loops.size
  claim every at, circuit in loops { result.loops[at] == LoopCheck(circuit, tolerances.loop_mm) }

  // Unless loops disagree and are averaged, the heights follow the very corrections that are shown.
  claim every at, circuit in loops {
    if network.join(closed).agrees() and result.loops[at].corrections_mm is some(shown) {
      network.follow(result.heights_mm, circuit, shown)
    }
  }

  // No conflict between two closed loops is hidden or understated, whatever else is in the book.
  claim every j, later in closed {
    every i in 0..j {
      (one, other) = (network.levels_of(closed[i]), network.levels_of(later))
      conflicts.warns_of(result.loop_conflicts, one, other, tolerances.reference_mm)
    }
  }

  claim every found in result.loop_conflicts { found.difference > tolerances.reference_mm }

  // No reference is called stable in a group of loops that has a conflict.
  claim every levels in network.join(closed).networks {
    if any found in result.loop_conflicts { levels.has(found.from) and levels.has(found.to) } {
      every name, _ in levels { result.references.get(name) is not some(:stable) }
    }
  }

  closing = closure.closed_loops(loops, tolerances.loop_mm)
  (joined, levels) = (network.join(closing), closing.map(network.levels_of))
  loop_conflicts = conflicts.find(levels, joined.discrepancies, tolerances.reference_mm)
  comparison =
    datum.compare_references(joined.networks, references, tolerances.reference_mm, loop_conflicts)
  heights = datum.tie(joined.networks, references)
  visited =
    Set.of(loops.flat_map(circuit => circuit.setups.filter_map(setup => Text(try setup.to))))
  Checks {
    loop_tolerance_mm: tolerances.loop_mm,
    reference_tolerance_mm: tolerances.reference_mm,
    loops: loops.map(circuit => LoopCheck(circuit, tolerances.loop_mm)),
    loop_conflicts,
    references: comparison.verdicts,
    reference_pairs: comparison.pairs,
    without_height: visited.keys().filter(point => not heights.has(point)),
    heights_mm: heights,
  }
}

// Whether the round's heights can't be vouched for. Only a comparison can clear a reference.
pub spec fn Checks.is_in_doubt(self) -> Bool {
  @loop_conflicts.size > 0
    or any _, verdict in @references { verdict is :moved | :suspect | :unchecked }
}

pub fn Checks.is_sound(self) -> Bool {
  claim result == not @is_in_doubt()

  @loop_conflicts.is_empty() and @references.all((_, verdict) => verdict is :stable)
}

// Whether an engineer has to give a reason for accepting the round.
pub spec fn Checks.needs_reason(self) -> Bool {
  @loop_conflicts.size > 0 or any _, verdict in @references { verdict is :moved | :suspect }
}
