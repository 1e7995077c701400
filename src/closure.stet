// Checks that a loop closes, and spreads a small error over its setups by distance.
import ./field_book { Loop, Setup }
import ./units { Meters, Mm, Tolerance }

const centimeters_per_km = 100_000

// A loop ends where it began, so its rises should add up to zero. This is what they add up to.
pub fn misclosure(circuit: Loop) -> Mm {
  circuit.setups.sum(setup => setup.backsight - setup.foresight)
}

pub fn length(circuit: Loop) -> Meters {
  claim result > 0

  circuit.setups.sum(setup => setup.distance)
}

// The usual rule in leveling: the site's tolerance times the square root of the length in km.
pub fn allowed_error(loop_length: Meters, tolerance: Tolerance) -> Mm {
  require loop_length > 0
  claim result >= 0
  claim is_allowed(result.units, loop_length.units, tolerance.units)
  claim not is_allowed(result.units + 1, loop_length.units, tolerance.units)

  Mm.units((tolerance.units * tolerance.units * loop_length.units / centimeters_per_km).isqrt())
}

// The same rule with both sides squared, so that nothing is rounded.
spec fn is_allowed(error: Int, centimeters: Int, tolerance: Int) -> Bool {
  error * error * 100_000 <= tolerance * tolerance * centimeters
}

spec fn rise_of(setups: [Setup]) -> Int {
  setups.sum(setup => setup.backsight.units - setup.foresight.units)
}

spec fn distance_of(setups: [Setup]) -> Int { setups.sum(setup => setup.distance.units) }

pub spec fn is_within(circuit: Loop, tolerance: Tolerance) -> Bool {
  is_allowed(rise_of(circuit.setups), distance_of(circuit.setups), tolerance.units)
}

pub fn closes(circuit: Loop, tolerance: Tolerance) -> Bool {
  claim result == is_within(circuit, tolerance)

  misclosure(circuit).abs() <= allowed_error(length(circuit), tolerance)
}

pub fn closed_loops(loops: [Loop], tolerance: Tolerance) -> List<Loop> {
  claim result == loops.filter(circuit => is_within(circuit, tolerance))

  loops.filter(circuit => closes(circuit, tolerance))
}

// The rise over a loop's first setups, by the raw readings and the corrections in `added`.
pub spec fn corrected_rise(circuit: Loop, added: [Mm], setup_count: Size) -> Int {
  rise_of(circuit.setups.first_items(setup_count))
    + added.first_items(setup_count).sum(correction => correction.units)
}

// What to add to each setup's rise. The fraction that one setup rounds off is carried to the next,
// so rounding never builds up along the loop.
pub fn corrections(circuit: Loop) -> List<Mm> {
  spec error = rise_of(circuit.setups)
  spec whole = distance_of(circuit.setups)
  claim never panics
  claim result.size == circuit.setups.size
  claim every correction in result { correction.units.abs() <= error.abs() }
  claim error + result.sum(correction => correction.units) == 0

  // Each is less than 0.01 mm from its exact share, which is -error * distance / whole.
  claim every at, setup in circuit.setups {
    -whole < result[at].units * whole + error * setup.distance.units < whole
  }

  (to_spread, total) = (-misclosure(circuit).units, length(circuit).units)
  var shares = List<Mm>(), carry = total / 2
  for at, setup in circuit.setups {
    invariant 0 <= carry < total
    invariant shares.sum(share => share.units) * total + carry
      == to_spread * distance_of(circuit.setups[..at]) + total / 2

    due = to_spread * setup.distance.units + carry
    shares.push(Mm.units(due.floor_div(total)))
    carry = due.floor_mod(total)
  }

  shares
}
