// Compares references with one another, to find any that appear to have moved.
//
// A reference's offset is its measured level less its known height. The zero of the levels is
// arbitrary, so one offset means nothing, but references that haven't moved all have the same one.
import json { Json }
import ./units { Mm, Tolerance }

pub type Stability =
  | stable     // It agrees with a majority, and with every other reference that does.
  | moved      // It disagrees with a stable reference.
  | suspect    // It disagrees with another, and the rest can't say which of them moved.
  | unchecked  // There is no other reference to compare it with.

pub Stability is Json

fn agree(a: Mm, b: Mm, tolerance: Tolerance) -> Bool { (a - b).abs() <= tolerance }

// The offsets that more than half of the references agree with, counting their own.
fn with_majority(offsets: [Mm], tolerance: Tolerance) -> List<Mm> {
  offsets.filter(own => 2 * offsets.count(other => agree(own, other, tolerance)) > offsets.size)
}

spec fn are_apart(a: Mm, b: Mm, tolerance: Tolerance) -> Bool {
  a.units - b.units > tolerance.units or b.units - a.units > tolerance.units
}

pub fn judge(offsets: [Mm], tolerance: Tolerance) -> List<Stability> {
  claim result.size == offsets.size
  claim every verdict in result { (verdict is :unchecked) == (offsets.size == 1) }

  // No disagreement goes unflagged.
  claim every i, a in offsets {
    every j, b in offsets {
      if are_apart(a, b, tolerance) { result[i] is not :stable or result[j] is not :stable }
    }
  }

  // No reference is flagged without one.
  claim every i, a in offsets {
    if result[i] is :moved | :suspect {
      any b in offsets { are_apart(a, b, tolerance) }
    }
  }

  if offsets.size == 1 { return [:unchecked] }

  backed = with_majority(offsets, tolerance)
  stable = backed.filter(own => backed.all(other => agree(own, other, tolerance)))
  offsets.map(own => {
    if stable.has(own) {
      Stability.stable
    } else if stable.any(other => not agree(own, other, tolerance)) {
      :moved
    } else {
      :suspect
    }
  })
}
