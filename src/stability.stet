// Compares references with one another, to find any that appear to have moved.
//
// A reference's offset is its measured level less its known height. The zero of the levels is
// arbitrary, so one offset means nothing, but references that haven't moved all have the same one.
import json { Json }
import ./units { Mm, Tolerance }

pub type Stability =
  | stable     // It agrees with a majority, and with every other reference that does.
  | moved      // It disagrees with a reference that's stable, or would be but for a conflict.
  | suspect    // The readings can't say whether it moved.
  | unchecked  // There is no other reference to compare it with.

pub Stability is Json

fn agree(a: Mm, b: Mm, tolerance: Tolerance) -> Bool { (a - b).abs() <= tolerance }

// The offsets that more than half of the references agree with, counting their own.
fn with_majority(offsets: [Mm], tolerance: Tolerance) -> List<Mm> {
  claim result == offsets.filter(own => has_majority(own, offsets, tolerance))

  offsets.filter(own => 2 * offsets.count(other => agree(own, other, tolerance)) > offsets.size)
}

pub spec fn are_apart(a: Mm, b: Mm, tolerance: Tolerance) -> Bool {
  a.units - b.units > tolerance.units or b.units - a.units > tolerance.units
}

spec fn has_majority(own: Mm, offsets: [Mm], tolerance: Tolerance) -> Bool {
  2 * offsets.count(other => not are_apart(own, other, tolerance)) > offsets.size
}

spec fn is_stable(own: Mm, offsets: [Mm], tolerance: Tolerance) -> Bool {
  has_majority(own, offsets, tolerance) and every other in offsets {
    if has_majority(other, offsets, tolerance) { not are_apart(own, other, tolerance) }
  }
}

// The rule for one reference, whose offset is among `offsets`, if no loops conflict.
pub spec fn verdict_for(own: Mm, offsets: [Mm], tolerance: Tolerance) -> Stability {
  if offsets.size == 1 { return :unchecked }
  if is_stable(own, offsets, tolerance) { return :stable }
  has_left_a_stable_one = any other in offsets {
    is_stable(other, offsets, tolerance) and are_apart(own, other, tolerance)
  }

  if has_left_a_stable_one { :moved } else { :suspect }
}

// What becomes of that verdict, given the largest conflict between the loops, if there is one.
pub spec fn verdict_given(
  conflict: Mm?,
  own: Mm,
  offsets: [Mm],
  tolerance: Tolerance,
) -> Stability {
  verdict = verdict_for(own, offsets, tolerance)
  largest = conflict else return verdict
  is_beyond_conflict = every other in offsets {
    if is_stable(other, offsets, tolerance) {
      max(own.units - other.units, other.units - own.units) > tolerance.units + largest.units
    }
  }

  match verdict {
    :moved if is_beyond_conflict => :moved
    :stable | :moved | :suspect => :suspect
    :unchecked => :unchecked
  }
}

// `conflict` is the largest between the loops that the offsets come from. Those loops were
// averaged, so one misreading may have shifted an offset by up to that much.
pub fn judge(offsets: [Mm], tolerance: Tolerance, conflict: Mm?) -> List<Stability> {
  claim result.size == offsets.size
  claim every i, own in offsets {
    result[i] == verdict_given(conflict, own, offsets, tolerance)
  }

  claim every verdict in result { (verdict is :unchecked) == (offsets.size == 1) }

  // No disagreement goes unflagged.
  claim every i, a in offsets {
    every j, b in offsets {
      if are_apart(a, b, tolerance) { result[i] is not :stable or result[j] is not :stable }
    }
  }

  // No reference is called moved without one, nor suspect unless loops conflict.
  claim every i, a in offsets {
    if result[i] is :moved or (result[i] is :suspect and conflict is none) {
      any b in offsets { are_apart(a, b, tolerance) }
    }
  }

  if offsets.size == 1 { return [:unchecked] }

  backed = with_majority(offsets, tolerance)
  stable = backed.filter(own => backed.all(other => agree(own, other, tolerance)))
  prove every own in offsets { stable.has(own) == is_stable(own, offsets, tolerance) }
  offsets.map(own => {
    is_beyond_conflict = conflict is not some(largest)
      or stable.all(other => (own - other).abs() > tolerance + largest)
    if stable.has(own) and conflict is none {
      Stability.stable
    } else if stable.any(other => not agree(own, other, tolerance)) and is_beyond_conflict {
      :moved
    } else {
      :suspect
    }
  })
}

// References that haven't moved have offsets within one tolerance, from `lowest` up.
spec fn stayed(offset: Mm, lowest: Mm, tolerance: Tolerance) -> Bool {
  0 <= offset.units - lowest.units <= tolerance.units
}

pub proof fn the_right_references_are_blamed(offsets: [Mm], lowest: Mm, tolerance: Tolerance) {
  require 2 * offsets.count(offset => stayed(offset, lowest, tolerance)) > offsets.size

  // While most references stay put, none of those is said to have moved, whatever the rest do.
  claim every own in offsets {
    if stayed(own, lowest, tolerance) { verdict_for(own, offsets, tolerance) is not :moved }
  }

  // If the rest have each moved clear of them, and no loops conflict, each is said to have.
  spec are_clear = every a in offsets {
    every b in offsets {
      if stayed(a, lowest, tolerance) and not stayed(b, lowest, tolerance) {
        are_apart(a, b, tolerance)
      }
    }
  }

  claim every own in offsets {
    if are_clear and not stayed(own, lowest, tolerance) {
      verdict_for(own, offsets, tolerance) is :moved
    }
  }
}
