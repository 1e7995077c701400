// Makes up field books for the tests.
import ./field_book { Loop, Setup }
import ./units { Mm }

// A loop with no error around points of these true heights, with one setup of 50 m to each.
pub fn around(points: [(Str, Mm)]) -> Loop {
  setups = List.filled_by(points.size, at => {
    (to, height) = points[(at + 1) % points.size]
    Setup { backsight: 1500, foresight: 1500 - (height - points[at].1), distance: 50, to }
  })

  Loop { start: points[0].0, setups }
}

// The same loop, with its first backsight misread.
pub fn misread(take circuit: Loop, error: Mm) -> Loop {
  circuit.setups[0].backsight += error
  circuit
}

// A loop of 1 km from A through P, B and C, whose four setups have these rises.
pub fn kilometer(rises: [Mm; 4]) -> Loop {
  stops = ["P", "B", "C", "A"]
  setups = List.filled_by(4, at => {
    Setup { backsight: 1500 + rises[at], foresight: 1500, distance: 250, to: stops[at] }
  })

  Loop { start: "A", setups }
}
