// A field book: the raw readings of one survey round, as the surveyor took them.
import json { Json }
import ./bad_input { bad_loop }
import ./units { Meters, Mm }

const name_bytes = ascii_set_where(c => c is 'A'..='Z' | 'a'..='z' | '0'..='9' | '-' | '_' | '.')

pub type PointName = Text
  where 1 <= it.size <= 32 and it.bytes.all(byte => name_bytes.has(byte)),
    "must be 1 to 32 letters, digits, hyphens, underscores or dots"

// A reading is negative if the staff was held upside down, against a marker overhead.
pub type Reading = Mm where -10_000 <= it <= 10_000
pub type Distance = Meters where 0 < it <= 1_000

// One position of the level. The backsight is to where the staff last stood, and the foresight is
// to the point `to`, or to an unmarked turning point. `distance` is both sights together.
pub data Setup { backsight: Reading, foresight: Reading, distance: Distance, to: PointName? = none }

pub Setup is Json {
  backsight as "backsight_mm"
  foresight as "foresight_mm"
  distance as "distance_m"
}

const max_loops = 50
const max_setups = 2_000

pub data Loop { start: PointName, setups: List<Setup> }
  where 2 <= setups.size <= max_setups, "must have 2 to 2,000 setups"

pub Loop is Json

pub spec fn Loop.visits(self, point: Str) -> Bool {
  any setup in @setups { setup.to is some(to) and to == point }
}

// Whether this setup is the last to reach the point. In a book that was let in, it's the only one.
pub spec fn Loop.reaches(self, point: Str, at: Int) -> Bool {
  @setups.get(at) is some(setup)
    and setup.to == point
    and every later in at + 1..@setups.size { @setups[later].to != point }
}

// Whether it ends where it began, and reaches no point twice.
spec fn Loop.is_simple(self) -> Bool {
  @reaches(@start, @setups.size - 1)
    and every at, setup in @setups { setup.to is not some(point) or @reaches(point, at) }
}

pub type Note = Text where it.size <= 2_000

pub data FieldBook { surveyed_at: Moment, note: Note = "", loops: List<Loop> }
  where 1 <= loops.size <= max_loops and loops.sum(circuit => circuit.setups.size) <= max_setups,
    "must have 1 to 50 loops, and at most 2,000 setups in all"

pub FieldBook is Json

pub fn FieldBook.visits_only(self, is_on_site: fn(Str) -> Bool) -> Bool {
  @loops.all(circuit => circuit.setups.all(setup => setup.to is not some(to) or is_on_site(to)))
}

// Fails with a 400 unless each loop leaves a point of the site, visits others once each, and
// returns.
pub fn FieldBook.check_routes(self, is_on_site: fn(Str) -> Bool) {
  claim if succeeds { @visits_only(is_on_site) }
  claim if succeeds {
    every circuit in @loops { circuit.is_simple() }
  }

  for index, circuit in @loops {
    invariant every done in @loops[..index] { done.is_simple() }
    invariant every done in @loops[..index] {
      every setup in done.setups { setup.to is not some(to) or is_on_site(to) }
    }

    path = "loops[{index}]"
    if not is_on_site(circuit.start) { fail bad_loop("{path}.start", "isn't a point of this site") }

    last = circuit.setups.size - 1
    if circuit.setups[last].to != circuit.start {
      fail bad_loop("{path}.setups[{last}].to", "must be the point that the loop started from")
    }

    var visited = Set<Text>()
    for at, setup in circuit.setups {
      invariant every done in circuit.setups[..at] {
        done.to is not some(to) or (visited.has(to) and is_on_site(to))
      }

      invariant every j in 0..at {
        every i in 0..j {
          circuit.setups[i].to is none or circuit.setups[i].to != circuit.setups[j].to
        }
      }

      point = setup.to else continue
      field = "{path}.setups[{at}].to"
      if not is_on_site(point) { fail bad_loop(field, "isn't a point of this site") }
      if visited.has(point) { fail bad_loop(field, "was reached earlier in this loop") }
      visited.add(point)
    }

    if visited.size < 2 { fail bad_loop(path, "must visit a second marked point") }
  }
}
