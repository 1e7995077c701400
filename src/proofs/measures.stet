// Proves that two points which sink together have no differential settlement.
part of measures

// Whether both heights drop alike between any two rounds that read the same two markers.
pub spec fn sink_together(from: [DatedFigure], to: [DatedFigure]) -> Bool {
  pairs = shared_rounds(from, to)
  every one in pairs {
    every other in pairs {
      (a, b) = (one.from.figure.value, other.from.figure.value)
      (c, d) = (one.to.figure.value, other.to.figure.value)
      a.marker != b.marker
        or c.marker != d.marker
        or a.height.units - b.height.units == c.height.units - d.height.units
    }
  }
}

pub proof fn no_differential(from: [DatedFigure], to: [DatedFigure]) {
  require history.follows_heights(from), history.follows_heights(to), sink_together(from, to)
  claim differential_due(from, to) is not some(due) or due.hundredths == 0

  pairs = shared_rounds(from, to)

  // No shared round adds to the differential.
  prove every at in 1..pairs.size {
    differential_over(pairs[..at + 1]) == differential_over(pairs[..at])
  }
}
