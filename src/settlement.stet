// Turns one point's heights over time into its settlement, and compares two versions of that.
import json { Json }
import ./units { Mm }

// When a point was given new markers, in any order.
pub data Markers { replaced_at: List<Moment> = [] }

// Which marker a round read: 1 for the point's first, 2 for the next, and so on.
pub fn Markers.number_at(self, surveyed_at: Moment) -> Int {
  1 + @replaced_at.count(at => at <= surveyed_at)
}

pub proof fn markers_differ_just_across_a_replacement(
  markers: Markers,
  earlier: Moment,
  later: Moment,
) {
  require earlier <= later
  claim (markers.number_at(earlier) != markers.number_at(later))
    == markers.replaced_at.any(at => earlier < at <= later)
}

// A point's height in one round.
pub data Observation { marker: Int, height: Mm }

// `settlement` is how far the point has sunk since it was first observed. A rise is negative.
pub data Figure { marker: Int, height: Mm, settlement: Mm }

pub Figure is Json {
  height as "height_mm"
  settlement as "settlement_mm"
}

// `series` is in the order of time. Heights of different markers are never compared, since a new
// marker can be set anywhere on the wall.
pub fn accumulate(series: [Observation]) -> List<Figure> {
  claim result.size == series.size
  claim every at, seen in series {
    result[at].marker == seen.marker and result[at].height == seen.height
  }

  claim if result.first() is some(first) { first.settlement == 0 }

  // A new marker takes over the old one's settlement, and the same marker adds what it has sunk.
  claim every at in 1..series.size {
    result[at].settlement - result[at - 1].settlement
      == if series[at].marker == series[at - 1].marker {
        series[at - 1].height - series[at].height
      } else {
        0
      }
  }

  // Nothing drifts: until a marker is replaced, settlement is the drop from the first height.
  claim every at, seen in series {
    if series[..at].all(earlier => earlier.marker == seen.marker) {
      result[at].settlement == series[0].height - seen.height
    }
  }

  var figures = List<Figure>()
  for Observation { marker, height } in series {
    settlement = match figures.last() {
      none => Mm(0)
      some(last) if last.marker == marker => last.settlement + (last.height - height)
      some(last) => last.settlement
    }

    figures.push(Figure { marker, height, settlement })
  }

  figures
}

// One point's figures, by the id of their round.
pub type Figures = Map<Text, Figure>

// `before` is none for a new figure, and `after` is none for one that would be lost.
pub data Change { round: Text, before: Figure?, after: Figure? }
pub Change is Json { writes_null = true }

pub fn changes(before: Figures, after: Figures) -> List<Change> {
  // Every figure that differs is listed.
  claim every round: Text {
    if before.get(round) != after.get(round) {
      any change in result { change.round == round }
    }
  }

  // Nothing else is, and both values are the real ones.
  claim every change in result {
    change.before != change.after
      and change.before == before.get(change.round)
      and change.after == after.get(change.round)
  }

  rounds = before.keys() + after.keys().filter(round => not before.has(round))
  rounds
    .filter(round => before.get(round) != after.get(round))
    .map(round => Change { round, before: before.get(round), after: after.get(round) })
}
