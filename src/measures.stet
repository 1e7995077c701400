// Works out settlement, rate and tilt from points' figures, which are in the history's order.
import ./field_book { Distance }
import ./history { DatedFigure }
import ./units { Mm }

pub const week = 24h * 7
const rate_period = 24h * 30

// A measure's value, from the latest round that gives it one.
pub data Latest { value: Mm, round: Text, surveyed_at: Moment }

fn Latest.new(value: Mm, dated: DatedFigure) -> Latest {
  Latest { value, round: dated.round, surveyed_at: dated.surveyed_at }
}

pub fn settlement(series: [DatedFigure]) -> Latest? {
  last = try series.last()
  Latest(last.settlement(), last)
}

// Over less than a week, a small error in a reading would look like a fast rate.
fn is_baseline(earlier: DatedFigure, later: DatedFigure) -> Bool {
  earlier.marker() == later.marker() and later.surveyed_at - earlier.surveyed_at >= week
}

pub fn rate(series: [DatedFigure]) -> Latest? {
  for at, later in reverse series {
    earlier = series[..at].last_where(it => is_baseline(it, later)) else continue
    (gained, elapsed) =
      (later.settlement() - earlier.settlement(), later.surveyed_at - earlier.surveyed_at)
    value = gained.mul_div(rate_period.micros(), elapsed.micros(), :half_up)
      else panic("a rate is at most 30/7 of what was gained")
    return Latest(value, later)
  }

  none
}

// The figures at a span's two ends, in one round.
data Pair { from: DatedFigure, to: DatedFigure }

fn in_shared_rounds(from: [DatedFigure], to: [DatedFigure]) -> List<Pair> {
  var places = Map<Text, Int>()
  for at, dated in to { places[dated.round] = at }
  from.filter_map(dated => Pair { from: dated, to: to[try places.get(dated.round)] })
}

// How much more `to` has sunk than `from`. It's added up step by step, since the two settlements
// may start from different rounds, and each misses what was lost at its own replacements.
pub fn differential(from: [DatedFigure], to: [DatedFigure]) -> Latest? {
  pairs = in_shared_rounds(from, to)
  last = try pairs.last()
  var total = Mm(0)
  for at in 1..pairs.size {
    (earlier, later) = (pairs[at - 1], pairs[at])
    if earlier.from.marker() == later.from.marker() and earlier.to.marker() == later.to.marker() {
      total += (later.to.settlement() - earlier.to.settlement())
        - (later.from.settlement() - earlier.from.settlement())
    }
  }

  Latest(total, last.from)
}

pub fn tilt(difference: Mm, distance: Distance) -> Mm {
  difference.mul_div(100, distance.units, :half_up)
    else panic("a tilt is at most 100 times its differential")
}
