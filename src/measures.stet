// Works out settlement, rate and tilt from points' figures, which are in the history's order.
import ./field_book { Distance }
import ./history { DatedFigure }
import ./units { Mm }

part proofs/measures

pub const week = 24h * 7

// A measure's value, from the latest round that gives it one.
pub data Latest { value: Mm, round: Text, surveyed_at: Moment }

fn Latest.new(value: Mm, dated: DatedFigure) -> Latest {
  Latest { value, round: dated.round, surveyed_at: dated.surveyed_at }
}

// The whole number that's nearest to top / bottom. A half goes away from zero.
pub spec fn nearest(top: Int, bottom: Int) -> Int {
  if bottom <= 0 { return 0 }
  size = (2 * max(top, -top) + bottom) / (2 * bottom)
  if top < 0 { -size } else { size }
}

// What a measure should be, in hundredths, and the figure whose round it comes from.
pub spec data Due { hundredths: Int, dated: DatedFigure }

pub spec fn meets(latest: Latest?, due: Due?) -> Bool {
  expected = due else return latest is none
  latest is some(found)
    and found.value.units == expected.hundredths
    and found.round == expected.dated.round
    and found.surveyed_at == expected.dated.surveyed_at
}

pub spec fn settlement_due(series: [DatedFigure]) -> Due? {
  last = try series.last()
  Due { hundredths: last.figure.value.settlement.units, dated: last }
}

pub fn settlement(series: [DatedFigure]) -> Latest? {
  claim meets(result, settlement_due(series))

  last = try series.last()
  Latest(last.settlement(), last)
}

// Over less than a week, a small error in a reading would look like a fast rate.
fn is_baseline(earlier: DatedFigure, later: DatedFigure) -> Bool {
  earlier.marker() == later.marker() and later.surveyed_at - earlier.surveyed_at >= week
}

const micros_per_day = 86_400_000_000

fn per_30_days(gained: Mm, elapsed: Duration) -> Mm {
  require elapsed >= week
  claim result.units == nearest(gained.units * 30 * micros_per_day, elapsed.micros())

  gained.mul_div((24h * 30).micros(), elapsed.micros(), :half_up)
    else panic("a rate is at most 30/7 of what was gained")
}

pub spec fn rate_due(series: [DatedFigure]) -> Due? {
  last = try series.last()
  earlier = series[..series.size - 1]
  baseline = earlier.last_where(it => {
    it.figure.value.marker == last.figure.value.marker
      and last.surveyed_at.micros() - it.surveyed_at.micros() >= 7 * micros_per_day
  }) else return rate_due(earlier)

  gained = last.figure.value.settlement.units - baseline.figure.value.settlement.units
  elapsed = last.surveyed_at.micros() - baseline.surveyed_at.micros()
  Due { hundredths: nearest(gained * 30 * micros_per_day, elapsed), dated: last }
}

pub fn rate(series: [DatedFigure]) -> Latest? {
  claim meets(result, rate_due(series))

  for at, later in reverse series {
    invariant rate_due(series) == rate_due(series[..at])

    earlier = series[..at].last_where(it => is_baseline(it, later)) else continue
    gained = later.settlement() - earlier.settlement()
    return Latest(per_30_days(gained, later.surveyed_at - earlier.surveyed_at), later)
  }

  none
}

// The figures at a span's two ends, in one round.
data Pair { from: DatedFigure, to: DatedFigure }

spec fn shared_rounds(from: [DatedFigure], to: [DatedFigure]) -> [Pair] {
  from.filter_map(dated => Pair {
    from: dated,
    to: try to.last_where(it => it.round == dated.round),
  })
}

fn in_shared_rounds(from: [DatedFigure], to: [DatedFigure]) -> List<Pair> {
  claim result == shared_rounds(from, to)

  var places = Map<Text, Int>()
  for at, dated in to {
    invariant every round: Text {
      places.get(round) == to[..at].find_last_where(it => it.round == round)
    }

    places[dated.round] = at
  }

  from.filter_map(dated => Pair { from: dated, to: to[try places.get(dated.round)] })
}

spec fn differential_over(pairs: [Pair]) -> Int {
  [.., earlier, later] = pairs else return 0
  (a, b) = (earlier.from.figure.value, later.from.figure.value)
  (c, d) = (earlier.to.figure.value, later.to.figure.value)
  differential_over(pairs[..pairs.size - 1])
    + if a.marker != b.marker or c.marker != d.marker {
      0
    } else {
      (d.settlement.units - c.settlement.units) - (b.settlement.units - a.settlement.units)
    }
}

pub spec fn differential_due(from: [DatedFigure], to: [DatedFigure]) -> Due? {
  pairs = shared_rounds(from, to)
  Due { hundredths: differential_over(pairs), dated: (try pairs.last()).from }
}

// How much more `to` has sunk than `from`. It's added up step by step, since the two settlements
// may start from different rounds, and each misses what was lost at its own replacements.
pub fn differential(from: [DatedFigure], to: [DatedFigure]) -> Latest? {
  claim meets(result, differential_due(from, to))

  pairs = in_shared_rounds(from, to)
  last = try pairs.last()
  var total = Mm(0)
  for at in 1..pairs.size {
    invariant total.units == differential_over(pairs[..at])

    (earlier, later) = (pairs[at - 1], pairs[at])
    if earlier.from.marker() == later.from.marker() and earlier.to.marker() == later.to.marker() {
      total += (later.to.settlement() - earlier.to.settlement())
        - (later.from.settlement() - earlier.from.settlement())
    }
  }

  Latest(total, last.from)
}

pub fn tilt(difference: Mm, distance: Distance) -> Mm {
  claim result.units == nearest(100 * difference.units, distance.units)

  difference.mul_div(100, distance.units, :half_up)
    else panic("a tilt is at most 100 times its differential")
}
