// Works out settlement, rate and tilt from points' figures, which are in the history's order.
import ./field_book { Distance }
import ./history { DatedFigure }
import ./units { Mm }

part proofs/measures

pub const week = 24h * 7

// A measure's value, from the latest round that gives it one. `rests_on` has that round, and the
// others whose heights don't cancel out of the value.
pub data Latest { value: Mm, round: Text, surveyed_at: Moment, rests_on: Set<Text> }

fn Latest.new(value: Mm, dated: DatedFigure, take rests_on: Set<Text>) -> Latest {
  Latest { value, round: dated.round, surveyed_at: dated.surveyed_at, rests_on }
}

// The whole number that's nearest to top / bottom. A half goes away from zero.
pub spec fn nearest(top: Int, bottom: Int) -> Int {
  if bottom <= 0 { return 0 }
  size = (2 * max(top, -top) + bottom) / (2 * bottom)
  if top < 0 { -size } else { size }
}

// What a measure should be, in hundredths, the figure whose round it comes from, and the rounds
// that it rests on.
pub spec data Due { hundredths: Int, dated: DatedFigure, rests_on: [Text] }

pub spec fn meets(latest: Latest?, due: Due?) -> Bool {
  expected = due else return latest is none
  latest is some(found)
    and found.value.units == expected.hundredths
    and found.round == expected.dated.round
    and found.surveyed_at == expected.dated.surveyed_at
    and every round: Text { found.rests_on.has(round) == expected.rests_on.has(round) }
}

// The rounds on either side of each replacement.
spec fn around_replacements(series: [DatedFigure]) -> [Text] {
  [.., earlier, later] = series else return []
  around_replacements(series[..series.size - 1])
    + if earlier.figure.value.marker != later.figure.value.marker {
      [earlier.round, later.round]
    } else {
      []
    }
}

pub spec fn settlement_due(series: [DatedFigure]) -> Due? {
  last = try series.last()
  Due {
    hundredths: last.figure.value.settlement.units,
    dated: last,
    rests_on: [series[0].round, last.round] + around_replacements(series),
  }
}

pub fn settlement(series: [DatedFigure]) -> Latest? {
  claim meets(result, settlement_due(series))

  last = try series.last()
  var rests_on = Set.of([series[0].round, last.round])
  for at in 1..series.size {
    invariant every round: Text {
      rests_on.has(round)
        == (round == series[0].round
          or round == last.round
          or around_replacements(series[..at]).has(round))
    }

    (earlier, later) = (series[at - 1], series[at])
    if earlier.marker() != later.marker() { rests_on.extend([earlier.round, later.round]) }
  }

  Latest(last.settlement(), last, rests_on)
}

// Over less than a week, a small error in a reading would look like a fast rate.
fn is_baseline(earlier: DatedFigure, later: DatedFigure) -> Bool {
  earlier.marker() == later.marker() and later.surveyed_at - earlier.surveyed_at >= week
}

const micros_per_day = 86_400_000_000

fn per_30_days(gained: Mm, elapsed: Duration) -> Mm {
  require elapsed >= week
  claim result.units == nearest(gained.units * 30 * micros_per_day, elapsed.micros())

  gained.mul_div((24h * 30).micros(), elapsed.micros(), :half_up)
    else panic("a rate is at most 30/7 of what was gained")
}

pub spec fn rate_due(series: [DatedFigure]) -> Due? {
  last = try series.last()
  earlier = series[..series.size - 1]
  baseline = earlier.last_where(it => {
    it.figure.value.marker == last.figure.value.marker
      and last.surveyed_at.micros() - it.surveyed_at.micros() >= 7 * micros_per_day
  }) else return rate_due(earlier)

  gained = last.figure.value.settlement.units - baseline.figure.value.settlement.units
  elapsed = last.surveyed_at.micros() - baseline.surveyed_at.micros()
  Due {
    hundredths: nearest(gained * 30 * micros_per_day, elapsed),
    dated: last,
    rests_on: [baseline.round, last.round],
  }
}

pub fn rate(series: [DatedFigure]) -> Latest? {
  claim meets(result, rate_due(series))

  for at, later in reverse series {
    invariant rate_due(series) == rate_due(series[..at])

    earlier = series[..at].last_where(it => is_baseline(it, later)) else continue
    gained = later.settlement() - earlier.settlement()
    value = per_30_days(gained, later.surveyed_at - earlier.surveyed_at)
    return Latest(value, later, Set.of([earlier.round, later.round]))
  }

  none
}

// The figures at a span's two ends, in one round.
data Pair { from: DatedFigure, to: DatedFigure }

spec fn shared_rounds(from: [DatedFigure], to: [DatedFigure]) -> [Pair] {
  from.filter_map(dated => Pair {
    from: dated,
    to: try to.last_where(it => it.round == dated.round),
  })
}

fn in_shared_rounds(from: [DatedFigure], to: [DatedFigure]) -> List<Pair> {
  claim result == shared_rounds(from, to)

  var places = Map<Text, Int>()
  for at, dated in to {
    invariant every round: Text {
      places.get(round) == to[..at].find_last_where(it => it.round == round)
    }

    places[dated.round] = at
  }

  from.filter_map(dated => Pair { from: dated, to: to[try places.get(dated.round)] })
}

spec fn differential_over(pairs: [Pair]) -> Int {
  [.., earlier, later] = pairs else return 0
  (a, b) = (earlier.from.figure.value, later.from.figure.value)
  (c, d) = (earlier.to.figure.value, later.to.figure.value)
  differential_over(pairs[..pairs.size - 1])
    + if a.marker != b.marker or c.marker != d.marker {
      0
    } else {
      (d.settlement.units - c.settlement.units) - (b.settlement.units - a.settlement.units)
    }
}

spec fn around_replacements_of_either(pairs: [Pair]) -> [Text] {
  [.., earlier, later] = pairs else return []
  is_replaced = earlier.from.figure.value.marker != later.from.figure.value.marker
    or earlier.to.figure.value.marker != later.to.figure.value.marker
  around_replacements_of_either(pairs[..pairs.size - 1])
    + if is_replaced { [earlier.from.round, later.from.round] } else { [] }
}

pub spec fn differential_due(from: [DatedFigure], to: [DatedFigure]) -> Due? {
  pairs = shared_rounds(from, to)
  last = (try pairs.last()).from
  Due {
    hundredths: differential_over(pairs),
    dated: last,
    rests_on: [pairs[0].from.round, last.round] + around_replacements_of_either(pairs),
  }
}

// How much more `to` has sunk than `from`. It's added up step by step, since the two settlements
// may start from different rounds, and each misses what was lost at its own replacements.
pub fn differential(from: [DatedFigure], to: [DatedFigure]) -> Latest? {
  claim meets(result, differential_due(from, to))

  pairs = in_shared_rounds(from, to)
  last = try pairs.last()
  var total = Mm(0), rests_on = Set.of([pairs[0].from.round, last.from.round])
  for at in 1..pairs.size {
    invariant total.units == differential_over(pairs[..at])
    invariant every round: Text {
      rests_on.has(round)
        == (round == pairs[0].from.round
          or round == last.from.round
          or around_replacements_of_either(pairs[..at]).has(round))
    }

    (earlier, later) = (pairs[at - 1], pairs[at])
    if earlier.from.marker() == later.from.marker() and earlier.to.marker() == later.to.marker() {
      total += (later.to.settlement() - earlier.to.settlement())
        - (later.from.settlement() - earlier.from.settlement())
    } else {
      rests_on.extend([earlier.from.round, later.from.round])
    }
  }

  Latest(total, last.from, rests_on)
}

pub fn tilt(difference: Mm, distance: Distance) -> Mm {
  claim result.units == nearest(100 * difference.units, distance.units)

  difference.mul_div(100, distance.units, :half_up)
    else panic("a tilt is at most 100 times its differential")
}
