// Proves that a site's figures depend only on its decisions, and on the rounds that those accept.
part of history

// Heights, times and replacements leave no choice about a point's figures.
proof fn accumulates_one_way(a: Figures, b: Figures, markers: Markers, times: Map<Text, Moment>) {
  require accumulates(a, markers, times), accumulates(b, markers, times)
  require every id: Text { a.get(id)?.height == b.get(id)?.height }
  claim every id: Text { a.get(id) == b.get(id) }
  claim a.entry_list() == b.entry_list()

  (xs, ys) = (a.entry_list(), b.entry_list())
  is_in_order(a, markers, times)
  is_in_order(b, markers, times)  // So they list the same rounds in the same order.
  prove every x in xs { b.has(x.key) }
  prove every y in ys { a.has(y.key) }
  same_members_sorted(xs.map(it => it.key), ys.map(it => it.key), (x, y) => is_earlier(x, y, times))

  // So they pair up, round by round.
  prove xs.size == ys.size and every at, x in xs {
    x.key == ys[at].key and x.value.height == ys[at].value.height
  }

  // Each figure then follows from the one before.
  prove every at in 1..xs.size {
    xs[at - 1].value != ys[at - 1].value or xs[at].value == ys[at].value
  }

  prove every at in 0..xs.size { xs[at].value == ys[at].value }
}

spec fn is_earlier(a: Str, b: Str, times: Map<Text, Moment>) -> Bool {
  (x, y) = (times.get(a) else Moment.epoch(), times.get(b) else Moment.epoch())
  x < y or (x == y and a < b)
}

proof fn is_in_order(figures: Figures, markers: Markers, times: Map<Text, Moment>) {
  require accumulates(figures, markers, times)

  spec ids = figures.entry_list().map(it => it.key)
  claim ids.strictly_sorted((x, y) => is_earlier(x, y, times))

  prove every at in 1..ids.size { is_earlier(ids[at - 1], ids[at], times) }
}

// The same decisions give the same figures, whatever has been uploaded or added since, and however
// the tolerances have changed.
pub proof fn same_figures(
  then: State,
  a: Standing,
  now: State,
  b: Standing,
  rulings_then: [Ruling],
  rulings_now: [Ruling],
  point: Str,
) {
  require standing.are_alike(then, a, now, b, rulings_then, rulings_now)
  require every id: Text {
    a.status(id) is not :accepted or then.rounds.row((a.id, id)) is not none
  }

  require History(then, a) returns _, History(now, b) returns _

  spec earlier = History(then, a)
  spec later = History(now, b)
  claim every round: Text { earlier.figure(point, round) == later.figure(point, round) }
  claim earlier.series(point) == later.series(point)

  prove every id: Text {
    identical(accepted_book(then, a, id), accepted_book(now, b, id))
  }

  prove every id: Text { earlier.surveyed_at.get(id) == later.surveyed_at.get(id) }
  prove every id: Text {
    if accepted_book(then, a, id) is some(book) {
      a.heights(id, book).get(point) == b.heights(id, book).get(point)
    }
  } by {
    if accepted_book(then, a, id) is some(book) {
      standing.same_height(then, a, now, b, rulings_then, rulings_now, id, book, point)
    }
  }

  if a.monitoring.get(point) is some(markers)
      and earlier.figures.get(point) is some(xs)
      and later.figures.get(point) is some(ys) {
    prove b.monitoring.get(point) == markers
    prove accumulates(ys, markers, earlier.surveyed_at)
    accumulates_one_way(xs, ys, markers, earlier.surveyed_at)
  }
}

// Whether settlement grows by just the drop in height, between any two figures of one marker.
pub spec fn follows_heights(series: [DatedFigure]) -> Bool {
  every a in series {
    every b in series {
      (x, y) = (a.figure.value, b.figure.value)
      x.marker != y.marker
        or y.settlement.units - x.settlement.units == x.height.units - y.height.units
    }
  }
}

pub proof fn each_marker_follows_its_heights(state: State, standing: Standing, point: Str) {
  require History(state, standing) returns _

  spec past = History(state, standing)
  claim follows_heights(past.series(point))

  if standing.monitoring.get(point) is some(markers) and past.figures.get(point) is some(figures) {
    series = past.series(point)
    prove every at in 1..series.size {
      follows_on(series[at - 1].figure.value, series[at].figure.value)
    } by {
      // Settlement is only carried over where the marker changes.
      settlement.markers_differ_just_across_a_replacement(
        markers,
        series[at - 1].surveyed_at,
        series[at].surveyed_at,
      )
    }

    follows_throughout(series)  // What holds of neighbors holds of any two.
  }
}

// Markers never go back, and one that stays adds what it has sunk.
spec fn follows_on(x: Figure, y: Figure) -> Bool {
  x.marker < y.marker
    or (x.marker == y.marker
      and y.settlement.units - x.settlement.units == x.height.units - y.height.units)
}

proof fn follows_throughout(series: [DatedFigure]) {
  require every at in 1..series.size {
    follows_on(series[at - 1].figure.value, series[at].figure.value)
  }

  claim every j, later in series {
    every i in 0..j { follows_on(series[i].figure.value, later.figure.value) }
  }

  if series.size < 2 { return }
  last = series.size - 1
  follows_throughout(series[..last])
}
