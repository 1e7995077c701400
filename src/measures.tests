import format
import ./settlement { Observation, accumulate }

fn day(number: Int) -> Moment { Moment.epoch() + 24h * number }

// A point's figures, from each one's day, marker and height. A round is named after its day.
fn read_on(days: [(Int, Int, Mm)]) -> List<DatedFigure> {
  figures = accumulate(days.map(((_, marker, height)) => Observation { marker, height }))
  List.filled_by(days.size, at => DatedFigure {
    surveyed_at: day(days[at].0),
    round: "day {days[at].0}",
    figure: format.Flat(figures[at]),
  })
}

fn shown(latest: Latest?) -> Text {
  if latest is some(found) { "{found.value} on {found.round}" } else { "none" }
}

expect shown(settlement([])) == "none"
expect shown(settlement(read_on([(0, 1, 500), (1, 1, 497), (2, 2, 800)]))) == "3.00 on day 2"

fn rate_from(days: [(Int, Int, Mm)]) -> Text { shown(rate(read_on(days))) }

test rate_from {
  []                                         => "none"
  [(0, 1, 500), (6, 1, 499)]                 => "none"
  [(0, 1, 500), (6, 1, 499), (7, 1, 498.60)] => "6.00 on day 7"
  [(0, 1, 500), (6, 1, 499), (7, 1, 498.60), (13, 1, 498.30)] => "3.00 on day 13"
  [(0, 1, 500), (60, 1, 494.01)]             => "3.00 on day 60"
  [(0, 1, 500), (60, 1, 505.99)]             => "-3.00 on day 60"
  [(0, 1, 500), (30, 2, 530)]                => "none"
  [(0, 1, 500), (30, 1, 492), (60, 2, 530), (66, 2, 520)] => "8.00 on day 30"
  [(0, 1, 500), (0, 1, 499), (30, 1, 498), (30, 1, 495)] => "4.00 on day 30"
  [(-700_000, 1, 50_000_000), (0, 1, -50_000_000)] => "4285.71 on day 0"
  [(0, 1, 50_000_000), (7, 1, -50_000_000)]  => "428571428.57 on day 7"
}

test "a figure that's a moment short of a week older gives no rate" {
  var series = read_on([(0, 1, 500), (7, 1, 499)])
  series[1].surveyed_at -= 1us
  expect rate(series) is none
}

fn against_q(p: [(Int, Int, Mm)]) -> Text {
  shown(differential(read_on(p), read_on([(1, 1, 600), (2, 1, 596), (3, 1, 588), (4, 1, 587)])))
}

test against_q {
  [(0, 1, 500), (5, 1, 490)]                           => "none"
  [(0, 1, 500), (2, 1, 490)]                           => "0.00 on day 2"
  [(1, 1, 500), (3, 1, 496), (5, 1, 400)]              => "8.00 on day 3"
  [(1, 1, 500), (2, 1, 499), (3, 2, 800), (4, 2, 795)] => "-1.00 on day 4"
}

test tilt {
  8, 6       => 1.33
  -11.98, 6  => -2
  0.01, 2    => 0.01
  -0.01, 2   => -0.01
  0.01, 2.01 => 0
  1, 0.01    => 100
}

type Visit = missed | read | read_on_new_marker(u8)

test "two points that sink together show no tilt, however each is missed or given new markers" (
  days: List<(i8, [Visit; 2])>,
) {
  ends = List.filled_by(2, end => {
    var seen = List<(Int, Int, Mm)>(), marker = 1, height = Mm(0)
    for at, (sunk, visits) in days {
      height -= Mm.units(sunk)
      if visits[end] is :read_on_new_marker(higher) {
        marker += 1
        height += Mm.units(higher)
      }

      if visits[end] is not :missed { seen.push((at, marker, height)) }
    }

    read_on(seen)
  })

  is_measured = days.any(((_, visits)) => not visits.has(:missed))
  expect differential(ends[0], ends[1])?.value == if is_measured { some(Mm(0)) } else { none }
}
