// A plain model of a site's alerts, and random triggers to try it on. It follows README.md in whole
// hundredths and seconds, and uses none of the service's calculations.
import json { Json }
import random { Rng }
import ./scenes/kit/measures { AlertChange, Measure }
import ./site_model { Row, SiteModel }
import ./triggers { Span, Trigger, Triggers }
import ./units { Meters, Mm }

const day = 86_400

// The nearest whole number to top / bottom. A half goes away from zero.
fn nearest(top: Int, bottom: Int) -> Int { top.sign() * ((2 * top.abs() + bottom) / (2 * bottom)) }

fn Measure.valued(self, hundredths: Int, row: Row) -> Measure {
  Measure { ..self, value: Mm.units(hundredths), round: row.round, surveyed_at: row.surveyed_at }
}

fn has_doubt(row: Row?, site: SiteModel) -> Bool {
  site.uploads.any(upload => row?.round == upload.id and site.is_in_doubt(upload))
}

// Whether there's doubt in the first or last of these, or next to a replacement of such a point.
fn has_doubt_at_an_edge(rows: [Row], points: [Text], site: SiteModel) -> Bool {
  has_doubt(rows.first(), site)
    or has_doubt(rows.last(), site)
    or site.in_force.any((_, decision) => {
      :replace_marker(replacement) = decision else return false
      points.has(replacement.point)
        and (has_doubt(rows.last_where(row => row.surveyed_at < replacement.at), site)
          or has_doubt(rows.first_where(row => row.surveyed_at >= replacement.at), site))
    })
}

fn settlement(point: Str, rows: [Row], site: SiteModel) -> Measure {
  var measure = Measure { kind: "settlement", point }
  for row in rows { measure = measure.valued(row.settlement_mm.units, row) }
  Measure { ..measure, doubtful: has_doubt_at_an_edge(rows, [point], site) }
}

fn rate(point: Str, rows: [Row], site: SiteModel) -> Measure {
  var measure = Measure { kind: "rate", point }
  for row in rows {
    for older in rows {
      seconds = row.surveyed_at.seconds() - older.surveyed_at.seconds()
      if older.marker != row.marker or seconds < 7 * day { continue }
      sunk = older.height_mm.units - row.height_mm.units
      measure = measure.valued(nearest(sunk * 30 * day, seconds), row)
      measure.doubtful = has_doubt(older, site) or has_doubt(row, site)
    }
  }

  measure
}

// While both markers stand, the differential follows how far `from` is above `to`.
fn tilt(span: Span, from: [Row], to: [Row], site: SiteModel) -> Measure {
  var measure = Measure { kind: "tilt", from: span.from, to: span.to }
  var markers = (0, 0), origin = Mm(0), differential_mm = Mm(0)
  for row in from {
    other = to.first_where(it => it.round == row.round) else continue
    above = row.height_mm - other.height_mm
    if markers != (row.marker, other.marker) {
      markers = (row.marker, other.marker)
      origin = above - differential_mm
    }

    differential_mm = above - origin
    value = nearest(differential_mm.units * 100, span.distance_m.units)
    measure = Measure { ..measure.valued(value, row), differential_mm }
  }

  shared = from.filter(row => to.any(it => it.round == row.round))
  Measure { ..measure, doubtful: has_doubt_at_an_edge(shared, [span.from, span.to], site) }
}

fn judged(take measure: Measure, trigger: Trigger?, site: SiteModel) -> Measure {
  (some(value), some(at)) = (measure.value, measure.surveyed_at) else return measure
  if trigger is some(Trigger { amber, red }) {
    measure.level = "green"
    if value >= amber or value <= -amber { measure.level = "amber" }
    if value >= red or value <= -red { measure.level = "red" }
  }

  for upload in site.uploads {
    if site.status(upload.id) != "accepted" { continue }
    if upload.book.surveyed_at.seconds() >= at.seconds() + 7 * day { measure.stale = true }
  }

  measure
}

const level_order: List<Text?> = ["red", "amber", "green", none]
const kind_order: List<Text> = ["settlement", "rate", "tilt"]

fn Measure.place(self, level: Text?) -> Text {
  ranks = "{level_order.find(level) else 9}{kind_order.find(@kind) else 9}"
  "{ranks} {@point else ""} {@from else ""} {@to else ""}"
}

pub data Alerts is Json {
  revision: Int,
  level: Text?,
  unmeasured: Int,
  pending_rounds: Int,
  triggers: Triggers?,
  measures: List<Measure>,
}

pub fn alerts(site: SiteModel) -> Alerts {
  var triggers: Triggers? = none
  for _, decision in site.in_force {
    if decision is :set_triggers(latest) { triggers = latest }
  }

  (agreed, points) = (triggers else Triggers {}, site.settlement().points)
  var measures = List<Measure>()
  for point, rows in points {
    measures.push(judged(settlement(point, rows, site), agreed.settlement_mm, site))
    measures.push(judged(rate(point, rows, site), agreed.rate_mm_per_30_days, site))
  }

  for span in agreed.spans.value {
    measure = tilt(span, points.get(span.from) else [], points.get(span.to) else [], site)
    measures.push(judged(measure, agreed.tilt_mm_per_m, site))
  }

  measures.sort_by(measure => measure.place(measure.level))

  // Each measure that has a trigger either gets a level, or is unmeasured.
  watched = points.size * [agreed.settlement_mm, agreed.rate_mm_per_30_days].count(
    it => it is not none
  ) + if agreed.tilt_mm_per_m is none { 0 } else { agreed.spans.size }
  Alerts {
    revision: site.approved.size,
    level: measures[0].level,
    unmeasured: watched - measures.count(measure => measure.level is not none),
    pending_rounds: site.uploads.count(upload => site.status(upload.id) == "pending"),
    triggers,
    measures,
  }
}

fn Alerts.same_as(self, other: Measure) -> Measure? {
  @measures.first_where(it => {
    it.kind == other.kind
      and it.point == other.point
      and Set.of([it.from, it.to]) == Set.of([other.from, other.to])
  })
}

pub fn changes(now: Alerts, next: Alerts) -> List<AlertChange> {
  var listed = List<(Text, AlertChange)>()
  for measure in next.measures + now.measures.filter(it => next.same_as(it) is none) {
    (before, after) = (now.same_as(measure), next.same_as(measure))
    if before?.level == after?.level { continue }
    listed.push((measure.place(after?.level), AlertChange { before, after }))
  }

  listed.sorted_by(((place, _)) => place).map(((_, change)) => change)
}

fn random_trigger(edit rng: Rng) -> Trigger? {
  if rng.below(5) == 0 { return none }
  amber = 1 + rng.below([100, 600][rng.below(2)])
  Trigger { amber: Mm.units(amber), red: Mm.units(amber + 1 + rng.below(300)) }
}

// Now and then a span is unfit, or given twice.
pub fn random_triggers(edit rng: Rng, site: SiteModel) -> Triggers {
  var spans = List<Span>()
  for _ in 0..[0, 1, 1, 1, 2, 2][rng.below(6)] {
    var names = site.monitoring.keys()
    if rng.below(8) == 0 { names.extend(["A", "P", "Z"]) }
    rng.shuffle(edit names)
    spans.push(Span { from: names[0], to: names[1], distance_m: Meters.units(1 + rng.below(400)) })
  }

  Triggers {
    settlement_mm: random_trigger(edit rng),
    rate_mm_per_30_days: random_trigger(edit rng),
    tilt_mm_per_m: random_trigger(edit rng),
    spans: Frozen.of(spans),
  }
}
