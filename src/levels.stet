// Judges each of a site's measures against its triggers. Levels are never stored, so a preview and
// the alerts that follow its approval come from the same code.
import json { Json }
import ./history { DatedFigure, History }
import ./measures { Latest }
import ./triggers { Span, Trigger, Triggers }
import ./units { Mm }

pub table Level | rank: Int {
  green         | 1
  amber         | 2
  red           | 3
}

pub Level is Json

// Having no level ranks below green.
fn severity(level: Level?) -> Int { level?.rank else 0 }

fn judge(value: Mm?, trigger: Trigger?) -> Level? {
  (size, limits) = ((try value).abs(), try trigger)
  if size >= limits.red { :red } else if size >= limits.amber { :amber } else { :green }
}

// What is measured, and where.
pub type Subject = settlement(Text) | rate(Text) | tilt(from: Text, to: Text)

pub fn Subject.kind(self) -> Text {
  match self {
    :settlement(_) => "settlement"
    :rate(_) => "rate"
    :tilt(_, _) => "tilt"
  }
}

// One measure. `differential` is a tilt's.
pub data Finding { subject: Subject, latest: Latest?, differential: Mm? = none, level: Level? }

fn Finding.at_point(subject: Subject, latest: Latest?, trigger: Trigger?) -> Finding {
  Finding { subject, latest, level: judge(latest?.value, trigger) }
}

fn Finding.across(span: Span, difference: Latest?, trigger: Trigger?) -> Finding {
  latest = difference.map(it => Latest { ..it, value: measures.tilt(it.value, span.distance_m) })
  Finding {
    subject: :tilt(span.from, span.to),
    latest,
    differential: difference?.value,
    level: judge(latest?.value, trigger),
  }
}

// Sorts the worst level first, then by kind, and then by names.
fn Subject.place(self, level: Level?) -> (Int, Int, Text, Text) {
  match self {
    :settlement(point) => (-severity(level), 0, point, "")
    :rate(point) => (-severity(level), 1, point, "")
    :tilt(from, to) => (-severity(level), 2, from, to)
  }
}

// Every measure of the site, worst first.
pub fn findings(history: History, in_force: Triggers?) -> List<Finding> {
  (agreed, by_point) = (in_force else Triggers {}, history.by_point())
  var found = List<Finding>()
  for point, series in by_point {
    found.push(
      Finding.at_point(:settlement(point), measures.settlement(series), agreed.settlement_mm)
    )
    found.push(Finding.at_point(:rate(point), measures.rate(series), agreed.rate_mm_per_30_days))
  }

  for span in agreed.spans.value {
    from = by_point.get(span.from) else panic("the preview found this point")
    to = by_point.get(span.to) else panic("the preview found this point")
    found.push(Finding.across(span, measures.differential(from, to), agreed.tilt_mm_per_m))
  }

  found.sort_by(finding => finding.subject.place(finding.level))
  found
}

pub fn worst(found: [Finding]) -> Level? {
  (try found.max_by(finding => severity(finding.level))).level
}
