// Judges each of a site's measures against its triggers. Levels are never stored, so a preview and
// the alerts that follow its approval come from the same code.
import json { Json }
import ./history { DatedFigure, History }
import ./measures { Latest }
import ./triggers { Span, Trigger, Triggers }
import ./units { Mm }

pub table Level | rank: Int {
  green         | 1
  amber         | 2
  red           | 3
}

pub Level is Json

// Having no level ranks below green.
fn severity(level: Level?) -> Int { level?.rank else 0 }

fn judge(value: Mm?, trigger: Trigger?) -> Level? {
  (size, limits) = ((try value).abs(), try trigger)
  if size >= limits.red { :red } else if size >= limits.amber { :amber } else { :green }
}

// What is measured, and where.
pub type Subject = settlement(Text) | rate(Text) | tilt(from: Text, to: Text)

pub fn Subject.kind(self) -> Text {
  match self {
    :settlement(_) => "settlement"
    :rate(_) => "rate"
    :tilt(_, _) => "tilt"
  }
}

// One measure. `differential` is a tilt's.
pub data Finding { subject: Subject, latest: Latest?, differential: Mm? = none, level: Level? }

fn Finding.at_point(subject: Subject, latest: Latest?, trigger: Trigger?) -> Finding {
  Finding { subject, latest, level: judge(latest?.value, trigger) }
}

fn Finding.across(span: Span, difference: Latest?, trigger: Trigger?) -> Finding {
  latest = difference.map(it => Latest { ..it, value: measures.tilt(it.value, span.distance_m) })
  Finding {
    subject: :tilt(span.from, span.to),
    latest,
    differential: difference?.value,
    level: judge(latest?.value, trigger),
  }
}

// Sorts the worst level first, then by kind, and then by names.
fn Subject.place(self, level: Level?) -> (Int, Int, Text, Text) {
  match self {
    :settlement(point) => (-severity(level), 0, point, "")
    :rate(point) => (-severity(level), 1, point, "")
    :tilt(from, to) => (-severity(level), 2, from, to)
  }
}

// Every measure of a site. A span's key has its ends in ASCII order.
pub type Findings = Map<Subject, Finding>

pub fn findings(history: History, in_force: Triggers?) -> Findings {
  (agreed, by_point) = (in_force else Triggers {}, history.by_point())
  var found = Findings()
  for point, series in by_point {
    found[:settlement(point)] =
      Finding.at_point(:settlement(point), measures.settlement(series), agreed.settlement_mm)
    found[:rate(point)] =
      Finding.at_point(:rate(point), measures.rate(series), agreed.rate_mm_per_30_days)
  }

  for span in agreed.spans.value {
    from = by_point.get(span.from) else panic("the preview found this point")
    to = by_point.get(span.to) else panic("the preview found this point")
    found[key_of(span)] =
      Finding.across(span, measures.differential(from, to), agreed.tilt_mm_per_m)
  }

  found
}

// A span is the same measure either way round.
fn key_of(span: Span) -> Subject {
  (first, second) = triggers.ends(span.from, span.to)
  :tilt(first, second)
}

pub fn worst_first(found: Findings) -> List<Finding> {
  found.values().sorted_by(finding => finding.subject.place(finding.level))
}

pub fn worst(found: [Finding]) -> Level? {
  (try found.max_by(finding => severity(finding.level))).level
}

// `before` is none for a new span, and `after` is none for one that would be dropped.
pub data Change { before: Finding?, after: Finding? }

fn Change.place(self) -> (Int, Int, Text, Text) {
  finding = @after else @before else panic("a measure is on at least one side")
  finding.subject.place(@after?.level)
}

// The measures whose levels differ, worst new level first.
pub fn changes(before: Findings, after: Findings) -> List<Change> {
  keys = before.keys() + after.keys().filter(key => not before.has(key))
  keys
    .filter(key => before.get(key)?.level != after.get(key)?.level)
    .map(key => Change { before: before.get(key), after: after.get(key) })
    .sorted_by(change => change.place())
}
