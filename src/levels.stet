// Judges each of a site's measures against its triggers. Levels are never stored, so a preview and
// the alerts that follow its approval come from the same code.
import json { Json }
import ./history { DatedFigure, History }
import ./measures { Due, Latest, meets }
import ./standing { Standing }
import ./state { State }
import ./triggers { Span, Trigger, Triggers }
import ./units { Mm }

part proofs/levels

pub table Level | rank: Int {
  green         | 1
  amber         | 2
  red           | 3
}

pub Level is Json

// Having no level ranks below green.
fn severity(level: Level?) -> Int { level?.rank else 0 }

spec fn level_at(hundredths: Int?, trigger: Trigger?) -> Level? {
  (value, Trigger { amber, red }) = (try hundredths, try trigger)
  if -amber.units < value < amber.units { return :green }
  if -red.units < value < red.units { :amber } else { :red }
}

fn judge(value: Mm?, trigger: Trigger?) -> Level? {
  claim result == level_at(value?.units, trigger)

  (size, limits) = ((try value).abs(), try trigger)
  if size >= limits.red { :red } else if size >= limits.amber { :amber } else { :green }
}

// What is measured, and where.
pub type Subject = settlement(Text) | rate(Text) | tilt(from: Text, to: Text)

pub fn Subject.kind(self) -> Text {
  match self {
    :settlement(_) => "settlement"
    :rate(_) => "rate"
    :tilt(_, _) => "tilt"
  }
}

fn Subject.trigger(self, agreed: Triggers) -> Trigger? {
  match self {
    :settlement(_) => agreed.settlement_mm
    :rate(_) => agreed.rate_mm_per_30_days
    :tilt(_, _) => agreed.tilt_mm_per_m
  }
}

// One measure. `differential` is a tilt's.
pub data Finding { subject: Subject, latest: Latest?, differential: Mm? = none, level: Level? }

fn Finding.new(subject: Subject, latest: Latest?, agreed: Triggers) -> Finding {
  Finding { subject, latest, level: judge(latest?.value, subject.trigger(agreed)) }
}

fn Finding.across(span: Span, difference: Latest?, agreed: Triggers) -> Finding {
  latest = difference.map(it => Latest { ..it, value: measures.tilt(it.value, span.distance_m) })
  Finding { ..Finding(:tilt(span.from, span.to), latest, agreed), differential: difference?.value }
}

// Sorts the worst level first, then by kind, and then by names.
fn Subject.place(self, level: Level?) -> (Int, Int, Text, Text) {
  match self {
    :settlement(point) => (-severity(level), 0, point, "")
    :rate(point) => (-severity(level), 1, point, "")
    :tilt(from, to) => (-severity(level), 2, from, to)
  }
}

// Every measure of a site. A span's key has its ends in ASCII order.
pub type Findings = Map<Subject, Finding>

pub spec fn Subject.has_key(self, key: Subject) -> Bool {
  if self is :tilt(from, to) and to < from {
    key is :tilt(first, second) and first == to and second == from
  } else {
    self == key
  }
}

spec fn span_with(key: Subject, spans: [Span]) -> Span? {
  spans.last_where(span => Subject.tilt(span.from, span.to).has_key(key))
}

spec fn tilt_due(history: History, span: Span) -> Due? {
  found = try measures.differential_due(history.series(span.from), history.series(span.to))
  Due { ..found, hundredths: measures.nearest(100 * found.hundredths, span.distance_m.units) }
}

pub spec fn value_due(history: History, in_force: Triggers?, key: Subject) -> Due? {
  match key {
    :settlement(point) => measures.settlement_due(history.series(point))
    :rate(point) => measures.rate_due(history.series(point))
    :tilt(_, _) => tilt_due(history, try span_with(key, (try in_force).spans.value))
  }
}

// The level that a measure should have. It's none for one that the site doesn't have.
pub spec fn level_due(history: History, in_force: Triggers?, key: Subject) -> Level? {
  agreed = try in_force
  level_at(value_due(history, in_force, key)?.hundredths, match key {
    :settlement(_) => agreed.settlement_mm
    :rate(_) => agreed.rate_mm_per_30_days
    :tilt(_, _) => agreed.tilt_mm_per_m
  })
}

// Whether this is the measure with that key, at the value and the level that it should have.
pub spec fn is_right(found: Finding?, key: Subject, history: History, in_force: Triggers?) -> Bool {
  (found is not some(finding) or finding.subject.has_key(key))
    and meets(found?.latest, value_due(history, in_force, key))
    and found?.level == level_due(history, in_force, key)
}

pub fn findings(history: History, in_force: Triggers?) -> Findings {
  claim every key: Subject { is_right(result.get(key), key, history, in_force) }

  (agreed, by_point) = (in_force else Triggers {}, history.by_point())
  var found = Findings()
  for point, series in by_point {
    invariant every key, finding in found {
      key is not :tilt(_, _) and is_right(finding, key, history, in_force)
    }

    invariant every name, _ in by_point {
      _rest.has(name) or (found.has(:settlement(name)) and found.has(:rate(name)))
    }

    found[:settlement(point)] = Finding(:settlement(point), measures.settlement(series), agreed)
    found[:rate(point)] = Finding(:rate(point), measures.rate(series), agreed)
  }

  for at, span in agreed.spans.value {
    invariant every key: Subject {
      key is :tilt(_, _) or is_right(found.get(key), key, history, in_force)
    }

    invariant every key: Subject {
      key is not :tilt(_, _) or match span_with(key, agreed.spans.value[..at]) {
        none => not found.has(key)
        some(done) => found.get(key) is some(finding)
          and finding.subject.has_key(key)
          and meets(finding.latest, tilt_due(history, done))
          and finding.level == level_at(finding.latest?.value.units, agreed.tilt_mm_per_m)
      }
    }

    from = by_point.get(span.from) else panic("the preview found this point")
    to = by_point.get(span.to) else panic("the preview found this point")
    found[key_of(span)] = Finding.across(span, measures.differential(from, to), agreed)
  }

  found
}

// A span is the same measure either way round.
fn key_of(span: Span) -> Subject {
  claim every key: Subject {
    Subject.tilt(span.from, span.to).has_key(key) == (key == result)
  }

  (first, second) = triggers.ends(span.from, span.to)
  :tilt(first, second)
}

pub fn worst_first(found: Findings) -> List<Finding> {
  claim is_permutation(result, found.values())

  found.values().sorted_by(finding => finding.subject.place(finding.level))
}

// Whether `shown` is at least as bad as `level`.
pub spec fn covers(shown: Level?, level: Level?) -> Bool {
  match level {
    none => true
    some(:green) => shown is not none
    some(:amber) => shown is some(:amber | :red)
    some(:red) => shown is some(:red)
  }
}

pub fn worst(found: [Finding]) -> Level? {
  claim every finding in found { covers(result, finding.level) }
  claim result is none or any finding in found { finding.level == result }

  (try found.max_by(finding => severity(finding.level))).level
}

// How many measures have a trigger but no value, and so can't count toward the site's level.
pub fn unmeasured(found: [Finding], in_force: Triggers?) -> Int {
  agreed = in_force else return 0
  found.count(finding => finding.latest is none and finding.subject.trigger(agreed) is not none)
}

// `before` is none for a new span, and `after` is none for one that would be dropped.
pub data Change { before: Finding?, after: Finding? }

fn Change.place(self) -> (Int, Int, Text, Text) {
  finding = @after else @before else panic("a measure is on at least one side")
  finding.subject.place(@after?.level)
}

// The measures whose levels differ, worst new level first.
pub fn changes(before: Findings, after: Findings) -> List<Change> {
  claim every key: Subject {
    if before.get(key)?.level != after.get(key)?.level {
      any change in result {
        identical(change.before, before.get(key)) and identical(change.after, after.get(key))
      }
    }
  }

  claim every change in result {
    change.before?.level != change.after?.level and any key: Subject {
      identical(change.before, before.get(key)) and identical(change.after, after.get(key))
    }
  }

  keys = before.keys() + after.keys().filter(key => not before.has(key))
  keys
    .filter(key => before.get(key)?.level != after.get(key)?.level)
    .map(key => Change { before: before.get(key), after: after.get(key) })
    .sorted_by(change => change.place())
}
