// How a measure is shown to people, in the alerts and in a preview.
import json { Json }
import ./caveats { Caveats, rests_on_doubt }
import ./levels { Finding, Level, Subject }
import ./snapshot { Snapshot }
import ./units { Mm }

// It has either `point`, or the three fields after that. The others are left out, and aren't null.
pub data Measure {
  kind: Text,
  point: Text?? = none,
  from: Text?? = none,
  to: Text?? = none,
  differential_mm: Mm?? = none,
  value: Mm?,
  level: Level?,
  round: Text?,
  surveyed_at: Moment?,
  stale: Bool,
  doubtful: Bool,
}

pub Measure is Json { writes_null = true }

spec fn Measure.is_of(self, subject: Subject) -> Bool {
  match subject {
    :settlement(point) => @kind == "settlement" and @point == some(some(point))
    :rate(point) => @kind == "rate" and @point == some(some(point))
    :tilt(from, to) => @kind == "tilt" and @from == some(some(from)) and @to == some(some(to))
  }
}

// Whether it has this finding's subject, value, round and level, and that doubt, or both are none.
pub spec fn shows(shown: Measure?, found: Finding?, is_doubtful: Bool) -> Bool {
  finding = found else return shown is none
  shown is some(measure)
    and measure.is_of(finding.subject)
    and measure.value == finding.latest?.value
    and measure.round == finding.latest?.round
    and measure.surveyed_at == finding.latest?.surveyed_at
    and measure.level == finding.level
    and measure.doubtful == is_doubtful
}

// Whether it's the measure with that key, with the value, the level and the doubt that it should
// have.
pub spec fn is_true_to(shown: Measure?, key: Subject, site: Snapshot) -> Bool {
  any found: Finding? {
    levels.is_right(found, key, site.history, site.standing.triggers)
      and shows(shown, found, rests_on_doubt(found, site))
  }
}

pub fn Measure.new(finding: Finding, caveats: Caveats) -> Measure {
  claim shows(result, finding, caveats.is_doubtful(finding))

  shown = Measure {
    kind: finding.subject.kind(),
    value: finding.latest?.value,
    level: finding.level,
    round: finding.latest?.round,
    surveyed_at: finding.latest?.surveyed_at,
    stale: caveats.is_stale(finding),
    doubtful: caveats.is_doubtful(finding),
  }

  match finding.subject {
    :settlement(point) | :rate(point) => Measure { ..shown, point }
    :tilt(from, to) => Measure { ..shown, from, to, differential_mm: some(finding.differential) }
  }
}
