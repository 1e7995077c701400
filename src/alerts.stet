// The route that says whether a building is in trouble, and how a measure is shown to people.
import json { Json }
import server/http { Request, SignedIn }
import server/verbs { Verbs }
import ./history
import ./levels { Finding, Level, Subject, level_due }
import ./measures
import ./snapshot { Snapshot }
import ./standing { Standing }
import ./state { database, State }
import ./triggers { Triggers }
import ./units { Mm }

pub fn add_routes(edit router: http.Router<Text>) {
  router.with(history.route_limits, group => group.read("GET /sites/:site/alerts", show))
}

spec fn is_in_doubt(round: Str, site: Snapshot) -> Bool {
  site.state.rounds.row((site.standing.id, round)) is some(stored)
    and site.standing.check(round, stored.book).is_in_doubt()
}

spec fn rests_on_doubt(found: Finding?, site: Snapshot) -> Bool {
  opaque
  found?.latest is some(latest) and any round in latest.rests_on { is_in_doubt(round, site) }
}

// What decides whether some findings are stale or doubtful.
data Caveats { last_surveyed: Moment?, doubtful_rounds: Set<Text> }

// Checking a round is slow, so none is checked twice, and a finding's rounds are checked only until
// one is found to be in doubt.
fn Caveats.new(site: Snapshot, found: [Finding]) -> Caveats {
  claim every finding in found { result.doubts(finding) == rests_on_doubt(finding, site) }

  var sound = Set<Text>(), doubtful_rounds = Set<Text>()
  for at, finding in found {
    invariant every id in sound { not is_in_doubt(id, site) }
    invariant every id in doubtful_rounds { is_in_doubt(id, site) }
    invariant every done in found[..at] {
      done.latest is not some(latest)
        or doubtful_rounds.has_any(latest.rests_on)
        or every id in latest.rests_on { not is_in_doubt(id, site) }
    }

    latest = finding.latest else continue
    if doubtful_rounds.has_any(latest.rests_on) { continue }
    if find_doubt(latest.rests_on, edit sound, site) is some(id) { doubtful_rounds.add(id) }
  }

  Caveats { last_surveyed: site.history.last_surveyed(), doubtful_rounds }
}

// One of these rounds that's in doubt. `sound` remembers the rounds that were found not to be.
fn find_doubt(rounds: Set<Text>, edit sound: Set<Text>, site: Snapshot) -> Text? {
  proved require every id in sound { not is_in_doubt(id, site) }
  claim every id in sound { not is_in_doubt(id, site) }
  claim match result {
    some(id) => rounds.has(id) and is_in_doubt(id, site)
    none => every id in rounds { not is_in_doubt(id, site) }
  }

  for id in rounds {
    if sound.has(id) { continue }
    round =
      site.state.rounds.get((site.standing.id, id)) else panic("a figure comes from a stored round")
    if not site.standing.check(id, round.book).is_sound() { return id }
    sound.add(id)
  }

  none
}

fn Caveats.doubts(self, finding: Finding) -> Bool {
  finding.latest is some(latest) and @doubtful_rounds.has_any(latest.rests_on)
}

// It has either `point`, or the three fields after that. The others are left out, and aren't null.
pub data Measure {
  kind: Text,
  point: Text?? = none,
  from: Text?? = none,
  to: Text?? = none,
  differential_mm: Mm?? = none,
  value: Mm?,
  level: Level?,
  round: Text?,
  surveyed_at: Moment?,
  stale: Bool,
  doubtful: Bool,
}

pub Measure is Json { writes_null = true }

spec fn Measure.is_of(self, subject: Subject) -> Bool {
  match subject {
    :settlement(point) => @kind == "settlement" and @point == some(some(point))
    :rate(point) => @kind == "rate" and @point == some(some(point))
    :tilt(from, to) => @kind == "tilt" and @from == some(some(from)) and @to == some(some(to))
  }
}

// Whether it has this finding's subject, value, round and level, or both are none.
spec fn shows(shown: Measure?, found: Finding?, is_doubtful: Bool) -> Bool {
  finding = found else return shown is none
  shown is some(measure)
    and measure.is_of(finding.subject)
    and measure.value == finding.latest?.value
    and measure.round == finding.latest?.round
    and measure.surveyed_at == finding.latest?.surveyed_at
    and measure.level == finding.level
    and measure.doubtful == is_doubtful
}

// Whether it's the measure with that key, with the value, the level and the doubt that it should
// have.
spec fn is_true_to(shown: Measure?, key: Subject, site: Snapshot) -> Bool {
  any found: Finding? {
    levels.is_right(found, key, site.history, site.standing.triggers)
      and shows(shown, found, rests_on_doubt(found, site))
  }
}

fn Measure.new(finding: Finding, caveats: Caveats) -> Measure {
  claim shows(result, finding, caveats.doubts(finding))

  shown = Measure {
    kind: finding.subject.kind(),
    value: finding.latest?.value,
    level: finding.level,
    round: finding.latest?.round,
    surveyed_at: finding.latest?.surveyed_at,
    stale: finding.latest is some(latest)
      and caveats.last_surveyed is some(last)
      and last - latest.surveyed_at >= measures.week,
    doubtful: caveats.doubts(finding),
  }

  match finding.subject {
    :settlement(point) | :rate(point) => Measure { ..shown, point }
    :tilt(from, to) => Measure { ..shown, from, to, differential_mm: some(finding.differential) }
  }
}

pub data AlertChange { before: Measure?, after: Measure? }
pub AlertChange is Json { writes_null = true }

// Whether `listed` has each measure whose level differs, as it is on both sides, and no other.
pub spec fn shows_changes(listed: [AlertChange], before: Snapshot, after: Snapshot) -> Bool {
  is_complete = every key: Subject {
    if level_due(before.history, before.standing.triggers, key)
        != level_due(after.history, after.standing.triggers, key) {
      any change in listed {
        is_true_to(change.before, key, before) and is_true_to(change.after, key, after)
      }
    }
  }

  is_complete and every change in listed {
    change.before?.level != change.after?.level and any key: Subject {
      is_true_to(change.before, key, before) and is_true_to(change.after, key, after)
    }
  }
}

// What a preview shows of the levels.
pub fn changes(before: Snapshot, after: Snapshot) -> List<AlertChange> {
  claim shows_changes(result, before, after)

  changed = levels.changes(
    levels.findings(before.history, before.standing.triggers),
    levels.findings(after.history, after.standing.triggers),
  )

  // Each side is judged under its own decisions, since this one may raise a doubt or clear it.
  caveats_before = Caveats(before, changed.filter_map(change => change.before))
  caveats_after = Caveats(after, changed.filter_map(change => change.after))
  prove every change in changed {
    change.before is not some(finding)
      or caveats_before.doubts(finding) == rests_on_doubt(finding, before)
  }

  prove every change in changed {
    change.after is not some(finding)
      or caveats_after.doubts(finding) == rests_on_doubt(finding, after)
  }

  listed = changed.map(change => AlertChange {
    before: change.before.map(finding => Measure(finding, caveats_before)),
    after: change.after.map(finding => Measure(finding, caveats_after)),
  })

  prove every at, change in changed {
    shows(listed[at].before, change.before, rests_on_doubt(change.before, before))
      and shows(listed[at].after, change.after, rests_on_doubt(change.after, after))
  }

  listed
}

data AlertsView {
  revision: Int,
  level: Level?,
  unmeasured: Int,
  pending_rounds: Int,
  triggers: Triggers?,
  measures: List<Measure>,
}

AlertsView is Json { writes_null = true }

fn AlertsView.new(state: State, site: Str) -> AlertsView {
  claim succeeds == (state.sites.row(site) is not none)

  // Each measure that has a value is shown at its level, and the site's level is no lower.
  claim if succeeds {
    now = Snapshot(state, Standing(state, site))
    every key: Subject {
      levels.covers(result.level, level_due(now.history, now.standing.triggers, key))
        and (levels.value_due(now.history, now.standing.triggers, key) is none
          or any measure in result.measures { is_true_to(measure, key, now) })
    }
  }

  // Nor is any false alarm raised.
  claim if succeeds {
    now = Snapshot(state, Standing(state, site))
    (result.level is none or any measure in result.measures { measure.level == result.level })
      and every measure in result.measures {
        any key: Subject { is_true_to(measure, key, now) }
      }
  }

  now = Snapshot(state, Standing(state, site))
  triggers = now.standing.triggers
  found = levels.worst_first(levels.findings(now.history, triggers))
  caveats = Caveats(now, found)
  AlertsView {
    revision: state.revision(site),
    level: levels.worst(found),
    unmeasured: levels.unmeasured(found, triggers),
    pending_rounds: now.standing.pending_count(state),
    triggers,
    measures: found.map(finding => Measure(finding, caveats)),
  }
}

fn show(_: SignedIn<Text>, request: Request, site: Str) -> AlertsView {
  database.read(request, state => AlertsView(state, site))
}
