// The route that says whether a building is in trouble, and how a measure is shown to people.
import json { Json }
import server/http { Request, SignedIn }
import server/verbs { Verbs }
import ./history { History }
import ./levels { Finding, Level, Subject, level_due }
import ./measures
import ./standing { Standing }
import ./state { database, State }
import ./triggers { Triggers }
import ./units { Mm }

pub fn add_routes(edit router: http.Router<Text>) {
  router.with(history.route_limits, group => group.read("GET /sites/:site/alerts", show))
}

spec fn is_in_doubt(round: Str, state: State, standing: Standing) -> Bool {
  state.rounds.row((standing.id, round)) is some(stored)
    and standing.check(round, stored.book).is_in_doubt()
}

spec fn rests_on_doubt(found: Finding?, state: State, standing: Standing) -> Bool {
  opaque
  found?.latest is some(latest)
    and any round in latest.rests_on { is_in_doubt(round, state, standing) }
}

// What decides whether some findings are stale or doubtful.
data Caveats { last_surveyed: Moment?, doubtful_rounds: Set<Text> }

// Checking a round is slow, so none is checked twice, and a finding's rounds are checked only until
// one is found to be in doubt.
fn Caveats.new(state: State, standing: Standing, history: History, found: [Finding]) -> Caveats {
  claim every finding in found {
    result.doubts(finding) == rests_on_doubt(finding, state, standing)
  }

  var sound = Set<Text>(), doubtful_rounds = Set<Text>()
  for at, finding in found {
    invariant every id in sound { not is_in_doubt(id, state, standing) }
    invariant every id in doubtful_rounds { is_in_doubt(id, state, standing) }
    invariant every done in found[..at] {
      done.latest is not some(latest)
        or doubtful_rounds.has_any(latest.rests_on)
        or every id in latest.rests_on { not is_in_doubt(id, state, standing) }
    }

    latest = finding.latest else continue
    if doubtful_rounds.has_any(latest.rests_on) { continue }
    if find_doubt(latest.rests_on, edit sound, state, standing) is some(id) {
      doubtful_rounds.add(id)
    }
  }

  Caveats { last_surveyed: history.last_surveyed(), doubtful_rounds }
}

// One of these rounds that's in doubt. `sound` remembers the rounds that were found not to be.
fn find_doubt(rounds: Set<Text>, edit sound: Set<Text>, state: State, standing: Standing) -> Text? {
  proved require every id in sound { not is_in_doubt(id, state, standing) }
  claim every id in sound { not is_in_doubt(id, state, standing) }
  claim match result {
    some(id) => rounds.has(id) and is_in_doubt(id, state, standing)
    none => every id in rounds { not is_in_doubt(id, state, standing) }
  }

  for id in rounds {
    if sound.has(id) { continue }
    round = state.rounds.get((standing.id, id)) else panic("a figure comes from a stored round")
    if not standing.check(id, round.book).is_sound() { return id }
    sound.add(id)
  }

  none
}

fn Caveats.doubts(self, finding: Finding) -> Bool {
  finding.latest is some(latest) and @doubtful_rounds.has_any(latest.rests_on)
}

// It has either `point`, or the three fields after that. The others are left out, and aren't null.
pub data Measure {
  kind: Text,
  point: Text?? = none,
  from: Text?? = none,
  to: Text?? = none,
  differential_mm: Mm?? = none,
  value: Mm?,
  level: Level?,
  round: Text?,
  surveyed_at: Moment?,
  stale: Bool,
  doubtful: Bool,
}

pub Measure is Json { writes_null = true }

spec fn Measure.is_of(self, subject: Subject) -> Bool {
  match subject {
    :settlement(point) => @kind == "settlement" and @point == some(some(point))
    :rate(point) => @kind == "rate" and @point == some(some(point))
    :tilt(from, to) => @kind == "tilt" and @from == some(some(from)) and @to == some(some(to))
  }
}

// Whether it has this finding's subject, value, round and level, or both are none.
spec fn shows(shown: Measure?, found: Finding?) -> Bool {
  finding = found else return shown is none
  shown is some(measure)
    and measure.is_of(finding.subject)
    and measure.value == finding.latest?.value
    and measure.round == finding.latest?.round
    and measure.surveyed_at == finding.latest?.surveyed_at
    and measure.level == finding.level
}

spec fn shows_with_doubt(
  shown: Measure?,
  found: Finding?,
  state: State,
  standing: Standing,
) -> Bool {
  shows(shown, found) and (shown?.doubtful else false) == rests_on_doubt(found, state, standing)
}

// Whether it's the measure with that key, with the value, the level and the doubt that it should
// have.
spec fn is_right(
  shown: Measure?,
  key: Subject,
  state: State,
  history: History,
  standing: Standing,
) -> Bool {
  any found: Finding? {
    shows_with_doubt(shown, found, state, standing)
      and levels.is_right(found, key, history, standing.triggers)
  }
}

fn Measure.new(finding: Finding, caveats: Caveats) -> Measure {
  claim shows(result, finding) and result.doubtful == caveats.doubts(finding)

  shown = Measure {
    kind: finding.subject.kind(),
    value: finding.latest?.value,
    level: finding.level,
    round: finding.latest?.round,
    surveyed_at: finding.latest?.surveyed_at,
    stale: finding.latest is some(latest)
      and caveats.last_surveyed is some(last)
      and last - latest.surveyed_at >= measures.week,
    doubtful: caveats.doubts(finding),
  }

  match finding.subject {
    :settlement(point) | :rate(point) => Measure { ..shown, point }
    :tilt(from, to) => Measure { ..shown, from, to, differential_mm: some(finding.differential) }
  }
}

pub data AlertChange { before: Measure?, after: Measure? }
pub AlertChange is Json { writes_null = true }

// Whether `listed` has each measure whose level differs, as it is on both sides, and no other.
pub spec fn shows_changes(
  listed: [AlertChange],
  state: State,
  history_now: History,
  now: Standing,
  history_next: History,
  next: Standing,
) -> Bool {
  is_complete = every key: Subject {
    if level_due(history_now, now.triggers, key) != level_due(history_next, next.triggers, key) {
      any change in listed {
        is_right(change.before, key, state, history_now, now)
          and is_right(change.after, key, state, history_next, next)
      }
    }
  }

  is_complete and every change in listed {
    change.before?.level != change.after?.level and any key: Subject {
      is_right(change.before, key, state, history_now, now)
        and is_right(change.after, key, state, history_next, next)
    }
  }
}

// What a preview shows of the levels, given where the site stands now and would stand next.
pub fn changes(
  state: State,
  now: Standing,
  history_now: History,
  next: Standing,
  history_next: History,
) -> List<AlertChange> {
  claim shows_changes(result, state, history_now, now, history_next, next)

  changed = levels.changes(
    levels.findings(history_now, now.triggers),
    levels.findings(history_next, next.triggers),
  )

  caveats_now = Caveats(state, now, history_now, changed.filter_map(change => change.before))
  caveats_next = Caveats(state, next, history_next, changed.filter_map(change => change.after))
  prove every change in changed {
    change.before is not some(finding)
      or caveats_now.doubts(finding) == rests_on_doubt(finding, state, now)
  }

  // Each side is judged under its own decisions, since this one may raise a doubt or clear it.
  prove every change in changed {
    change.after is not some(finding)
      or caveats_next.doubts(finding) == rests_on_doubt(finding, state, next)
  }

  listed = changed.map(change => AlertChange {
    before: change.before.map(finding => Measure(finding, caveats_now)),
    after: change.after.map(finding => Measure(finding, caveats_next)),
  })

  prove every at, change in changed {
    shows_with_doubt(listed[at].before, change.before, state, now)
      and shows_with_doubt(listed[at].after, change.after, state, next)
  }

  listed
}

data AlertsView {
  revision: Int,
  level: Level?,
  unmeasured: Int,
  pending_rounds: Int,
  triggers: Triggers?,
  measures: List<Measure>,
}

AlertsView is Json { writes_null = true }

fn AlertsView.new(state: State, site: Str) -> AlertsView {
  claim succeeds == (state.sites.row(site) is not none)

  // Each measure that has a value is shown at its level, and the site's level is no lower.
  claim if succeeds {
    now = Standing(state, site)
    past = History(state, now)
    every key: Subject {
      levels.covers(result.level, level_due(past, now.triggers, key))
        and (levels.value_due(past, now.triggers, key) is none
          or any measure in result.measures { is_right(measure, key, state, past, now) })
    }
  }

  // Nor is any false alarm raised.
  claim if succeeds {
    now = Standing(state, site)
    (result.level is none or any measure in result.measures { measure.level == result.level })
      and every measure in result.measures {
        any key: Subject { is_right(measure, key, state, History(state, now), now) }
      }
  }

  standing = Standing(state, site)
  history = History(state, standing)
  found = levels.worst_first(levels.findings(history, standing.triggers))
  caveats = Caveats(state, standing, history, found)
  AlertsView {
    revision: state.revision(site),
    level: levels.worst(found),
    unmeasured: levels.unmeasured(found, standing.triggers),
    pending_rounds: standing.pending_count(state),
    triggers: standing.triggers,
    measures: found.map(finding => Measure(finding, caveats)),
  }
}

fn show(_: SignedIn<Text>, request: Request, site: Str) -> AlertsView {
  database.read(request, state => AlertsView(state, site))
}
