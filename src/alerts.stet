// The route that says whether a building is in trouble, and how a measure is shown to people.
import json { Json }
import server/http { Request, SignedIn }
import server/verbs { Verbs }
import ./history { History }
import ./levels { Finding, Level }
import ./measures
import ./standing { Standing }
import ./state { database, State }
import ./triggers { Triggers }
import ./units { Mm }

pub fn add_routes(edit router: http.Router<Text>) {
  router.with(history.route_limits, group => group.read("GET /sites/:site/alerts", show))
}

// What decides whether some findings are stale or doubtful.
data Caveats { last_surveyed: Moment?, doubtful_rounds: Set<Text> }

// Checking a round is slow, so only those that these findings come from are checked, once each.
fn Caveats.new(state: State, standing: Standing, history: History, found: [Finding]) -> Caveats {
  var rounds = Set.of(found.filter_map(finding => Text((try finding.latest).round)))
  rounds.retain(round => standing.check(state.round(standing.id, round).book).has_flags())
  Caveats { last_surveyed: history.last_surveyed(), doubtful_rounds: rounds }
}

// It has either `point`, or the three fields after that. The others are left out, and aren't null.
pub data Measure {
  kind: Text,
  point: Text?? = none,
  from: Text?? = none,
  to: Text?? = none,
  differential_mm: Mm?? = none,
  value: Mm?,
  level: Level?,
  round: Text?,
  surveyed_at: Moment?,
  stale: Bool,
  doubtful: Bool,
}

pub Measure is Json { writes_null = true }

fn Measure.new(finding: Finding, caveats: Caveats) -> Measure {
  shown = Measure {
    kind: finding.subject.kind(),
    value: finding.latest?.value,
    level: finding.level,
    round: finding.latest?.round,
    surveyed_at: finding.latest?.surveyed_at,
    stale: finding.latest is some(latest)
      and caveats.last_surveyed is some(last)
      and last - latest.surveyed_at >= measures.week,
    doubtful: finding.latest is some(latest) and caveats.doubtful_rounds.has(latest.round),
  }

  match finding.subject {
    :settlement(point) | :rate(point) => Measure { ..shown, point }
    :tilt(from, to) => Measure { ..shown, from, to, differential_mm: some(finding.differential) }
  }
}

pub data AlertChange { before: Measure?, after: Measure? }
pub AlertChange is Json { writes_null = true }

// What a preview shows of the levels, given where the site stands now and would stand next.
pub fn changes(
  state: State,
  now: Standing,
  history_now: History,
  next: Standing,
  history_next: History,
) -> List<AlertChange> {
  changed = levels.changes(
    levels.findings(history_now, now.triggers),
    levels.findings(history_next, next.triggers),
  )

  caveats_now = Caveats(state, now, history_now, changed.filter_map(change => change.before))
  caveats_next = Caveats(state, next, history_next, changed.filter_map(change => change.after))
  changed.map(change => AlertChange {
    before: change.before.map(finding => Measure(finding, caveats_now)),
    after: change.after.map(finding => Measure(finding, caveats_next)),
  })
}

data AlertsView { revision: Int, level: Level?, triggers: Triggers?, measures: List<Measure> }
AlertsView is Json { writes_null = true }

fn AlertsView.new(state: State, site: Str) -> AlertsView {
  standing = Standing(state, site)
  history = History(state, standing)
  found = levels.worst_first(levels.findings(history, standing.triggers))
  caveats = Caveats(state, standing, history, found)
  AlertsView {
    revision: state.revision(site),
    level: levels.worst(found),
    triggers: standing.triggers,
    measures: found.map(finding => Measure(finding, caveats)),
  }
}

fn show(_: SignedIn<Text>, request: Request, site: Str) -> AlertsView {
  database.read(request, state => AlertsView(state, site))
}
