// The route that says whether a building is in trouble.
import json { Json }
import server/http { Request, SignedIn }
import server/verbs { Verbs }
import ./caveats { Caveats }
import ./levels { Level, Subject, level_due }
import ./measure_view { Measure, is_true_to }
import ./route_limits
import ./snapshot { Snapshot }
import ./standing { Standing }
import ./state { database, State }
import ./triggers { Triggers }

pub fn add_routes(edit router: http.Router<Text>) {
  router.with(route_limits.recalculation, group => group.read("GET /sites/:site/alerts", show))
}

data AlertsView {
  revision: Int,
  level: Level?,
  unmeasured: Int,
  pending_rounds: Int,
  triggers: Triggers?,
  measures: List<Measure>,
}

AlertsView is Json { writes_null = true }

fn AlertsView.new(state: State, site: Str) -> AlertsView {
  claim succeeds == (state.sites.row(site) is not none)

  // Each measure that has a value is shown at its level, and the site's level is no lower.
  claim if succeeds {
    now = Snapshot(state, Standing(state, site))
    every key: Subject {
      levels.covers(result.level, level_due(now.history, now.standing.triggers, key))
        and (levels.value_due(now.history, now.standing.triggers, key) is none
          or any measure in result.measures { is_true_to(measure, key, now) })
    }
  }

  // Nor is any false alarm raised.
  claim if succeeds {
    now = Snapshot(state, Standing(state, site))
    (result.level is none or any measure in result.measures { measure.level == result.level })
      and every measure in result.measures {
        any key: Subject { is_true_to(measure, key, now) }
      }
  }

  now = Snapshot(state, Standing(state, site))
  triggers = now.standing.triggers
  found = levels.worst_first(levels.findings(now.history, triggers))
  caveats = Caveats(now, found)
  AlertsView {
    revision: state.revision(site),
    level: levels.worst(found),
    unmeasured: levels.unmeasured(found, triggers),
    pending_rounds: now.standing.pending_count(state),
    triggers,
    measures: found.map(finding => Measure(finding, caveats)),
  }
}

fn show(_: SignedIn<Text>, request: Request, site: Str) -> AlertsView {
  database.read(request, state => AlertsView(state, site))
}
