// The routes for a site's marked points.
import error
import json { Json }
import server/http { Created, Reply, Request, Response, SignedIn }
import server/verbs { Verbs }
import ./access { Engineer }
import ./field_book { PointName }
import ./standing { Standing }
import ./state { database, Point, State }
import ./units { KnownHeight, Mm }

pub fn add_routes(edit router: http.Router<Text>) {
  router.write("POST /sites/:site/points", add)
  router.read("GET /sites/:site/points", list)
}

// These bound the work of recalculating a site, and of comparing every two of its references.
const max_points = 500
const max_references = 50

data ReferenceView is Json { name: Text, height_mm: Mm, retired: Bool, retired_from: Moment? }
data MonitoringView is Json { name: Text, replaced_at: List<Moment> }
data PointsView is Json { references: List<ReferenceView>, monitoring: List<MonitoringView> }

fn PointsView.new(state: State, site: Str) -> PointsView {
  standing = Standing(state, site)
  PointsView {
    references: standing.references.map((name, reference) => ReferenceView {
      name,
      height_mm: reference.height,
      retired: reference.service is not :in_use,
      retired_from: if reference.service is :retired_from(from) { from } else { none },
    }),
    monitoring: standing.monitoring.map((name, markers) => MonitoringView {
      name,
      replaced_at: markers.replaced_at.sorted(),
    }),
  }
}

fn list(_: SignedIn<Text>, request: Request, site: Str) -> PointsView {
  database.read(request, state => PointsView(state, site))
}

data NewReference is Json { name: PointName, height_mm: KnownHeight }
data NewPoints is Json { references: List<NewReference> = [], monitoring: List<PointName> = [] }

fn add(engineer: Engineer, request: Request, site: Str, new: NewPoints) -> Response {
  database.write(request, engineer.caller, (state, _) => {
    _ = state.site(site)
    for at, NewReference { name, height_mm } in new.references {
      insert(edit state, site, name, :reference(height_mm), "references[{at}].name")
    }

    for at, name in new.monitoring {
      insert(edit state, site, name, :monitoring, "monitoring[{at}]")
    }

    view = PointsView(state, site)
    if view.references.size > max_references or state.points.count_under(site) > max_points {
      fail error.conflict(
        "A site has at most {max_points} points, and {max_references} references.",
        code: "site_full",
      )
    }

    Created(view).respond()
  })
}

fn insert(edit state: State, site: Str, name: Str, point: Point, field: Str) {
  if state.points.has((site, name)) {
    fail error.with_field(
      error.conflict("The site has a point of that name.", code: "name_taken"),
      field,
    )
  }

  state.points.insert((site, name), point)
}
