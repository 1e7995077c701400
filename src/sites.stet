// The routes for building sites.
import json { Json }
import server/http { Created, Reply, Request, Response, SignedIn }
import server/verbs { Verbs }
import ./access { Engineer }
import ./history { DatedFigure, History }
import ./paging { Page, Wanted }
import ./standing { Standing }
import ./state { database, Site, SiteName }
import ./units { Mm, Tolerance }

pub fn add_routes(edit router: http.Router<Text>) {
  router.write("POST /sites", create)
  router.read("GET /sites", list)
  router.read("GET /sites/:site", show)
  router.with(
    history.route_limits,
    group => group.read("GET /sites/:site/settlement", show_settlement),
  )
}

data NewSite is Json {
  name: SiteName,
  loop_tolerance_mm: Tolerance,
  reference_tolerance_mm: Tolerance,
}

data SiteView is Json { id: Text, name: Text, loop_tolerance_mm: Mm, reference_tolerance_mm: Mm }

fn SiteView.new(id: Str, site: Site) -> SiteView {
  SiteView {
    id,
    name: site.name,
    loop_tolerance_mm: site.tolerances().loop_mm,
    reference_tolerance_mm: site.tolerances().reference_mm,
  }
}

fn create(engineer: Engineer, request: Request, new: NewSite) -> Response {
  site = Site {
    name: new.name,
    first_loop_tolerance: new.loop_tolerance_mm,
    first_reference_tolerance: new.reference_tolerance_mm,
  }

  database.write(request, engineer.caller, (state, tx) => {
    id = tx.new_id()
    state.sites.insert(id, site)
    Created(SiteView(id, site)).respond()
  })
}

fn list(_: SignedIn<Text>, request: Request, wanted: Wanted) -> Page<SiteView> {
  database.read(request, state => {
    page = state.sites.all().page(wanted.from, wanted.limit, (id, site) => SiteView(id, site))
    Page { items: page.items, next: page.next }
  })
}

fn show(_: SignedIn<Text>, site: Str) -> SiteView { SiteView(site, database.state().site(site)) }

data SettlementView is Json { revision: Int, points: Map<Text, List<DatedFigure>> }

// A long history is encoded inside the read, where it doesn't hold up other requests.
fn show_settlement(_: SignedIn<Text>, request: Request, site: Str) -> Response {
  body = database.read(request, state => {
    json.encode(SettlementView {
      revision: state.revision(site),
      points: History(state, Standing(state, site)).by_point(),
    })
  })

  http.json(200, body)
}
