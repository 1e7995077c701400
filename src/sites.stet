// The routes for building sites.
import json { Json }
import server/http { Created, Reply, Request, Response }
import server/verbs { Verbs }
import ./access { Engineer }
import ./state { database, Site, SiteName }
import ./units { Mm, Tolerance }

pub fn add_routes(edit router: http.Router<Text>) { router.write("POST /sites", create) }

data NewSite is Json {
  name: SiteName,
  loop_tolerance_mm: Tolerance,
  reference_tolerance_mm: Tolerance,
}

data SiteView is Json { id: Text, name: Text, loop_tolerance_mm: Mm, reference_tolerance_mm: Mm }

fn SiteView.new(id: Str, site: Site) -> SiteView {
  SiteView {
    id,
    name: site.name,
    loop_tolerance_mm: site.loop_tolerance,
    reference_tolerance_mm: site.reference_tolerance,
  }
}

fn create(engineer: Engineer, request: Request, new: NewSite) -> Response {
  site = Site {
    name: new.name,
    loop_tolerance: new.loop_tolerance_mm,
    reference_tolerance: new.reference_tolerance_mm,
  }

  database.write(request, engineer.caller, (state, tx) => {
    id = tx.new_id()
    state.sites.insert(id, site)
    Created(SiteView(id, site)).respond()
  })
}
