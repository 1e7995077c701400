// The routes for building sites.
import error
import json { Json }
import server/http { Created, Reply, Request, Response, SignedIn }
import server/verbs { Verbs }
import ./access { Engineer }
import ./checks { Checks }
import ./field_book { FieldBook }
import ./paging { Page, Wanted }
import ./standing { Standing }
import ./state { database, Site, SiteName, State }
import ./units { Mm, Tolerance, Tolerances }

part proofs/sites

pub fn add_routes(edit router: http.Router<Text>) {
  router.write("POST /sites", create)
  router.read("GET /sites", list)
  router.read("GET /sites/:site", show)
  router.write("PATCH /sites/:site", change_tolerances)
}

data NewSite is Json {
  name: SiteName,
  loop_tolerance_mm: Tolerance,
  reference_tolerance_mm: Tolerance,
}

data SiteView is Json { id: Text, name: Text, loop_tolerance_mm: Mm, reference_tolerance_mm: Mm }

fn SiteView.new(id: Str, site: Site) -> SiteView {
  SiteView {
    id,
    name: site.name,
    loop_tolerance_mm: site.tolerances().loop_mm,
    reference_tolerance_mm: site.tolerances().reference_mm,
  }
}

fn create(engineer: Engineer, request: Request, new: NewSite) -> Response {
  tolerances = Tolerances {
    loop_mm: new.loop_tolerance_mm,
    reference_mm: new.reference_tolerance_mm,
  }

  site = Site(new.name, tolerances)
  database.write(request, engineer.caller, (state, tx) => {
    id = tx.new_id()
    state.sites.insert(id, site)
    Created(SiteView(id, site)).respond()
  })
}

fn list(_: SignedIn<Text>, request: Request, wanted: Wanted) -> Page<SiteView> {
  database.read(request, state => {
    page = state.sites.all().page(wanted.from, wanted.limit, (id, site) => SiteView(id, site))
    Page { items: page.items, next: page.next }
  })
}

fn show(_: SignedIn<Text>, site: Str) -> SiteView { SiteView(site, database.state().site(site)) }

data Amendment { loop_tolerance_mm: Tolerance? = none, reference_tolerance_mm: Tolerance? = none }
Amendment is Json { null_is_none = false }

// Returns the site as it then is.
fn amend(edit state: State, id: Str, wanted: Amendment) -> Site {
  claim fails == ((old state).sites.row(id) is none or wanted == Amendment {})
  claim if fails { identical(state, old state) }
  claim every other: Text {
    other == id or state.sites.row(other) == (old state).sites.row(other)
  }

  claim if succeeds and (old state).sites.row(id) is some(stored) {
    was = SiteView(id, stored)
    state.sites.row(id) == result
      and SiteView(id, result) == SiteView {
        ..was,
        loop_tolerance_mm: wanted.loop_tolerance_mm else was.loop_tolerance_mm,
        reference_tolerance_mm: wanted.reference_tolerance_mm else was.reference_tolerance_mm,
      }
  }

  if wanted.loop_tolerance_mm is none and wanted.reference_tolerance_mm is none {
    fail error.bad_request("Give loop_tolerance_mm, reference_tolerance_mm or both.")
  }

  var site = state.site(id)
  current = site.tolerances()
  next = Tolerances {
    loop_mm: wanted.loop_tolerance_mm else current.loop_mm,
    reference_mm: wanted.reference_tolerance_mm else current.reference_mm,
  }

  if next != current {
    site.set_tolerances(next)
    state.sites.put(id, site)
  }

  site
}

fn change_tolerances(
  engineer: Engineer,
  request: Request,
  site: Str,
  wanted: Amendment,
) -> Response {
  database.write(request, engineer.caller, (state, _) => {
    http.json_of(200, SiteView(site, amend(edit state, site, wanted)))
  })
}
