// The route that gives a site's settlement history.
import json { Json }
import server/http { Request, Response, SignedIn }
import server/verbs { Verbs }
import ./history { DatedFigure, History }
import ./route_limits
import ./standing { Standing }
import ./state { database }

pub fn add_routes(edit router: http.Router<Text>) {
  router.with(route_limits.recalculation, group => group.read("GET /sites/:site/settlement", show))
}

data SettlementView is Json { revision: Int, points: Map<Text, List<DatedFigure>> }

// A long history is encoded inside the read, where it doesn't hold up other requests.
fn show(_: SignedIn<Text>, request: Request, site: Str) -> Response {
  body = database.read(request, state => {
    json.encode(SettlementView {
      revision: state.revision(site),
      points: History(state, Standing(state, site)).by_point(),
    })
  })

  http.json(200, body)
}
