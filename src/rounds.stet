// The routes for survey rounds. A round is one upload of a field book, and can't be edited.
import error
import format { Flat }
import json { Json }
import server/http { Created, Reply, Request, Response, SignedIn }
import server/verbs { Verbs }
import ./checks { Checks }
import ./field_book { FieldBook }
import ./paging { Page, Wanted }
import ./standing { Standing, Status }
import ./state { database, Round, Signature }
import ./times

pub fn add_routes(edit router: http.Router<Text>) {
  router.with(
    http.Options { max_body: 1 << 20 },
    group => group.write("POST /sites/:site/rounds", upload),
  )
  router.read("GET /sites/:site/rounds", list)
  router.read("GET /sites/:site/rounds/:round", show)
  router.read("GET /sites/:site/rounds/:round/field-book", show_book)
}

data RoundView is Json {
  id: Text,
  status: Status,
  surveyed_at: Moment,
  uploaded_by: Text,
  uploaded_at: Moment,
}

fn RoundView.new(id: Str, round: Round, standing: Standing) -> RoundView {
  RoundView {
    id,
    status: standing.status(id),
    surveyed_at: round.book.surveyed_at,
    uploaded_by: round.uploaded.name,
    uploaded_at: round.uploaded.at,
  }
}

data Report is Json { round: Flat<RoundView>, checks: Checks }

fn Report.new(id: Str, round: Round, standing: Standing) -> Report {
  Report { round: Flat(RoundView(id, round, standing)), checks: standing.check(id, round.book) }
}

// This bounds the work of recalculating a site, so rejected rounds don't count.
const max_rounds = 1_000

fn upload(caller: SignedIn<Text>, request: Request, site: Str, book: FieldBook) -> Response {
  database.write(request, caller, (state, tx) => {
    standing = Standing(state, site)
    times.check_is_past("surveyed_at", book.surveyed_at, tx.now)
    book.check_routes(name => state.points.has((site, name)))
    if state.rounds.count_under(site) - standing.rejected_count() >= max_rounds {
      fail error.conflict("A site has at most {max_rounds} rounds.", code: "site_full")
    }

    (id, round) = (tx.new_id(), Round { book, uploaded: Signature(tx) })
    state.rounds.insert((site, id), round)
    Created(Report(id, round, standing)).respond()
  })
}

fn list(_: SignedIn<Text>, request: Request, site: Str, wanted: Wanted) -> Page<RoundView> {
  database.read(request, state => {
    standing = Standing(state, site)
    rows = state.rounds.all().under(site)
    page = rows.page(wanted.from, wanted.limit, ((_, id), round) => RoundView(id, round, standing))
    Page { items: page.items, next: page.next }
  })
}

fn show(_: SignedIn<Text>, request: Request, site: Str, round: Str) -> Report {
  database.read(request, state => Report(round, state.round(site, round), Standing(state, site)))
}

fn show_book(_: SignedIn<Text>, site: Str, round: Str) -> FieldBook {
  database.state().round(site, round).book
}
