// Uploading field books, and reading them back with their checks.
import json
import server/scenarios { Reply, checkpoint }
import ../books { around, misread }
import ./kit/days { day }
import ./kit/decisions { rejection, replacement, retirement }
import ./kit/firm { hire }
import ./kit/sites { Site, book, survey, with_site, with_triggers }

with scenarios

// One field of each item, on each page up to the one whose `next` is null.
fn pages(site: Site, list: Str, limit: Int, field: Str) -> List<List<Text>> {
  var found = List<List<Text>>(), from = ""
  loop {
    page = site.get("{list}?limit={limit}&from={from}")
    count = page.int_at("items.size")
    found.push(List.filled_by(count, at => page.json_at("items.{at}.{field}").replace(`"`, "")))
    if page.json_at("next") == "null" { return found }
    from = page.text_at("next")
  }
}

// Sends a survey, a replacement and a retirement, dated this far ahead of the server's clock.
fn send_dated(site: Site, ahead: Duration) -> List<Reply> {
  at = "{Moment.from_ms(checkpoint().at) + ahead}"
  [
    site.post("/rounds", book(at, [survey(500, 600)])),
    site.preview(replacement("Q", at)),
    site.preview(retirement("B", at)),
  ]
}

test "a field book reads back as it was sent, even if it doesn't close" {
  with_site(site => {
    sam = site.by(hire("sam", "surveyor"))
    circuit = misread(survey(500.01, 600), 9)
    round = sam.upload(0, [circuit])
    expect sam.get("/rounds/{round}/field-book").json_at("loops.0") == json.encode(circuit)
    expect sam.get("/rounds").text_at("items.0.uploaded_by") == "sam"
  })
}

test "a field book is refused if it's from the future, empty, or names an unknown point" {
  with_site(site => {
    expect site.post("/rounds", book("2062-01-01T09:00:00Z", [survey(500, 600)])).text_at("field")
      == "surveyed_at"
    expect site.post("/rounds", book(day(0), [])).status() == 400
    stray = book(day(0), [around([("A", 0), ("Z", 0)])])
    expect site.post("/rounds", stray).text_at("field") == "loops[0].setups[0].to"
    expect site.get("/rounds").int_at("items.size") == 0
  })
}

test "an upload is answered with its checks, which flag a reference that moved" {
  with_site(site => {
    report = site.post("/rounds", book(day(0), [misread(survey(500, 600, b: 1197), 0.50)]))
    expect report.json_at("checks.loops.0")
      == `{"closes":true,"length_m":250.00,"misclosure_mm":0.50,`
        + `"allowed_mm":1.00,"corrections_mm":[-0.10,-0.10,-0.10,-0.10,-0.10]}`
    expect report.json_at("checks.references") == `{"A":"stable","B":"moved","C":"stable"}`
    expect report.json_at("checks.reference_pairs.0")
      == `{"from":"A","to":"B","difference_mm":-2.80}`
    expect report.json_at("checks.heights_mm.P") == "501.30"
    expect site.get("/rounds/{report.text_at("id")}").body == report.body
  })
}

test "rounds are listed in pages in the order of upload, and approvals in that of revision" {
  with_triggers(site => {
    rounds = [0, 60, 30].map(on_day => site.upload(on_day, [survey(500, 600)]))
    expect pages(site, "/rounds", limit: 2, field: "surveyed_at") == [[day(0), day(60)], [day(30)]]
    expect site.get("/rounds?limit=200").status() == 200
    for unfit in [0, 201] {
      refused = site.get("/rounds?limit={unfit}")
      expect refused.status() == 400 and refused.text_at("field") == "limit"
    }

    for round in rounds { site.decide(rejection(round)) }
    expect pages(site, "/approvals", limit: 3, field: "revision") == [["1", "2", "3"], ["4"]]
  })
}

test "a survey, a replacement or a retirement may be dated up to an hour ahead" {
  with_triggers(site => {
    expect send_dated(site, ahead: 59m).map(reply => reply.status()) == [201, 201, 201]

    refusals = send_dated(site, ahead: 61m)
    expect refusals.all(it => it.status() == 400 and it.text_at("error") == "in_future")
    expect refusals.map(it => it.text_at("field")) == ["surveyed_at", "at", "from"]
  })
}
