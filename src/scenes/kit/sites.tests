// Drives one site through the server, day by day.
import json
import server/scenarios { Reply, TestClient }
import ../../books { around }
import ../../field_book { Loop }
import ../../units { Mm }
import ./days { day }
import ./decisions { acceptance, usual_triggers }
import ./firm { hire, with_server }
import ./measures { AlertChange, Measure }

// A site, and the member who makes these calls.
pub data Site { member: TestClient, path: Text }

// Starts the server, and has the engineer Eve set up a site.
pub fn with_site(scene: fn(Site)) { with_server(() => scene(Site(hire("eve", "engineer")))) }

// The same, with the usual triggers as its revision 1.
pub fn with_triggers(scene: fn(Site)) {
  with_server(() => scene(Site.with_triggers(hire("eve", "engineer"))))
}

pub const depot = `{"name":"Depot","loop_tolerance_mm":2,"reference_tolerance_mm":1}`

pub fn Site.without_points(engineer: TestClient) -> Site {
  Site { member: engineer, path: "/sites/{engineer.post("/sites", depot).text_at("id")}" }
}

// It has the references A, B and C, and the monitoring points P and Q.
pub fn Site.new(engineer: TestClient) -> Site {
  site = Site.without_points(engineer)
  points = `{"monitoring":["P","Q"],"references":[{"name":"A","height_mm":1000},`
    + `{"name":"B","height_mm":1200},{"name":"C","height_mm":900}]}`

  expect site.post("/points", points).status() == 201
  site
}

pub fn Site.with_triggers(engineer: TestClient) -> Site {
  site = Site(engineer)
  site.decide(usual_triggers)
  site
}

// The same site, as another member calls it.
pub fn Site.by(self, member: TestClient) -> Site { Site { ..self, member } }

// `below` is the rest of the path, such as "/rounds".
pub fn Site.get(self, below: Str = "") -> Reply { @member.get("{@path}{below}") }

pub fn Site.post(self, below: Str, body: Str) -> Reply { @member.post("{@path}{below}", body) }

pub fn Site.patch(self, body: Str) -> Reply { @member.patch(@path, body) }

// `kind` is "loop" or "reference".
pub fn Site.set_tolerance(self, kind: Str, value: Mm) {
  expect @patch(json.object().put("{kind}_tolerance_mm", value).finish()).status() == 200
}

// One loop through A, those of P and Q that have heights, B and C.
pub fn survey(p: Mm?, q: Mm?, b: Mm = 1200) -> Loop {
  var stops: List<(Str, Mm)> = [("A", Mm(1000))]
  if p is some(height) { stops.push(("P", height)) }
  if q is some(height) { stops.push(("Q", height)) }
  stops.extend([("B", b), ("C", Mm(900))])
  around(stops)
}

pub fn book(surveyed_at: Str, loops: List<Loop>) -> Text {
  json.object().put("surveyed_at", surveyed_at).put("loops", loops).finish()
}

// Returns the id of the new round, which is pending.
pub fn Site.upload(self, on_day: Int, loops: List<Loop>) -> Text {
  @post("/rounds", book(day(on_day), loops)).text_at("id")
}

pub fn Site.preview(self, decision: Str) -> Reply { @post("/previews", decision) }

pub fn Site.approve(self, shown: Reply, note: Str? = none) -> Reply {
  body = json.object().put("preview", shown.text_at("id"))
  @post(
    "/approvals",
    if note is some(text) { body.put("note", text).finish() } else { body.finish() },
  )
}

// Previews the decision, and approves it.
pub fn Site.decide(self, decision: Str) { expect @approve(@preview(decision)).status() == 201 }

// Uploads a round, and accepts it.
pub fn Site.add_round(self, on_day: Int, loops: List<Loop>, reason: Str? = none) {
  @decide(acceptance(@upload(on_day, loops), reason))
}

// One point's settlement figures, oldest first, as in "0.00 2.50".
pub fn Site.settlement_of(self, point: Str) -> Text {
  reply = @get("/settlement")
  count = reply.int_at("points.{point}.size")
  List.filled_by(count, at => reply.json_at("points.{point}.{at}.settlement_mm")).join(" ")
}

pub fn Site.alerts(self) -> Reply { @get("/alerts") }

pub fn Site.level(self) -> Text { @alerts().json_at("level").replace(`"`, "") }

pub fn Site.pending_rounds(self) -> Int { @alerts().int_at("pending_rounds") }

pub fn Site.measures(self) -> List<Text> {
  json.decode<List<Measure>>(@alerts().json_at("measures")).map(it => it.in_words())
}

pub fn Site.doubtful(self) -> List<Text> { @measures().filter(it => it.ends_with("doubtful")) }

// What a preview of this decision lists.
pub fn Site.alert_changes(self, decision: Str) -> List<Text> {
  listed = @preview(decision).json_at("alert_changes")
  json.decode<List<AlertChange>>(listed).map(change => change.in_words())
}
