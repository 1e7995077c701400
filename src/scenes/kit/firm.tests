// Helpers for the tests that run the real server on a simulated network, disk and clock.
import json
import server/scenarios { Reply, TestClient, anonymous, as_user, kill, start }
import ../../books { around }
import ../../field_book { Loop }
import ../../main
import ../../units { Mm }

pub const first_admin: List<Text> = ["ADMIN_NAME=ada", "ADMIN_PASSWORD=ada password"]

pub fn with_server(scene: fn()) { scenarios.run(main.main, settings: first_admin, scene) }

pub fn log_in(name: Str) -> TestClient {
  login = json.object().put("name", name).put("password", "{name} password").finish()
  as_user(name).with_login(anonymous().post("/login", login))
}

pub fn add_member(by: TestClient, name: Str, role: Str) -> Reply {
  member = json.object().put("name", name).put("password", "{name} password").put("role", role)
  by.post("/members", member.finish())
}

pub fn hire(name: Str, role: Str) -> TestClient {
  expect add_member(log_in("ada"), name, role).status() == 201
  log_in(name)
}

pub fn restart() {
  kill()
  start([])
}

// What the operator does to add an admin.
pub fn restart_with_admin(name: Str) -> TestClient {
  kill()
  start(["ADMIN_NAME={name}", "ADMIN_PASSWORD={name} password"])
  log_in(name)
}

pub const depot = `{"name":"Depot","loop_tolerance_mm":2,"reference_tolerance_mm":1}`

// Returns the path of a new site, with the references A, B and C and the monitoring points P and Q.
pub fn set_up_site(engineer: TestClient) -> Text {
  site = "/sites/{engineer.post("/sites", depot).text_at("id")}"
  points = `{"monitoring":["P","Q"],"references":[{"name":"A","height_mm":1000},`
    + `{"name":"B","height_mm":1200},{"name":"C","height_mm":900}]}`

  expect engineer.post("{site}/points", points).status() == 201
  site
}

// `kind` is "loop" or "reference".
pub fn set_tolerance(by: TestClient, site: Str, kind: Str, value: Mm) {
  expect by.patch(site, json.object().put("{kind}_tolerance_mm", value).finish()).status() == 200
}

// The loop tolerance and the reference tolerance, as in "2.00 1.00". `prefix` is like "checks.".
pub fn tolerances_in(reply: Reply, prefix: Str = "") -> Text {
  ["loop", "reference"].map(kind => reply.json_at("{prefix}{kind}_tolerance_mm")).join(" ")
}

pub fn tolerances_of(by: TestClient, site: Str) -> Text { tolerances_in(by.get(site)) }

// One loop around that site, when P and the reference B are at these heights.
pub fn survey(p: Mm, b: Mm = 1200) -> Loop {
  around([("A", 1000), ("P", p), ("Q", 600), ("B", b), ("C", 900)])
}

// The simulated clock starts in March 2027, so all of these are past.
pub fn month(number: Int) -> Text { "2026-{number.zero_pad(2)}-01T09:00:00.000Z" }

pub fn book(surveyed_at: Str, loops: List<Loop>) -> Text {
  json.object().put("surveyed_at", surveyed_at).put("loops", loops).finish()
}

// Returns the id of the new round.
pub fn upload(by: TestClient, site: Str, in_month: Int, loops: List<Loop>) -> Text {
  by.post("{site}/rounds", book(month(in_month), loops)).text_at("id")
}

pub fn accept(round: Str, reason: Str? = none) -> Text {
  decision = json.object().put("action", "accept_round").put("round", round)
  if reason is some(why) { decision.put("reason", why).finish() } else { decision.finish() }
}

pub fn reject(round: Str) -> Text { `{"action":"reject_round","round":"` + round + `"}` }

pub fn retire(point: Str, from_month: Int? = none) -> Text {
  decision = json.object().put("action", "retire_reference").put("point", point)
  if from_month is some(from) {
    decision.put("from", month(from)).finish()
  } else {
    decision.finish()
  }
}

pub fn new_marker(point: Str, at: Str) -> Text {
  json.object().put("action", "replace_marker").put("point", point).put("at", at).finish()
}

pub fn withdraw(revision: Int) -> Text {
  json.object().put("action", "withdraw").put("revision", revision).finish()
}

// Amber and red are 10 and 20 mm, 3 and 6 mm per 30 days, and 1 and 2 mm per m.
pub const usual_triggers = `{"action":"set_triggers","settlement_mm":{"amber":10,"red":20},`
  + `"rate_mm_per_30_days":{"amber":3,"red":6},"tilt_mm_per_m":{"amber":1,"red":2},`
  + `"spans":[{"from":"P","to":"Q","distance_m":6}]}`

pub fn preview(by: TestClient, site: Str, decision: Str) -> Reply {
  by.post("{site}/previews", decision)
}

pub fn approve(by: TestClient, site: Str, shown: Reply) -> Reply {
  by.post("{site}/approvals", json.object().put("preview", shown.text_at("id")).finish())
}

pub fn decide(by: TestClient, site: Str, decision: Str) {
  expect approve(by, site, preview(by, site, decision)).status() == 201
}

// One point's settlement figures, oldest first, as in "0.00 2.50".
pub fn settlement_of(by: TestClient, site: Str, point: Str) -> Text {
  reply = by.get("{site}/settlement")
  List
    .filled_by(
      reply.int_at("points.{point}.size"),
      at => reply.json_at("points.{point}.{at}.settlement_mm"),
    )
    .join(" ")
}
