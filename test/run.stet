// Checks the built server, for what a simulation can't show: real sockets and files, and a site
// with as many points, rounds, setups and spans as it may have.
import exec { EnvVar }
import json { Json }
import settings
import web

data Session is Json { token: Text }
pub data Made is Json { id: Text }

// Starts the server, and waits until it says that it's ready.
pub fn start() -> exec.Child {
  program = settings.program("PROGRAM") else panic("PROGRAM isn't set")
  options = exec.Start {
    output: :pipe,
    error: :discard,
    overrides: exec.any_environment(),
    settings: [
      EnvVar { name: "ADMIN_NAME", value: "ada" },
      EnvVar { name: "ADMIN_PASSWORD", value: "ada password" },
    ],
  }

  :started(server) = exec.start(program, options) else panic("the server didn't start")
  if Exec.stream(server, :output)?.next() is none { panic("the server didn't start") }
  server
}

pub fn log_in(name: Str) -> web.Client {
  url = settings.url("URL") else panic("URL isn't set")
  var api = web.Client { site: web.site(url) }
  login = json.object().put("name", name).put("password", "{name} password").finish()
  token = api.post_json<Session>("/login", login).token
  api.auth = web.bearer_from_secret(copy token, url)
  api
}

pub fn hire_engineer() -> web.Client {
  _ = log_in("ada").post_json<Made>(
    "/members",
    `{"name":"eve","password":"eve password","role":"engineer"}`,
  )
  log_in("eve")
}

data Reference is Json { name: Text, height_mm: Int }
data Setup { backsight_mm: Int, foresight_mm: Int, distance_m: Int, to: Text }
data Loop is Json { start: Text, setups: List<Setup> }

// Points 0 to 49 are the references.
pub fn point(number: Int) -> Text { (number % 500).zero_pad(32) }

// Fifty overlapping loops of forty setups. All is level, except that reference 0 has sunk.
pub fn largest_book(surveyed_at: Str, sunk: Int) -> Text {
  loops = List.filled_by(50, index => {
    first = index * 10
    setups = List.filled_by(40, at => {
      (from, to) = (point(first + at), point(first + (at + 1) % 40))
      Setup {
        backsight_mm: if from == point(0) { sunk } else { 0 },
        foresight_mm: if to == point(0) { sunk } else { 0 },
        distance_m: 30,
        to,
      }
    })

    Loop { start: point(first), setups }
  })

  json.object().put("surveyed_at", surveyed_at).put("loops", loops).finish()
}

pub data Change {}
pub data Preview is Json { id: Text, changes: Map<Text, List<Change>>, alert_changes: List<Change> }

pub data Measure { stale: Bool, doubtful: Bool }

pub data Alerts is Json {
  level: Text,
  unmeasured: Int,
  pending_rounds: Int,
  measures: List<Measure>,
}

pub data Trigger { amber: Int, red: Int }
pub data Span { from: Text, to: Text, distance_m: Int }

pub data Decision is Json {
  action: Text,
  round: Text? = none,
  reason: Text? = none,
  point: Text? = none,
  at: Moment? = none,
  revision: Int? = none,
  settlement_mm: Trigger? = none,
  rate_mm_per_30_days: Trigger? = none,
  tilt_mm_per_m: Trigger? = none,
  spans: List<Span>? = none,
}

pub fn decide(engineer: web.Client, site: Str, decision: Decision) -> Preview {
  shown = engineer.post_json<Preview>("/sites/{site}/previews", json.encode(decision))
  _ = engineer.post_json<json.RawJson>(
    "/sites/{site}/approvals",
    json.object().put("preview", shown.id).finish(),
  )
  shown
}

pub fn largest_site(engineer: web.Client) -> Text {
  site = engineer.post_json<Made>(
    "/sites",
    `{"name":"Depot","loop_tolerance_mm":2,"reference_tolerance_mm":1}`,
  ).id
  points = json.object()
    .put("references", List.filled_by(50, n => Reference { name: point(n), height_mm: 0 }))
    .put("monitoring", List.filled_by(450, n => point(50 + n)))

  _ = engineer.post_json<json.RawJson>("/sites/{site}/points", points.finish())
  site
}

pub fn largest_triggers() -> Decision {
  trigger = Trigger { amber: 1, red: 2 }
  Decision {
    action: "set_triggers",
    settlement_mm: trigger,
    rate_mm_per_30_days: trigger,
    tilt_mm_per_m: trigger,
    spans: List.filled_by(500, n => Span {
      from: point(50 + n % 250),
      to: point(300 + n / 250),
      distance_m: 1_000,
    }),
  }
}

// Each acceptance recalculates the history, so only the first rounds are accepted.
const rounds_to_accept = 40

fn main() {
  var server = start()
  eve = hire_engineer()
  site = largest_site(eve)
  (baseline, later) =
    (largest_book("2020-01-01T00:00:00Z", 0), largest_book("2020-01-31T00:00:00Z", 50))
  var round = ""
  for count in 0..1_000 {
    round =
      eve.post_json<Made>("/sites/{site}/rounds", if count == 0 { baseline } else { later }).id
    if count < rounds_to_accept {
      _ = decide(eve, site, Decision { action: "accept_round", round, reason: "x".repeat(2_000) })
    }
  }

  extra = eve.send("/sites/{site}/rounds", web.Request { method: "POST", body: :json(later) })
  if extra.status() != 409 { panic("a full site should refuse another round") }
  _ = decide(eve, site, Decision { action: "reject_round", round })
  _ = eve.post_json<Made>("/sites/{site}/rounds", later)

  if decide(eve, site, largest_triggers()).alert_changes.size != 2 * 450 + 500 {
    panic("every measure should gain a level")
  }

  alerts = json.decode<Alerts>(eve.get("/sites/{site}/alerts").body)
  if alerts.level != "amber" or alerts.measures.count(it => it.doubtful and not it.stale) != 1_400 {
    panic("the reference that sank should make every measure doubtful, and the site amber")
  }

  if alerts.unmeasured != 0 or alerts.pending_rounds != 1_000 - rounds_to_accept {
    panic("every measure should have a value, and the rounds that weren't decided be pending")
  }

  retired = decide(eve, site, Decision { action: "retire_reference", point: point(0) })
  if retired.alert_changes.size != 2 * 450 { panic("every settlement and rate should turn green") }
  if retired.changes.values().sum(of_point => of_point.size) != 450 * (rounds_to_accept - 1) {
    panic("the preview should list every figure after the baseline")
  }

  lost = decide(eve, site, Decision { action: "withdraw", revision: 1 }).changes
  if lost.values().sum(of_point => of_point.size) != 450 {
    panic("withdrawing the baseline should lose its figures, and change no others")
  }

  history = eve.get("/sites/{site}/settlement").body
  levels = eve.get("/sites/{site}/alerts").body

  // These would clear the sunken reference of doubt, if accepted rounds didn't keep their own.
  coarsest = `{"loop_tolerance_mm":100,"reference_tolerance_mm":100}`
  amended =
    eve.request("/sites/{site}", web.Request { method: "PATCH", body: :json(coarsest) }).body

  // It's all really on the disk.
  _ = exec.stop(server, :kill, 0s)
  server = start()
  if eve.get("/sites/{site}").body != amended { panic("the new tolerances were lost") }
  if eve.get("/sites/{site}/settlement").body != history { panic("the history has changed") }
  if eve.get("/sites/{site}/alerts").body != levels { panic("the alerts have changed") }
  if exec.stop(server, :term, 30s) is not :exited(0) { panic("the server didn't stop cleanly") }
}
