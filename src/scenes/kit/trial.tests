// Makes random requests of the real server, and expects each reply to be what site_model.tests
// and alert_model.tests say.
import json
import random { Rng }
import server/scenarios { Reply, TestClient }
import ../../alert_model { Alerts }
import ../../decision { Decision }
import ../../round_model { Report }
import ../../site_model { Approval, Preview, Settlement, SiteModel, Upload }
import ../../units { Mm }
import ./firm { hire, restart }
import ./measures { AlertChange }
import ./sites { Site }

// `met` has each refusal's code, each round's status, and the action of each approval that changed
// a figure or a level. It also has each kind of measure with its levels, and any caveat on one.
type Trial { eve: TestClient, rng: Rng, met: Set<Text> = Set() }

// The real site that this model follows.
fn Trial.real(self, site: SiteModel) -> Site { Site { member: @eve, path: site.path } }

fn checks_in(reply: Reply) -> Report { json.decode<Report>(reply.json_at("checks")) }

fn Trial.upload(edit self, edit site: SiteModel) {
  book = site.random_book(edit @rng)
  reply = @real(site).post("/rounds", json.encode(book))
  upload = Upload { id: reply.text_at("id"), book }
  expect checks_in(reply) == site.report(upload)
  site.uploads.push(upload)
  @check_alerts(site)
}

// With so few values, it often sends one that the site has, or had before.
fn Trial.change_tolerance(edit self, edit site: SiteModel) {
  hundredths = [30, 100, 200, 2_000][@rng.below(4)]
  is_loop = @rng.below(2) == 0
  @real(site).set_tolerance(if is_loop { "loop" } else { "reference" }, Mm.units(hundredths))
  if is_loop { site.limits.closure = hundredths } else { site.limits.agreement = hundredths }
  @check_rounds(site)
}

// Their names sort among those that the site began with.
fn Trial.add_points(self, edit site: SiteModel) {
  if site.references.has("A2") { return }
  points = `{"references":[{"name":"A2","height_mm":-0.01}],"monitoring":["P2"]}`
  expect @real(site).post("/points", points).status() == 201
  site.references["A2"] = -0.01
  site.monitoring["P2"] = Mm(-300)
}

fn Trial.decide(edit self, edit site: SiteModel) {
  decision = if @rng.below(8) == 0 {
    Decision.set_triggers(alert_model.random_triggers(edit @rng, site))
  } else {
    site.random_decision(edit @rng)
  }

  shown = @real(site).preview(json.encode(decision))
  if site.refusal(decision) is some(code) {
    expect shown.text_at("error") == code
    @met.add(code)
    return
  }

  expected = site.preview(decision)
  expect json.decode<Preview>(shown.body) == expected
  before = alert_model.alerts(site)

  // Neither the preview nor what's done before its approval changes any figure or level.
  previewed_under = site.limits
  if @rng.below(4) == 0 { @change_tolerance(edit site) }
  if @rng.below(8) == 0 { @add_points(edit site) }
  if @rng.below(4) == 0 { @upload(edit site) }
  @check_history(site)
  @check_alerts(site)

  if decision is :accept_round(_) and site.limits != previewed_under {
    expect @real(site).approve(shown).text_at("error") == "stale_preview"
    @met.add("stale_preview")
    return
  }

  approval = @real(site).approve(shown)
  expect approval.status() == 201
  site.approve(decision)
  expect json.decode<Approval>(approval.body) == site.approved.last()
  alert_changes = alert_model.changes(before, alert_model.alerts(site))
  expect json.decode<List<AlertChange>>(shown.json_at("alert_changes")) == alert_changes
  @check_alerts(site)
  if not expected.changes.is_empty() { @met.add(shown.text_at("decision.action")) }
  if not alert_changes.is_empty() { @met.add("alert_by_{shown.text_at("decision.action")}") }
}

fn Trial.check_alerts(edit self, site: SiteModel) {
  shown = json.decode<Alerts>(@real(site).get("/alerts").body)
  expect shown == alert_model.alerts(site)
  if shown.unmeasured > 0 { @met.add("unmeasured") }
  for measure in shown.measures {
    if measure.level is some(level) { @met.add("{measure.kind}_{level}") }
    if measure.stale { @met.add("stale") }
    if measure.doubtful { @met.add("doubtful") }
  }
}

fn Trial.check_history(self, site: SiteModel) {
  expect json.decode<Settlement>(@real(site).get("/settlement").body) == site.settlement()
}

fn Trial.check_approvals(self, site: SiteModel) {
  listed = @real(site).get("/approvals?limit=200").json_at("items")
  expect json.decode<List<Approval>>(listed) == site.approved
}

fn Trial.check_rounds(edit self, site: SiteModel) {
  for upload in site.uploads {
    Upload { id, book, .. } = upload
    reply = @real(site).get("/rounds/{id}")
    expect reply.text_at("status") == site.status(id) and checks_in(reply) == site.report(upload)
    expect @real(site).get("/rounds/{id}/field-book").body == json.encode(book)
    @met.add(site.status(id))
  }
}

// Works on two sites whose points have the same names, and returns what it met.
pub fn run(seed: u64, step_count: Int) -> Set<Text> {
  var trial = Trial { eve: hire("eve", "engineer"), rng: random.new(seed) }
  var sites = List.filled_by(2, _ => SiteModel { path: Site(trial.eve).path })
  for step in 0..step_count {
    edit site = sites[if step % 5 == 0 { 1 } else { 0 }]
    if trial.rng.below(4) == 0 { trial.upload(edit site) } else { trial.decide(edit site) }
    trial.check_history(site)
  }

  restart()
  for site in sites {
    trial.check_history(site)
    trial.check_alerts(site)
    trial.check_rounds(site)
    trial.check_approvals(site)
  }

  trial.met
}
