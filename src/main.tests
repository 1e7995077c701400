// These tests run the real server on a simulated network, disk and clock.
import json
import tasks
import server/access_test { Customer }
import server/request_search
import server/scenarios { Reply, TestClient, anonymous, kill, start }
import ./books { around, kilometer, misread }
import ./scenes/kit/firm {
  accept, approve, decide, preview, reject, retire, book, hire, log_in, month, new_marker,
  set_up_site, settlement_of, survey, upload, set_tolerance, tolerances_in, tolerances_of,
  usual_triggers, withdraw, with_server,
}
import ./point_model { Model, Step }
import ./trial
import ./units { Mm }
import ./watch { Watch, day }

with scenarios

const three_mm_out = kilometer([-499.25, 700.75, -299.25, 100.75])
const b_is_low = kilometer([-500, 697, -297, 100])
const exact = kilometer([-498, 698, -300, 100])

test "either tolerance can be changed, for good and for that site alone" {
  with_server(() => {
    eve = hire("eve", "engineer")
    (site, other) = (set_up_site(eve), set_up_site(eve))
    before = eve.get(site).body
    changed = eve.patch(site, `{"loop_tolerance_mm":3}`)
    expect changed.status() == 200 and changed.body == before.replace("2.00", "3.00")
    for _ in 0..2 {
      again = eve.patch(site, `{"reference_tolerance_mm":0.5}`)
      expect again.status() == 200 and again.body == changed.body.replace("1.00", "0.50")
      expect eve.get(site).body == again.body
    }

    for _ in 0..2 {
      expect tolerances_of(eve, site) == "3.00 0.50" and tolerances_of(eve, other) == "2.00 1.00"
      expect eve.get("/sites").json_at("items") == "[{eve.get(site).body},{eve.get(other).body}]"
      kill()
      start([])
    }
  })
}

test "a change of tolerances that's refused alters neither" {
  with_server(() => {
    (ada, eve, sam) = (log_in("ada"), hire("eve", "engineer"), hire("sam", "surveyor"))
    site = set_up_site(eve)
    for (body, field) in [
      (`{"loop_tolerance_mm":0}`, "loop_tolerance_mm"),
      (`{"loop_tolerance_mm":100.01}`, "loop_tolerance_mm"),
      (`{"loop_tolerance_mm":1.001}`, "loop_tolerance_mm"),
      (`{"name":"Depot","loop_tolerance_mm":3}`, "name"),
      (`{"loop_tolerance_mm":3,"reference_tolerance_mm":0}`, "reference_tolerance_mm"),
      (`{"loop_tolerance_mm":3,"reference_tolerance_mm":null}`, "reference_tolerance_mm"),
    ] {
      refused = eve.patch(site, body)
      expect refused.status() == 400 and refused.text_at("field") == field
    }

    good = `{"loop_tolerance_mm":100,"reference_tolerance_mm":0.01}`
    expect eve.patch(site, `{}`).status() == 400
    expect [sam, ada, anonymous()].map(by => by.patch(site, good).status()) == [403, 403, 401]
    expect eve.patch("/sites/nowhere", good).status() == 404
    expect tolerances_of(eve, site) == "2.00 1.00"
    expect eve.patch(site, good).status() == 200 and tolerances_of(eve, site) == "100.00 0.01"
  })
}

test "a pending round closes once the loop tolerance allows its error" {
  with_server(() => {
    eve = hire("eve", "engineer")
    site = set_up_site(eve)
    round = upload(eve, site, 1, [three_mm_out])
    path = "{site}/rounds/{round}"
    expect eve.get(path).json_at("checks.loops.0")
      == `{"closes":false,"length_m":1000.00,"misclosure_mm":3.00,"allowed_mm":2.00}`
    refused = preview(eve, site, accept(round))
    expect refused.status() == 409 and refused.text_at("error") == "no_heights"

    set_tolerance(eve, site, "loop", 2.99)
    expect eve.get(path).json_at("checks.loops.0.closes") == "false"
    set_tolerance(eve, site, "loop", 3)
    expect eve.get(path).json_at("checks.loops.0")
      == `{"closes":true,"length_m":1000.00,"misclosure_mm":3.00,`
        + `"allowed_mm":3.00,"corrections_mm":[-0.75,-0.75,-0.75,-0.75]}`
    expect eve.get(path).json_at("checks.heights_mm.P") == "500.00"
    decide(eve, site, accept(round))
  })
}

test "a pending round stops closing once the loop tolerance is finer" {
  with_server(() => {
    eve = hire("eve", "engineer")
    site = set_up_site(eve)
    set_tolerance(eve, site, "loop", 4)
    uploaded = eve.post("{site}/rounds", book(month(1), [three_mm_out]))
    expect uploaded.json_at("checks.loops.0.closes") == "true"
    expect uploaded.json_at("checks.loops.0.allowed_mm") == "4.00"

    set_tolerance(eve, site, "loop", 2)
    report = eve.get("{site}/rounds/{uploaded.text_at("id")}")
    expect report.text_at("status") == "pending"
    expect report.json_at("checks.loops.0.closes") == "false"
    expect report.json_at("checks.heights_mm") == `{}`
  })
}

test "a pending round needs no reason once its references agree within the tolerance" {
  with_server(() => {
    eve = hire("eve", "engineer")
    site = set_up_site(eve)
    round = upload(eve, site, 1, [b_is_low])
    path = "{site}/rounds/{round}"
    expect eve.get(path).text_at("checks.references.B") == "moved"
    refused = preview(eve, site, accept(round))
    expect refused.status() == 409 and refused.text_at("error") == "needs_reason"

    set_tolerance(eve, site, "reference", 2.99)
    expect eve.get(path).text_at("checks.references.B") == "moved"
    set_tolerance(eve, site, "reference", 3)
    expect eve.get(path).json_at("checks.references") == `{"A":"stable","B":"stable","C":"stable"}`
    decide(eve, site, accept(round))
    expect eve.get("{site}/settlement").json_at("points.P.0.height_mm") == "501.00"
  })
}

test "a history goes on across a change of tolerances" {
  with_server(() => {
    eve = hire("eve", "engineer")
    site = set_up_site(eve)
    decide(eve, site, accept(upload(eve, site, 1, [exact])))
    set_tolerance(eve, site, "loop", 3)
    round = eve.post("{site}/rounds", book(day(30), [three_mm_out])).text_at("id")
    decide(eve, site, accept(round))
    expect eve.get("{site}/settlement").json_at("points.P.1.height_mm") == "500.00"
    expect settlement_of(eve, site, "P") == "0.00 2.00"
  })
}

test "an accepted round keeps its checks, figures and levels, until it's withdrawn" {
  with_server(() => {
    site = Watch()
    site.accept(-30, 520)
    set_tolerance(site.eve, site.path, "loop", 3)
    round =
      upload(site.eve, site.path, 1, [three_mm_out, misread(around([("A", 1000), ("Q", 600)]), 5)])
    site.decide(accept(round))
    site.decide(accept(site.upload(30, none, 600, b: 1199)))
    paths = ["settlement", "alerts", "approvals", "rounds/{round}"].map(it => "{site.path}/{it}")
    before = paths.map(path => site.eve.get(path).body)
    expect site.level() == "red"

    for extreme in [Mm(100), 0.01] {
      for kind in ["loop", "reference"] { set_tolerance(site.eve, site.path, kind, extreme) }
      kill()
      start([])
      expect paths.map(path => site.eve.get(path).body) == before
    }

    site.decide(withdraw(3))
    expect preview(site.eve, site.path, accept(round)).text_at("error") == "no_heights"
    set_tolerance(site.eve, site.path, "loop", 100)
    site.decide(accept(round))
    expect settlement_of(site.eve, site.path, "Q") == "0.00 2.17"
  })
}

test "a round's checks and each approval show their tolerances, whatever the site has now" {
  with_server(() => {
    site = Watch()
    Watch { eve, path } = site
    first = site.upload(0, 500, 600)
    site.decide(accept(first))
    b_has_sunk = around([("A", 1000), ("P", 497), ("Q", 597), ("B", 1191), ("C", 900)])
    uploaded = eve.post("{path}/rounds", book(day(30), [b_has_sunk]))
    round = uploaded.text_at("id")
    expect b_judged(uploaded) == "moved by 2.00 1.00"

    set_tolerance(eve, path, "reference", 10)
    expect b_judged(eve.get("{path}/rounds/{round}")) == "stable by 2.00 10.00"
    shown = preview(eve, path, accept(round))
    expect b_judged(shown) == "stable by 2.00 10.00"
    approval = approve(eve, path, shown)
    expect approval.int_at("revision") == 3 and tolerances_in(approval) == "2.00 10.00"

    set_tolerance(eve, path, "reference", 1)
    for _ in 0..2 {
      expect b_judged(eve.get("{path}/rounds/{round}")) == "stable by 2.00 10.00"
      expect b_judged(eve.get("{path}/rounds/{first}")) == "stable by 2.00 1.00"
      expect approved_under(site) == ["2.00 1.00", "2.00 1.00", "2.00 10.00"]
      kill()
      start([])
    }

    site.decide(withdraw(3))
    expect b_judged(eve.get("{path}/rounds/{round}")) == "moved by 2.00 1.00"
    expect approved_under(site) == ["2.00 1.00", "2.00 1.00", "2.00 10.00", "2.00 1.00"]
  })
}

fn b_judged(reply: Reply) -> Text {
  "{reply.text_at("checks.references.B")} by {tolerances_in(reply, "checks.")}"
}

fn approved_under(site: Watch) -> List<Text> {
  listed = site.eve.get("{site.path}/approvals")
  List.filled_by(listed.int_at("items.size"), at => tolerances_in(listed, "items.{at}."))
}

test "new tolerances make a preview of an acceptance stale, and no other" {
  with_server(() => {
    eve = hire("eve", "engineer")
    site = set_up_site(eve)
    round = upload(eve, site, 1, [survey(500, b: 1199)])
    acceptance = preview(eve, site, accept(round))
    other = preview(eve, site, each(reject(round), retire("B")))
    set_tolerance(eve, site, each("loop", "reference"), 0.50)
    refused = approve(eve, site, acceptance)
    expect refused.status() == 409 and refused.text_at("error") == "stale_preview"

    checks = eve.get("{site}/rounds/{round}").json_at("checks.loops")
    expect approve(eve, site, other).status() == 201
    expect eve.get("{site}/rounds/{round}").json_at("checks.loops") == checks
  })
}

test "an acceptance's preview outlasts the same tolerances, a refusal and another site's change" {
  with_server(() => {
    eve = hire("eve", "engineer")
    site = set_up_site(eve)
    shown = preview(eve, site, accept(upload(eve, site, 1, [exact])))
    set_tolerance(eve, site, "loop", 2)
    expect eve.patch(site, `{"loop_tolerance_mm":3,"reference_tolerance_mm":0}`).status() == 400
    set_tolerance(eve, set_up_site(eve), "loop", 3)
    expect approve(eve, site, shown).status() == 201
  })
}

test "two engineers who each change a tolerance at once both have their way" {
  with_server(() => {
    engineers = [hire("eve", "engineer"), hire("ed", "engineer")]
    site = set_up_site(engineers[0])
    bodies = [`{"loop_tolerance_mm":3}`, `{"reference_tolerance_mm":4}`]
    statuses = simulate(
      only: [],
      () => tasks.map_index(2, i => engineers[i].patch(site, bodies[i]).status()),
    )
    expect statuses == [200, 200] and tolerances_of(engineers[0], site) == "3.00 4.00"
  })
}

test "an acceptance that races new tolerances gives the figures that it showed, or is refused" {
  with_server(() => {
    eve = hire("eve", "engineer")
    site = set_up_site(eve)
    round = upload(eve, site, 1, [three_mm_out, around([("A", 1000), ("Q", 600)])])
    replies = simulate(only: [], () => tasks.map_index(2, i => {
      if i == 0 {
        preview(eve, site, accept(round))
      } else {
        eve.patch(site, `{"loop_tolerance_mm":3}`)
      }
    }))

    is_current = replies[0].json_at("checks.loops.0.closes") == "true"
    expect approve(eve, site, replies[0]).status() == if is_current { 201 } else { 409 }
    expect settlement_of(eve, site, "P") == if is_current { "0.00" } else { "" }
  })
}

test "whatever fails, both tolerances change or neither does" {
  with_server(() => {
    eve = hire("eve", "engineer")
    site = set_up_site(eve)
    reply = simulate(() => eve.patch(site, `{"loop_tolerance_mm":3,"reference_tolerance_mm":4}`))
    shown = tolerances_of(eve, site)
    match reply.end {
      :status(200) => expect shown == "3.00 4.00"
      :status(507) => expect shown == "2.00 1.00"
      else => expect shown == "3.00 4.00" or shown == "2.00 1.00"  // The outcome is unknown.
    }
  })
}

test "previews and the history agree with a plain model" (steps: List<Step>) {
  set_time_limit(120s)
  with_server(() => {
    eve = hire("eve", "engineer")
    site = set_up_site(eve)
    var expected = Model {}
    for step in steps {
      decision = match step {
        :level(visit) =>
          accept(upload(eve, site, visit.month, [point_model.route(visit)]), "B may sink")
        :retire_b(from) => retire("B", from.map(it => Int(it)))
        :replace_p(at) => new_marker("P", month(at))
      }

      shown = preview(eve, site, decision)
      if expected.refuses(step) {
        expect shown.status() == 409
        continue
      }

      before = point_model.figures_in(eve.get("{site}/settlement").body)
      expect approve(eve, site, shown).status() == 201
      after = point_model.figures_in(eve.get("{site}/settlement").body)
      expect after == point_model.with_changes(before, shown.body)

      expected.steps.push(step)
      expect after.values() == expected.figures()
    }
  })
}

test "reports, previews, histories and alerts agree with a model of whole sites" (seed: u64) {
  set_time_limit(120s)
  with_server(() => { _ = trial.run(seed, 40) })
}

test "a long run against that model meets every decision, status, refusal and level" {
  set_time_limit(120s)
  with_server(() => {
    expect trial.run(2, 400).keys().sorted() == [
      "accept_round", "accepted", "alert_by_accept_round", "alert_by_correct_height",
      "alert_by_replace_marker", "alert_by_retire_reference", "alert_by_set_triggers",
      "alert_by_withdraw", "already_decided", "already_replaced", "already_retired",
      "already_withdrawn", "bad_span", "cannot_withdraw", "correct_height", "doubtful",
      "is_reference", "last_reference", "needs_reason", "no_heights", "not_found", "pending",
      "rate_amber", "rate_green", "rate_red", "rejected", "replace_marker", "retire_reference",
      "settlement_amber", "settlement_green", "settlement_red", "stale", "stale_preview",
      "tilt_amber", "tilt_green", "tilt_red", "unmeasured", "withdraw",
    ]
  })
}

// This runs many times, with a crash, a power loss, a full disk or a failed sync at each write.
test "whatever fails, what was acknowledged is kept, and a retry saves nothing twice" {
  with_server(() => {
    eve = hire("eve", "engineer")
    site = set_up_site(eve)
    shown = preview(eve, site, accept(upload(eve, site, 1, [survey(500)])))
    writes = [
      ("{site}/rounds", book(month(2), [survey(499)])),
      ("{site}/approvals", json.object().put("preview", shown.text_at("id")).finish()),
    ]

    replies = simulate(() => post_with_keys(eve, writes))
    if replies[0].end is :status(201) {
      expect eve.get("{site}/rounds").contains(replies[0].text_at("id"))
    }

    if replies[1].end is :status(201) { expect settlement_of(eve, site, "P") == "0.00" }

    expect post_with_keys(eve, writes).all(reply => reply.status() == 201)
    expect eve.get("{site}/rounds").int_at("items.size") == 2
    expect eve.get("{site}/approvals").int_at("items.size") == 1
  })
}

// Sends each path its body, all at once.
fn post_with_keys(by: TestClient, writes: [(Text, Text)]) -> List<Reply> {
  tasks.map_index(
    writes.size,
    i => by.with_header("idempotency-key", "key-{i}").post(writes[i].0, writes[i].1),
  )
}

// The next two tests find every route by themselves, starting from these requests.
fn set_up_team(name: Str) -> Customer {
  (ada, engineer, surveyor) =
    (log_in("ada"), hire("{name}-e", "engineer"), hire("{name}-s", "surveyor"))
  site = set_up_site(engineer)
  decide(engineer, site, accept(upload(surveyor, site, 1, [survey(500)])))
  decide(engineer, site, new_marker("P", month(2)))
  decide(engineer, site, retire("B", from_month: 2))
  decide(engineer, site, withdraw(3))
  decide(engineer, site, reject(upload(surveyor, site, 2, [survey(400)])))
  decide(engineer, site, `{"action":"correct_height","point":"C","height_mm":900.01}`)
  decide(engineer, site, usual_triggers)
  set_tolerance(engineer, site, "loop", 3)
  expect preview(engineer, site, withdraw(2)).status() == 201
  Customer {
    people: [engineer, surveyor],
    staff: [ada],
    staff_only: ["/members/*"],
    refused: [
      (surveyor, "POST PATCH /sites/* except /sites/:site/rounds"),
      (ada, "POST PATCH /sites/* except /sites/:site/rounds"),
    ],
  }
}

test "each route refuses strangers, and those without its role" {
  set_time_limit(5m)
  access_test.run(with_server, set_up_team, [:shared("/sites/*")])
}

test "no sequence of requests breaks a rule" (seed: request_search.Seed) {
  set_time_limit(5m)
  request_search.run(with_server, seed, set_up_team)
}
