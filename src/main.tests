// These tests run the real server on a simulated network, disk and clock.
import json
import tasks
import server/access_test { Customer }
import server/request_search
import server/scenarios { Reply, TestClient }
import ./scenes/kit/firm {
  accept, approve, decide, preview, reject, retire, book, hire, log_in, month, new_marker,
  set_up_site, settlement_of, survey, upload, set_tolerance, usual_triggers, withdraw, with_server,
}
import ./point_model { Model, Step }
import ./trial

with scenarios

test "previews and the history agree with a plain model" (steps: List<Step>) {
  set_time_limit(120s)
  with_server(() => {
    eve = hire("eve", "engineer")
    site = set_up_site(eve)
    var expected = Model {}
    for step in steps {
      decision = match step {
        :level(visit) =>
          accept(upload(eve, site, visit.month, [point_model.route(visit)]), "B may sink")
        :retire_b(from) => retire("B", from.map(it => Int(it)))
        :replace_p(at) => new_marker("P", month(at))
      }

      shown = preview(eve, site, decision)
      if expected.refuses(step) {
        expect shown.status() == 409
        continue
      }

      before = point_model.figures_in(eve.get("{site}/settlement").body)
      expect approve(eve, site, shown).status() == 201
      after = point_model.figures_in(eve.get("{site}/settlement").body)
      expect after == point_model.with_changes(before, shown.body)

      expected.steps.push(step)
      expect after.values() == expected.figures()
    }
  })
}

test "reports, previews, histories and alerts agree with a model of whole sites" (seed: u64) {
  set_time_limit(120s)
  with_server(() => { _ = trial.run(seed, 40) })
}

test "a long run against that model meets every decision, status, refusal and level" {
  set_time_limit(120s)
  with_server(() => {
    expect trial.run(2, 400).keys().sorted() == [
      "accept_round", "accepted", "alert_by_accept_round", "alert_by_correct_height",
      "alert_by_replace_marker", "alert_by_retire_reference", "alert_by_set_triggers",
      "alert_by_withdraw", "already_decided", "already_replaced", "already_retired",
      "already_withdrawn", "bad_span", "cannot_withdraw", "correct_height", "doubtful",
      "is_reference", "last_reference", "needs_reason", "no_heights", "not_found", "pending",
      "rate_amber", "rate_green", "rate_red", "rejected", "replace_marker", "retire_reference",
      "settlement_amber", "settlement_green", "settlement_red", "stale", "stale_preview",
      "tilt_amber", "tilt_green", "tilt_red", "unmeasured", "withdraw",
    ]
  })
}

// This runs many times, with a crash, a power loss, a full disk or a failed sync at each write.
test "whatever fails, what was acknowledged is kept, and a retry saves nothing twice" {
  with_server(() => {
    eve = hire("eve", "engineer")
    site = set_up_site(eve)
    shown = preview(eve, site, accept(upload(eve, site, 1, [survey(500)])))
    writes = [
      ("{site}/rounds", book(month(2), [survey(499)])),
      ("{site}/approvals", json.object().put("preview", shown.text_at("id")).finish()),
    ]

    replies = simulate(() => post_with_keys(eve, writes))
    if replies[0].end is :status(201) {
      expect eve.get("{site}/rounds").contains(replies[0].text_at("id"))
    }

    if replies[1].end is :status(201) { expect settlement_of(eve, site, "P") == "0.00" }

    expect post_with_keys(eve, writes).all(reply => reply.status() == 201)
    expect eve.get("{site}/rounds").int_at("items.size") == 2
    expect eve.get("{site}/approvals").int_at("items.size") == 1
  })
}

// Sends each path its body, all at once.
fn post_with_keys(by: TestClient, writes: [(Text, Text)]) -> List<Reply> {
  tasks.map_index(
    writes.size,
    i => by.with_header("idempotency-key", "key-{i}").post(writes[i].0, writes[i].1),
  )
}

// The next two tests find every route by themselves, starting from these requests.
fn set_up_team(name: Str) -> Customer {
  (ada, engineer, surveyor) =
    (log_in("ada"), hire("{name}-e", "engineer"), hire("{name}-s", "surveyor"))
  site = set_up_site(engineer)
  decide(engineer, site, accept(upload(surveyor, site, 1, [survey(500)])))
  decide(engineer, site, new_marker("P", month(2)))
  decide(engineer, site, retire("B", from_month: 2))
  decide(engineer, site, withdraw(3))
  decide(engineer, site, reject(upload(surveyor, site, 2, [survey(400)])))
  decide(engineer, site, `{"action":"correct_height","point":"C","height_mm":900.01}`)
  decide(engineer, site, usual_triggers)
  set_tolerance(engineer, site, "loop", 3)
  expect preview(engineer, site, withdraw(2)).status() == 201
  Customer {
    people: [engineer, surveyor],
    staff: [ada],
    staff_only: ["/members/*"],
    refused: [
      (surveyor, "POST PATCH /sites/* except /sites/:site/rounds"),
      (ada, "POST PATCH /sites/* except /sites/:site/rounds"),
    ],
  }
}

test "each route refuses strangers, and those without its role" {
  set_time_limit(5m)
  access_test.run(with_server, set_up_team, [:shared("/sites/*")])
}

test "no sequence of requests breaks a rule" (seed: request_search.Seed) {
  set_time_limit(5m)
  request_search.run(with_server, seed, set_up_team)
}
