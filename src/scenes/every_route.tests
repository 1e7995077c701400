// These find every route by themselves, starting from the requests in `set_up_team`.
import server/access_test { Customer }
import server/request_search
import server/scenarios
import ./kit/days { day }
import ./kit/decisions {
  acceptance, rejection, replacement, retirement, usual_triggers, withdrawal,
}
import ./kit/firm { hire, log_in, with_server }
import ./kit/sites { Site, survey }

with scenarios

fn set_up_team(name: Str) -> Customer {
  (ada, engineer, surveyor) =
    (log_in("ada"), hire("{name}-e", "engineer"), hire("{name}-s", "surveyor"))
  site = Site(engineer)
  site.decide(acceptance(site.by(surveyor).upload(0, [survey(500, 600)])))
  site.decide(replacement("P", day(30)))
  site.decide(retirement("B", from: day(30)))
  site.decide(withdrawal(3))
  site.decide(rejection(site.by(surveyor).upload(30, [survey(400, 600)])))
  site.decide(`{"action":"correct_height","point":"C","height_mm":900.01}`)
  site.decide(usual_triggers)
  site.set_tolerance("loop", 3)
  expect site.preview(withdrawal(2)).status() == 201
  Customer {
    people: [engineer, surveyor],
    staff: [ada],
    staff_only: ["/members/*"],
    refused: [
      (surveyor, "POST PATCH /sites/* except /sites/:site/rounds"),
      (ada, "POST PATCH /sites/* except /sites/:site/rounds"),
    ],
  }
}

test "each route refuses strangers, and those without its role" {
  set_time_limit(5m)
  access_test.run(with_server, set_up_team, [:shared("/sites/*")])
}

test "no sequence of requests breaks a rule" (seed: request_search.Seed) {
  set_time_limit(5m)
  request_search.run(with_server, seed, set_up_team)
}
