// Compares the server with the plain models in src/*_model.tests.
import server/scenarios
import ../point_model { Model, Step }
import ./kit/days { day }
import ./kit/decisions { acceptance, replacement, retirement }
import ./kit/firm { with_server }
import ./kit/sites { with_site }
import ./kit/trial

with scenarios

test "previews and the history agree with a plain model" (steps: List<Step>) {
  set_time_limit(120s)
  with_site(site => {
    var expected = Model {}
    for step in steps {
      decision = match step {
        :level(visit) =>
          acceptance(site.upload(30 * visit.month, [point_model.route(visit)]), "B may sink")
        :retire_b(from) => retirement("B", from.map(month => day(30 * month)))
        :replace_p(at) => replacement("P", day(30 * at))
      }

      shown = site.preview(decision)
      if expected.refuses(step) {
        expect shown.status() == 409
        continue
      }

      before = point_model.figures_in(site.get("/settlement").body)
      expect site.approve(shown).status() == 201
      after = point_model.figures_in(site.get("/settlement").body)
      expect after == point_model.with_changes(before, shown.body)

      expected.steps.push(step)
      expect after.values() == expected.figures()
    }
  })
}

test "reports, previews, histories and alerts agree with a model of whole sites" (seed: u64) {
  set_time_limit(120s)
  with_server(() => { _ = trial.run(seed, 40) })
}

test "a long run against that model meets every decision, status, refusal and level" {
  set_time_limit(120s)
  with_server(() => {
    expect trial.run(2, 400).keys().sorted() == [
      "accept_round", "accepted", "alert_by_accept_round", "alert_by_correct_height",
      "alert_by_replace_marker", "alert_by_retire_reference", "alert_by_set_triggers",
      "alert_by_withdraw", "already_decided", "already_replaced", "already_retired",
      "already_withdrawn", "bad_span", "cannot_withdraw", "correct_height", "doubtful",
      "is_reference", "last_reference", "needs_reason", "no_heights", "not_found", "pending",
      "rate_amber", "rate_green", "rate_red", "rejected", "replace_marker", "retire_reference",
      "settlement_amber", "settlement_green", "settlement_red", "stale", "stale_preview",
      "tilt_amber", "tilt_green", "tilt_red", "unmeasured", "withdraw",
    ]
  })
}
