// Checks the alerts and a preview of a site at every limit, whose measures rest on all of its 1,000
// rounds. Accepting those takes about half an hour. After `stet build`, run:
//   DATA=$(mktemp -d) PROGRAM=$PWD/tmp/main PORT=8091 URL=http://127.0.0.1:8091 \
//     stet run slow/every_round.stet
import exec
import json
import web
import ../test/run { Alerts, Decision, Made, decide, largest_book, point }

fn week(number: Int) -> Moment { Moment.epoch() + 24h * 7 * number }

fn doubtful_count(engineer: web.Client, site: Str) -> Int {
  began = Clock.monotonic()
  alerts = json.decode<Alerts>(engineer.get("/sites/{site}/alerts").body)
  Console.print("The alerts took {Clock.monotonic() - began}.")
  alerts.measures.count(it => it.doubtful)
}

fn main() {
  server = run.start()
  eve = run.hire_engineer()
  site = run.largest_site(eve)

  // This point is an end of 250 spans. Only the last round but one is in doubt.
  for number in 0..1_000 {
    _ = decide(eve, site, Decision {
      action: "replace_marker",
      point: point(300),
      at: week(number),
    })

    book = largest_book("{week(number)}", if number == 998 { 50 } else { 0 })
    round = eve.post_json<Made>("/sites/{site}/rounds", book).id
    _ = decide(eve, site, Decision { action: "accept_round", round, reason: "It will do" })
  }

  _ = decide(eve, site, run.largest_triggers())
  if doubtful_count(eve, site) != 449 + 1 + 250 {
    panic("every rate should be doubtful, and the replaced point's settlement and tilts")
  }

  _ = decide(eve, site, Decision { action: "retire_reference", point: point(0) })
  if doubtful_count(eve, site) != 0 { panic("retiring the reference should clear every doubt") }

  began = Clock.monotonic()
  cleared =
    decide(eve, site, Decision { action: "set_triggers", spans: run.largest_triggers().spans })
  Console.print("A preview that checks every round twice took {Clock.monotonic() - began}.")
  if cleared.alert_changes.size != 1_399 {
    panic("every measure with a value should lose its level")
  }

  if exec.stop(server, :term, 30s) is not :exited(0) { panic("the server didn't stop cleanly") }
}
