// Helpers for the tests of alerts, which follow one site day by day.
import json
import server/scenarios { Reply, TestClient }
import ./books { around }
import ./field_book { Loop }
import ./scenes/kit/firm { accept, book, decide, hire, preview, set_up_site, usual_triggers }
import ./scenes/kit/measures { AlertChange, Measure }
import ./units { Mm }

// Day 0 is 2026-01-01 at 09:00.
pub fn day(number: Int) -> Text { "{Moment.from_seconds(1_767_258_000) + 24h * number}" }

pub data Watch { eve: TestClient, path: Text }

// A new site, with the usual triggers as its revision 1.
pub fn Watch.new() -> Watch { Watch.set_up(hire("eve", "engineer")) }

fn Watch.set_up(eve: TestClient) -> Watch {
  site = set_up_site(eve)
  decide(eve, site, usual_triggers)
  Watch { eve, path: site }
}

// Another such site, of the same engineer.
pub fn Watch.another(self) -> Watch { Watch.set_up(@eve) }

// Returns the round's id.
pub fn Watch.upload_loops(self, on_day: Int, loops: List<Loop>) -> Text {
  @eve.post("{@path}/rounds", book(day(on_day), loops)).text_at("id")
}

// One loop through A, the points that have heights, B and C. Returns the round's id.
pub fn Watch.upload(self, on_day: Int, p: Mm?, q: Mm? = none, b: Mm = 1200) -> Text {
  var stops: List<(Str, Mm)> = [("A", Mm(1000))]
  if p is some(height) { stops.push(("P", height)) }
  if q is some(height) { stops.push(("Q", height)) }
  stops.extend([("B", b), ("C", Mm(900))])
  @upload_loops(on_day, [around(stops)])
}

pub fn Watch.decide(self, decision: Str) { decide(@eve, @path, decision) }

pub fn Watch.accept(self, on_day: Int, p: Mm?, q: Mm? = none) {
  @decide(accept(@upload(on_day, p, q)))
}

pub fn Watch.alerts(self) -> Reply { @eve.get("{@path}/alerts") }

pub fn Watch.level(self) -> Text { @alerts().json_at("level").replace(`"`, "") }

pub fn Watch.pending_rounds(self) -> Int { @alerts().int_at("pending_rounds") }

pub fn Watch.measures(self) -> List<Text> {
  json.decode<List<Measure>>(@alerts().json_at("measures")).map(it => it.in_words())
}

pub fn Watch.doubtful(self) -> List<Text> { @measures().filter(it => it.ends_with("doubtful")) }

// The alert changes that a preview of this lists, as in "none > tilt P-Q 8.00 1.33 amber day 60".
pub fn Watch.changes(self, decision: Str) -> List<Text> {
  listed = preview(@eve, @path, decision).json_at("alert_changes")
  json.decode<List<AlertChange>>(listed).map(change => {
    [change.before, change.after].map(side => side?.in_words() else "none").join(" > ")
  })
}
