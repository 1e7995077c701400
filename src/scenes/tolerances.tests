// Changing a site's tolerances, and which ones each round and approval has.
import tasks
import server/scenarios { Reply, anonymous }
import ../books { around, kilometer, misread }
import ../units { Mm }
import ./kit/days { day }
import ./kit/decisions { acceptance, rejection, retirement, withdrawal }
import ./kit/firm { hire, log_in, restart }
import ./kit/sites { Site, book, survey, with_site, with_triggers }

with scenarios

// Loops of 1 km. The first is 3 mm from closing, and in the second, B is 3 mm low.
const three_mm_out = kilometer([-499.25, 700.75, -299.25, 100.75])
const b_is_low = kilometer([-500, 697, -297, 100])
const exact = kilometer([-498, 698, -300, 100])

// The loop tolerance and the reference tolerance, as in "2.00 1.00". `prefix` is like "checks.".
fn tolerances_in(reply: Reply, prefix: Str = "") -> Text {
  ["loop", "reference"].map(kind => reply.json_at("{prefix}{kind}_tolerance_mm")).join(" ")
}

// B's verdict and the checks' tolerances, as in "moved by 2.00 1.00".
fn b_judged(reply: Reply) -> Text {
  "{reply.text_at("checks.references.B")} by {tolerances_in(reply, "checks.")}"
}

// The tolerances that each approval shows.
fn approved_under(site: Site) -> List<Text> {
  listed = site.get("/approvals")
  List.filled_by(listed.int_at("items.size"), at => tolerances_in(listed, "items.{at}."))
}

test "either tolerance can be changed, for good and for that site alone" {
  with_site(site => {
    other = Site(site.member)
    before = site.get().body
    changed = site.patch(`{"loop_tolerance_mm":3}`)
    expect changed.status() == 200 and changed.body == before.replace("2.00", "3.00")
    for _ in 0..2 {
      again = site.patch(`{"reference_tolerance_mm":0.5}`)
      expect again.status() == 200 and again.body == changed.body.replace("1.00", "0.50")
      expect site.get().body == again.body
    }

    for _ in 0..2 {
      expect tolerances_in(site.get()) == "3.00 0.50" and tolerances_in(other.get()) == "2.00 1.00"
      expect site.member.get("/sites").json_at("items") == "[{site.get().body},{other.get().body}]"
      restart()
    }
  })
}

test "a change of tolerances that's refused alters neither" {
  with_site(site => {
    (ada, sam) = (log_in("ada"), hire("sam", "surveyor"))
    for (body, field) in [
      (`{"loop_tolerance_mm":0}`, "loop_tolerance_mm"),
      (`{"loop_tolerance_mm":100.01}`, "loop_tolerance_mm"),
      (`{"loop_tolerance_mm":1.001}`, "loop_tolerance_mm"),
      (`{"name":"Depot","loop_tolerance_mm":3}`, "name"),
      (`{"loop_tolerance_mm":3,"reference_tolerance_mm":0}`, "reference_tolerance_mm"),
      (`{"loop_tolerance_mm":3,"reference_tolerance_mm":null}`, "reference_tolerance_mm"),
    ] {
      refused = site.patch(body)
      expect refused.status() == 400 and refused.text_at("field") == field
    }

    good = `{"loop_tolerance_mm":100,"reference_tolerance_mm":0.01}`
    expect site.patch(`{}`).status() == 400
    expect [sam, ada, anonymous()].map(by => site.by(by).patch(good).status()) == [403, 403, 401]
    expect site.member.patch("/sites/nowhere", good).status() == 404
    expect tolerances_in(site.get()) == "2.00 1.00"
    expect site.patch(good).status() == 200 and tolerances_in(site.get()) == "100.00 0.01"
  })
}

test "a pending round closes once the loop tolerance allows its error" {
  with_site(site => {
    round = site.upload(0, [three_mm_out])
    path = "/rounds/{round}"
    expect site.get(path).json_at("checks.loops.0")
      == `{"closes":false,"length_m":1000.00,"misclosure_mm":3.00,"allowed_mm":2.00}`
    refused = site.preview(acceptance(round))
    expect refused.status() == 409 and refused.text_at("error") == "no_heights"

    site.set_tolerance("loop", 2.99)
    expect site.get(path).json_at("checks.loops.0.closes") == "false"
    site.set_tolerance("loop", 3)
    expect site.get(path).json_at("checks.loops.0")
      == `{"closes":true,"length_m":1000.00,"misclosure_mm":3.00,`
        + `"allowed_mm":3.00,"corrections_mm":[-0.75,-0.75,-0.75,-0.75]}`
    expect site.get(path).json_at("checks.heights_mm.P") == "500.00"
    site.decide(acceptance(round))
  })
}

test "a pending round stops closing once the loop tolerance is finer" {
  with_site(site => {
    site.set_tolerance("loop", 4)
    uploaded = site.post("/rounds", book(day(0), [three_mm_out]))
    expect uploaded.json_at("checks.loops.0.closes") == "true"
    expect uploaded.json_at("checks.loops.0.allowed_mm") == "4.00"

    site.set_tolerance("loop", 2)
    report = site.get("/rounds/{uploaded.text_at("id")}")
    expect report.text_at("status") == "pending"
    expect report.json_at("checks.loops.0.closes") == "false"
    expect report.json_at("checks.heights_mm") == `{}`
  })
}

test "a pending round needs no reason once its references agree within the tolerance" {
  with_site(site => {
    round = site.upload(0, [b_is_low])
    path = "/rounds/{round}"
    expect site.get(path).text_at("checks.references.B") == "moved"
    refused = site.preview(acceptance(round))
    expect refused.status() == 409 and refused.text_at("error") == "needs_reason"

    site.set_tolerance("reference", 2.99)
    expect site.get(path).text_at("checks.references.B") == "moved"
    site.set_tolerance("reference", 3)
    expect site.get(path).json_at("checks.references") == `{"A":"stable","B":"stable","C":"stable"}`
    site.decide(acceptance(round))
    expect site.get("/settlement").json_at("points.P.0.height_mm") == "501.00"
  })
}

test "a history goes on across a change of tolerances" {
  with_site(site => {
    site.add_round(0, [exact])
    site.set_tolerance("loop", 3)
    site.add_round(30, [three_mm_out])
    expect site.get("/settlement").json_at("points.P.1.height_mm") == "500.00"
    expect site.settlement_of("P") == "0.00 2.00"
  })
}

test "an accepted round keeps its checks, figures and levels, until it's withdrawn" {
  with_triggers(site => {
    site.add_round(-30, [survey(520, none)])
    site.set_tolerance("loop", 3)
    round = site.upload(0, [three_mm_out, misread(around([("A", 1000), ("Q", 600)]), 5)])
    site.decide(acceptance(round))
    site.add_round(30, [survey(none, 600, b: 1199)])
    paths = ["/settlement", "/alerts", "/approvals", "/rounds/{round}"]
    before = paths.map(path => site.get(path).body)
    expect site.level() == "red"

    for extreme in [Mm(100), 0.01] {
      for kind in ["loop", "reference"] { site.set_tolerance(kind, extreme) }
      restart()
      expect paths.map(path => site.get(path).body) == before
    }

    site.decide(withdrawal(3))
    expect site.preview(acceptance(round)).text_at("error") == "no_heights"
    site.set_tolerance("loop", 100)
    site.decide(acceptance(round))
    expect site.settlement_of("Q") == "0.00 2.17"
  })
}

test "a round's checks and each approval show their tolerances, whatever the site has now" {
  with_triggers(site => {
    first = site.upload(0, [survey(500, 600)])
    site.decide(acceptance(first))
    uploaded = site.post("/rounds", book(day(30), [survey(497, 597, b: 1191)]))
    round = uploaded.text_at("id")
    expect b_judged(uploaded) == "moved by 2.00 1.00"

    site.set_tolerance("reference", 10)
    expect b_judged(site.get("/rounds/{round}")) == "stable by 2.00 10.00"
    shown = site.preview(acceptance(round))
    expect b_judged(shown) == "stable by 2.00 10.00"
    approval = site.approve(shown)
    expect approval.int_at("revision") == 3 and tolerances_in(approval) == "2.00 10.00"

    site.set_tolerance("reference", 1)
    for _ in 0..2 {
      expect b_judged(site.get("/rounds/{round}")) == "stable by 2.00 10.00"
      expect b_judged(site.get("/rounds/{first}")) == "stable by 2.00 1.00"
      expect approved_under(site) == ["2.00 1.00", "2.00 1.00", "2.00 10.00"]
      restart()
    }

    site.decide(withdrawal(3))
    expect b_judged(site.get("/rounds/{round}")) == "moved by 2.00 1.00"
    expect approved_under(site) == ["2.00 1.00", "2.00 1.00", "2.00 10.00", "2.00 1.00"]
  })
}

test "new tolerances make a preview of an acceptance stale, and no other" {
  with_site(site => {
    round = site.upload(0, [survey(500, 600, b: 1199)])
    shown = site.preview(acceptance(round))
    other = site.preview(each(rejection(round), retirement("B")))
    site.set_tolerance(each("loop", "reference"), 0.50)
    refused = site.approve(shown)
    expect refused.status() == 409 and refused.text_at("error") == "stale_preview"

    checks = site.get("/rounds/{round}").json_at("checks.loops")
    expect site.approve(other).status() == 201
    expect site.get("/rounds/{round}").json_at("checks.loops") == checks
  })
}

test "an acceptance's preview outlasts the same tolerances, a refusal and another site's change" {
  with_site(site => {
    shown = site.preview(acceptance(site.upload(0, [exact])))
    site.set_tolerance("loop", 2)
    expect site.patch(`{"loop_tolerance_mm":3,"reference_tolerance_mm":0}`).status() == 400
    Site(site.member).set_tolerance("loop", 3)
    expect site.approve(shown).status() == 201
  })
}

test "two engineers who each change a tolerance at once both have their way" {
  with_site(site => {
    engineers = [site, site.by(hire("ed", "engineer"))]
    bodies = [`{"loop_tolerance_mm":3}`, `{"reference_tolerance_mm":4}`]
    statuses =
      simulate(only: [], () => tasks.map_index(2, i => engineers[i].patch(bodies[i]).status()))
    expect statuses == [200, 200] and tolerances_in(site.get()) == "3.00 4.00"
  })
}

test "an acceptance that races new tolerances gives the figures that it showed, or is refused" {
  with_site(site => {
    round = site.upload(0, [three_mm_out, around([("A", 1000), ("Q", 600)])])
    replies = simulate(only: [], () => tasks.map_index(2, i => {
      if i == 0 { site.preview(acceptance(round)) } else { site.patch(`{"loop_tolerance_mm":3}`) }
    }))

    is_current = replies[0].json_at("checks.loops.0.closes") == "true"
    expect site.approve(replies[0]).status() == if is_current { 201 } else { 409 }
    expect site.settlement_of("P") == if is_current { "0.00" } else { "" }
  })
}

test "whatever fails, both tolerances change or neither does" {
  with_site(site => {
    reply = simulate(() => site.patch(`{"loop_tolerance_mm":3,"reference_tolerance_mm":4}`))
    shown = tolerances_in(site.get())
    match reply.end {
      :status(200) => expect shown == "3.00 4.00"
      :status(507) => expect shown == "2.00 1.00"
      else => expect shown == "3.00 4.00" or shown == "2.00 1.00"  // The outcome is unknown.
    }
  })
}
