// The measures and levels in a site's alerts, and what they leave out.
import server/scenarios { anonymous }
import ../books { misread }
import ./kit/days { day }
import ./kit/decisions { acceptance, rejection, replacement, usual_triggers, withdrawal }
import ./kit/firm { hire, restart }
import ./kit/sites { Site, survey, with_site, with_triggers }

with scenarios

test "any member reads a site's alerts, which have values even without triggers" {
  with_site(site => {
    sam = site.by(hire("sam", "surveyor"))
    round = sam.upload(0, [survey(500, 600)])
    site.decide(acceptance(round))
    expect site.by(anonymous()).get("/alerts").status() == 401
    expect sam.member.get("/sites/nowhere/alerts").status() == 404

    shown = sam.get("/alerts")
    expect shown.body.starts_with(
      `{"revision":1,"level":null,"unmeasured":0,"pending_rounds":0,"triggers":null,"measures":[`
    )
    expect shown.int_at("measures.size") == 4
    expect shown.json_at("measures.0")
      == `{"kind":"settlement","point":"P","value":0.00,"level":null,"round":"`
        + round
        + `","surveyed_at":"2026-01-01T09:00:00.000Z","stale":false,"doubtful":false}`
  })
}

test "there are no levels before any round, and then a rise counts as much as a drop" {
  with_triggers(site => {
    expect site.level() == "null"
    expect site.measures()
      == ["settlement P null", "settlement Q null", "rate P null", "rate Q null", "tilt P-Q null"]
    expect site.alerts().json_at("measures.4")
      == `{"kind":"tilt","from":"P","to":"Q","differential_mm":null,"value":null,"level":null,`
        + `"round":null,"surveyed_at":null,"stale":false,"doubtful":false}`
    expect site.alerts().json_at("triggers")
      == `{"settlement_mm":{"amber":10.00,"red":20.00},`
        + `"rate_mm_per_30_days":{"amber":3.00,"red":6.00},`
        + `"tilt_mm_per_m":{"amber":1.00,"red":2.00},`
        + `"spans":[{"from":"P","to":"Q","distance_m":6.00}]}`

    site.add_round(0, [survey(500, 600)])
    site.add_round(60, [survey(494.01, 605.99)])
    expect site.measures() == [
      "tilt P-Q -11.98 -2.00 red day 60",
      "rate P 3.00 amber day 60",
      "rate Q -3.00 amber day 60",
      "settlement P 5.99 green day 60",
      "settlement Q -5.99 green day 60",
    ]

    site.add_round(360, [survey(490.01, 620)])
    expect site.measures().has("settlement P 9.99 green day 360")
    expect site.measures().has("settlement Q -20.00 red day 360")
  })
}

test "a rate is measured from the latest figure that's at least a week older" {
  with_triggers(site => {
    site.add_round(0, [survey(500, none)])
    site.add_round(6, [survey(499, none)])
    expect site.measures().has("rate P null")
    site.add_round(7, [survey(498.60, none)])
    expect site.measures()[0] == "rate P 6.00 red day 7"
    site.add_round(13, [survey(498.30, none)])
    expect site.measures() == [
      "rate P 3.00 amber day 13",
      "settlement P 1.70 green day 13",
      "settlement Q null",
      "rate Q null",
      "tilt P-Q null",
    ]
  })
}

test "a new marker shows no tilt, and the old one's rate stands until it has its own" {
  with_triggers(site => {
    site.add_round(0, [survey(500, 600)])
    site.add_round(30, [survey(492, 592)])
    site.decide(replacement("P", day(45)))
    site.add_round(60, [survey(530, 584)])
    expect site.measures() == [
      "rate P 8.00 red day 30 stale",
      "rate Q 8.00 red day 60",
      "settlement Q 16.00 amber day 60",
      "settlement P 8.00 green day 60",
      "tilt P-Q 0.00 0.00 green day 60",
    ]

    site.add_round(90, [survey(529, 583)])
    expect site.level() == "amber"
    expect site.measures() == [
      "settlement Q 17.00 amber day 90",
      "settlement P 9.00 green day 90",
      "rate P 1.00 green day 90",
      "rate Q 1.00 green day 90",
      "tilt P-Q 0.00 0.00 green day 90",
    ]
  })
}

test "a measure is stale once a round is accepted from a week later, even one with no figures" {
  with_triggers(site => {
    site.add_round(0, [survey(500, none)])
    site.add_round(6, [survey(none, none)])
    round = site.upload(7, [survey(none, none)])
    expect site.measures()[0] == "settlement P 0.00 green day 0"
    site.decide(acceptance(round))
    expect site.measures()[0] == "settlement P 0.00 green day 0 stale"
  })
}

test "a point that later rounds miss keeps its levels, and so does its site" {
  with_triggers(site => {
    site.add_round(0, [survey(500, none)])
    site.add_round(30, [survey(490, 600)])
    site.add_round(60, [survey(489, 586)])
    round = site.upload(90, [survey(488, none)])
    expect site.alert_changes(acceptance(round)) == []
    site.decide(acceptance(round))
    expect site.level() == "red"
    expect site.measures() == [
      "rate Q 14.00 red day 60 stale",
      "tilt P-Q 13.00 2.17 red day 60 stale",
      "settlement P 12.00 amber day 90",
      "settlement Q 14.00 amber day 60 stale",
      "rate P 1.00 green day 90",
    ]
  })
}

test "the alerts count the measures that have a trigger but no value" {
  with_triggers(site => {
    expect Site(site.member).alerts().int_at("unmeasured") == 0
    expect site.alerts().int_at("unmeasured") == 5
    site.add_round(0, [survey(500, none)])
    expect site.alerts().int_at("unmeasured") == 4
    site.add_round(0, [survey(none, 600)])
    expect site.alerts().int_at("unmeasured") == 3

    site.add_round(180, [survey(504, none)])
    site.add_round(180, [survey(none, 591)])
    expect site.level() == "green" and site.measures()[4] == "tilt P-Q null"
    expect site.alerts().int_at("unmeasured") == 1

    site.decide(usual_triggers.replace(`"tilt_mm_per_m":{"amber":1,"red":2},`, ""))
    expect site.measures()[4] == "tilt P-Q null" and site.alerts().int_at("unmeasured") == 0
  })
}

test "the alerts count their own site's pending rounds" {
  with_triggers(site => {
    other = Site.with_triggers(site.member)
    site.add_round(0, [survey(500, 600)])
    site.add_round(30, [survey(500, 600)])
    expect site.pending_rounds() == 0

    rounds = List.filled_by(2, _ => site.upload(60, [survey(475, 575)]))
    expect site.level() == "green" and site.alerts().int_at("revision") == 3
    expect site.pending_rounds() == 2 and other.pending_rounds() == 0
    site.decide(rejection(rounds[0]))
    expect site.pending_rounds() == 1
    site.decide(acceptance(rounds[1]))
    expect site.pending_rounds() == 0 and site.level() == "red"

    site.decide(withdrawal(5))
    for _ in 0..2 {
      expect site.pending_rounds() == 1 and site.level() == "green"
      restart()
    }

    _ = site.upload(-30, [misread(survey(500, 600), 9)])  // It's old, and gives no heights.
    expect site.pending_rounds() == 2
  })
}
