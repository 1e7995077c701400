// How a decision changes the levels, and what its preview shows of that.
import tasks
import server/scenarios
import ./kit/decisions { acceptance, usual_triggers, withdrawal }
import ./kit/firm { restart }
import ./kit/sites { survey, with_triggers }

with scenarios

const sinking_unevenly: List<Text> = [
  "rate Q 8.00 red day 60",
  "settlement Q 12.00 amber day 60",
  "tilt P-Q 8.00 1.33 amber day 60",
  "settlement P 4.00 green day 60",
  "rate P 2.00 green day 60",
]

test "a preview lists the levels that a round would change, and none does until it's approved" {
  with_triggers(site => {
    site.add_round(0, [survey(500, 600)])
    site.add_round(30, [survey(498, 596)])
    before = site.alerts().body
    round = site.upload(60, [survey(496, 588)])
    expect site.alert_changes(acceptance(round)) == [
      "rate Q 4.00 amber day 30 > rate Q 8.00 red day 60",
      "settlement Q 4.00 green day 30 > settlement Q 12.00 amber day 60",
      "tilt P-Q 2.00 0.33 green day 30 > tilt P-Q 8.00 1.33 amber day 60",
    ]
    expect site.level() == "amber"
    expect site.alerts().body == before.replace(`"pending_rounds":0`, `"pending_rounds":1`)

    site.decide(acceptance(round))
    expect site.alerts().int_at("revision") == 4 and site.level() == "red"
    expect site.measures() == sinking_unevenly
    expect site.alerts().text_at("measures.0.round") == round
  })
}

test "new triggers replace all the old ones, which come back when they're withdrawn" {
  with_triggers(site => {
    site.add_round(0, [survey(500, 600)])
    site.add_round(30, [survey(498, 596)])
    on_day_30 = site.measures()
    site.add_round(60, [survey(496, 588)])
    usual = site.alerts().json_at("triggers")

    looser = `{"action":"set_triggers","settlement_mm":{"amber":15,"red":25}}`
    shown = site.preview(looser)
    expect shown.json_at("changes") == `{}` and shown.json_at("alert_changes.3.after") == "null"
    expect site.alert_changes(looser) == [
      "settlement Q 12.00 amber day 60 > settlement Q 12.00 green day 60",
      "rate P 2.00 green day 60 > rate P 2.00 null day 60",
      "rate Q 8.00 red day 60 > rate Q 8.00 null day 60",
      "tilt P-Q 8.00 1.33 amber day 60 > none",
    ]

    site.decide(looser)
    expect site.level() == "green" and site.measures().size == 4
    site.decide(withdrawal(5))
    for _ in 0..2 {
      expect site.alerts().json_at("triggers") == usual and site.measures() == sinking_unevenly
      restart()
    }

    site.decide(withdrawal(4))
    expect site.level() == "amber" and site.measures() == on_day_30
    site.decide(withdrawal(1))
    expect site.alerts().json_at("triggers") == "null" and site.level() == "null"
    expect site.measures().all(it => it.contains(" null "))

    site.decide(`{"action":"set_triggers"}`)
    expect site.alerts().json_at("triggers") == `{"spans":[]}`
    expect site.alert_changes(usual_triggers).has("none > tilt P-Q 2.00 0.33 green day 30")
  })
}

test "a span that's set the other way round is the same measure" {
  with_triggers(site => {
    site.add_round(0, [survey(500, 600)])
    site.add_round(60, [survey(496, 588)])
    turned = usual_triggers.replace(`"from":"P","to":"Q"`, `"from":"Q","to":"P"`)
    expect site.alert_changes(turned) == []
    expect site.alert_changes(turned.replace(`"distance_m":6`, `"distance_m":4`))
      == ["tilt P-Q 8.00 1.33 amber day 60 > tilt Q-P -8.00 -2.00 red day 60"]
  })
}

test "a preview that races new triggers can be approved only if it was judged by them" {
  with_triggers(site => {
    site.add_round(0, [survey(500, none)])
    round = site.upload(1, [survey(488, none)])
    stricter = site.preview(usual_triggers.replace(`"red":20`, `"red":12`))
    replies = simulate(only: [], () => tasks.map_index(2, i => {
      if i == 0 { site.preview(acceptance(round)) } else { site.approve(stricter) }
    }))

    is_current = replies[0].text_at("alert_changes.0.after.level") == "red"
    expect site.approve(replies[0]).status() == if is_current { 201 } else { 409 }
    expect site.level() == if is_current { "red" } else { "green" }
  })
}
