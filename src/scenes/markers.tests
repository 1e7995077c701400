// Replacing a monitoring point's marker.
import server/scenarios
import ../units { Mm }
import ./kit/days { day }
import ./kit/decisions { replacement, retirement, withdrawal }
import ./kit/sites { survey, with_site, with_triggers }

with scenarios

test "a new marker takes over the old one's settlement, even when that is recalculated" {
  with_site(site => {
    site.add_round(0, [survey(500, 600)])
    site.add_round(30, [survey(495, 600, b: 1197)], "B sank")
    expect site.preview(replacement("P", day(60))).json_at("changes") == `{}`
    site.decide(replacement("P", day(60)))
    site.add_round(60, [survey(830, 600, b: 1197)], "B sank")
    site.add_round(90, [survey(828, 600, b: 1197)], "B sank")
    expect site.settlement_of("P") == "0.00 4.00 4.00 6.00"

    site.decide(retirement("B"))
    expect site.settlement_of("P") == "0.00 5.00 5.00 7.00"
  })
}

test "a replacement that's recorded late removes the false jump" {
  with_site(site => {
    for at, height in [Mm(500), 497, 830] { site.add_round(30 * at, [survey(height, 600)]) }

    expect site.settlement_of("P") == "0.00 3.00 -330.00"
    site.decide(replacement("P", day(60)))
    expect site.settlement_of("P") == "0.00 3.00 3.00"

    refused = [("P", day(60)), ("A", day(60)), ("Z", day(60)), ("P", "2062-01-01T09:00:00Z")]
    expect refused.map(((point, at)) => site.preview(replacement(point, at)).text_at("error"))
      == ["already_replaced", "is_reference", "not_found", "in_future"]
  })
}

test "a point lists its replacements in order of time, without those that were withdrawn" {
  with_triggers(site => {
    for on_day in [45, 15] { site.decide(replacement("P", day(on_day))) }
    expect site.get("/points").json_at("monitoring")
      == `[{"name":"P","replaced_at":["2026-01-16T09:00:00.000Z","2026-02-15T09:00:00.000Z"]},`
        + `{"name":"Q","replaced_at":[]}]`

    site.decide(withdrawal(3))
    expect site.get("/points").json_at("monitoring.0.replaced_at") == `["2026-02-15T09:00:00.000Z"]`
  })
}
