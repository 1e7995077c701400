// Which rounds make up the settlement history, and in what order.
import server/scenarios
import ../books { around, misread }
import ./kit/decisions { acceptance, rejection }
import ./kit/sites { survey, with_site }

with scenarios

test "only accepted rounds are in the history, and only their closed loops" {
  with_site(site => {
    site.add_round(0, [survey(500, 600)])
    site.decide(rejection(site.upload(30, [survey(400, 600)])))
    failed = misread(around([("A", 1000), ("Q", 590)]), 5)
    round = site.upload(60, [around([("A", 1000), ("P", 497.50)]), failed])
    shown = site.preview(acceptance(round))
    expect shown.json_at("changes.P.0.before") == "null"
    expect shown.json_at("changes.P.0.after")
      == `{"marker":1,"height_mm":497.50,"settlement_mm":2.50}`
    expect site.settlement_of("P") == "0.00"

    expect site.approve(shown).status() == 201
    expect site.settlement_of("P") == "0.00 2.50"
    expect site.settlement_of("Q") == "0.00"
  })
}

test "an older round that's accepted late becomes the baseline" {
  with_site(site => {
    site.add_round(120, [survey(497, 600)])
    shown = site.preview(acceptance(site.upload(0, [survey(500, 600)])))
    expect shown.json_at("changes.P.1.before.settlement_mm") == "0.00"
    expect shown.json_at("changes.P.1.after.settlement_mm") == "3.00"
    expect site.approve(shown).status() == 201
    expect site.settlement_of("P") == "0.00 3.00"
  })
}
