// Retiring a reference, and correcting its height.
import server/scenarios
import ../books { around }
import ./kit/days { day }
import ./kit/decisions { acceptance, retirement, withdrawal }
import ./kit/sites { survey, with_site }

with scenarios

test "retiring a reference that sank reveals the settlement that it hid" {
  with_site(site => {
    site.add_round(0, [survey(500, 600)])
    round = site.upload(30, [survey(495, 600, b: 1197)])
    site.decide(acceptance(round, "B is being watched"))
    readings = site.get("/rounds/{round}/field-book").body

    shown = site.preview(retirement("B"))
    expect shown.int_at("changes.P.size") == 1
    expect shown.json_at("changes.P.0.after.settlement_mm") == "5.00"
    expect shown.json_at("changes.Q.0.before.settlement_mm") == "-1.00"
    expect site.settlement_of("P") == "0.00 4.00"

    expect site.approve(shown).status() == 201
    expect site.settlement_of("P") == "0.00 5.00"
    expect site.settlement_of("Q") == "0.00 0.00"
    expect site.get("/rounds/{round}").json_at("checks.references") == `{"A":"stable","C":"stable"}`
    expect site.get("/rounds/{round}/field-book").body == readings
  })
}

test "a dated retirement spares earlier rounds, and a preview shows the figures that would be lost" {
  with_site(site => {
    site.add_round(0, [around([("B", 1200), ("P", 500)])])
    site.add_round(30, [survey(495, 600, b: 1197)], "B sank")
    site.decide(retirement("B", from: day(30)))
    expect site.settlement_of("P") == "0.00 5.00"
    expect site.get("/points").text_at("references.1.retired_from") == day(30)
    for further_back in [retirement("B"), retirement("B", from: day(0))] {
      expect site.preview(further_back).json_at("changes.P.0.after") == "null"
    }

    expect site.preview(retirement("B", from: day(30))).text_at("error") == "already_retired"
  })
}

test "only a reference can be retired, not in the future, and not the last one" {
  with_site(site => {
    expect site.preview(retirement("P")).status() == 404
    mistyped = retirement("B", from: day(0)).replace("2026", "2062")
    expect site.preview(mistyped).text_at("error") == "in_future"
    for name in ["A", "B"] { site.decide(retirement(name)) }
    expect site.preview(retirement("B")).text_at("error") == "already_retired"
    expect site.preview(retirement("C")).text_at("error") == "last_reference"
  })
}

test "a reference's mistyped height can be corrected" {
  with_site(site => {
    round = site.upload(0, [survey(500, 600, b: 2100)])
    site.decide(acceptance(round, "B's height is mistyped"))
    shown = site.preview(`{"action":"correct_height","point":"B","height_mm":2100}`)
    expect shown.json_at("changes.P.0.before.height_mm") == "200.00"
    expect shown.json_at("changes.P.0.after.height_mm") == "500.00"
    expect site.approve(shown).status() == 201
    expect site.get("/rounds/{round}").text_at("checks.references.B") == "stable"
    expect site.preview(withdrawal(2)).text_at("error") == "cannot_withdraw"
  })
}
