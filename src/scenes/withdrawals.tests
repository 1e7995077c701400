// Withdrawing an approved decision.
import tasks
import server/scenarios
import ../units { Mm }
import ./kit/days { day }
import ./kit/decisions { acceptance, rejection, replacement, retirement, withdrawal }
import ./kit/firm { hire, restart }
import ./kit/sites { book, survey, with_site }

with scenarios

test "withdrawing a retirement puts the reference back, and every acceptance stands" {
  with_site(site => {
    rounds = [site.upload(0, [survey(500, none)]), site.upload(30, [survey(497, none, b: 1191)])]

    for decision in [acceptance(rounds[0]), retirement("B"), acceptance(rounds[1])] {
      site.decide(decision)
    }

    expect site.settlement_of("P") == "0.00 3.00"

    shown = site.preview(withdrawal(2))
    expect shown.json_at("changes")
      == `{"P":[{"surveyed_at":"`
        + day(30)
        + `","round":"`
        + rounds[1]
        + `",`
        + `"before":{"marker":1,"height_mm":497.00,"settlement_mm":3.00},`
        + `"after":{"marker":1,"height_mm":500.00,"settlement_mm":0.00}}]}`
    expect site.approve(shown).int_at("revision") == 4
    expect site.get("/points").json_at("references.1.retired") == "false"
    for round in rounds {
      expect site.get("/rounds/{round}").text_at("status") == "accepted"
    }
  })
}

test "a round that was accepted with the wrong year can be withdrawn, and nothing is lost" {
  with_site(site => {
    site.add_round(0, [survey(500, 600)])
    site.add_round(30, [survey(495, 600)])
    mistyped = day(60).replace("2026", "2016")
    round = site.post("/rounds", book(mistyped, [survey(490, 600)])).text_at("id")
    readings = site.get("/rounds/{round}/field-book").body
    approval = site.approve(site.preview(acceptance(round))).body
    expect site.settlement_of("P") == "0.00 -10.00 -5.00"

    shown = site.preview(withdrawal(3))
    expect shown.text_at("changes.P.0.surveyed_at") == mistyped
    expect shown.json_at("changes.P.0.after") == "null"
    expect shown.json_at("changes.P.1.after.settlement_mm") == "0.00"
    expect shown.json_at("changes.P.2.after.settlement_mm") == "5.00"
    expect site.approve(shown).int_at("revision") == 4
    expect site.settlement_of("P") == "0.00 5.00"
    expect site.get("/rounds/{round}").text_at("status") == "pending"
    expect site.get("/rounds/{round}/field-book").body == readings

    site.decide(rejection(round))
    for (revision, code) in [
      (3, "already_withdrawn"),
      (4, "cannot_withdraw"),
      (5, "cannot_withdraw"),
    ] {
      refused = site.preview(withdrawal(revision))
      expect refused.status() == 409 and refused.text_at("error") == code
    }

    for unknown in [6, 0, -1, Int.min_value(), Int.max_value()] {
      expect site.preview(withdrawal(unknown)).status() == 404
    }

    approvals = site.get("/approvals")
    expect approvals.int_at("items.size") == 5 and approvals.json_at("items.2") == approval
  })
}

test "a replacement can be withdrawn, and then approved again" {
  with_site(site => {
    for at, height in [Mm(500), 495, 490] { site.add_round(30 * at, [survey(height, 600)]) }

    new_marker = replacement("P", day(45))
    site.decide(new_marker)
    expect site.settlement_of("P") == "0.00 5.00 5.00"

    site.decide(withdrawal(4))
    expect site.settlement_of("P") == "0.00 5.00 10.00"
    history = site.get("/settlement")
    for at in 0..3 { expect history.int_at("points.P.{at}.marker") == 1 }
    restart()
    expect site.get("/settlement").body == history.body

    site.decide(new_marker)
    expect site.settlement_of("P") == "0.00 5.00 5.00"
  })
}

test "withdrawing either of a reference's two retirements leaves the other in force" {
  with_site(site => {
    for from in [120, 30] { site.decide(retirement("B", day(from))) }
    (revision, left) = each((1, 30), (2, 120))
    site.decide(withdrawal(revision))
    expect site.get("/points").text_at("references.1.retired_from") == day(left)
  })
}

test "of two engineers who withdraw one decision at once, only one does" {
  with_site(site => {
    engineers = [site, site.by(hire("ed", "engineer"))]
    site.decide(retirement("B"))
    statuses = simulate(only: [], () => tasks.map_index(2, i => {
      shown = engineers[i].preview(withdrawal(1))
      if shown.status() == 201 { engineers[i].approve(shown).status() } else { shown.status() }
    }))

    expect statuses.sorted() == [201, 409]
  })
}
