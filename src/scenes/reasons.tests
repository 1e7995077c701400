// The reason that it takes to accept a flagged round.
import json
import server/scenarios
import ../books { around, misread }
import ../units { Mm }
import ./kit/decisions { acceptance, retirement }
import ./kit/firm { hire, restart, with_server }
import ./kit/sites { Site, survey, with_site }

with scenarios

test "a round with a flagged reference needs a reason, until that one is retired" {
  with_site(site => {
    round = site.upload(30, [survey(497, 600, b: 1191)])
    refused = site.preview(acceptance(round))
    expect refused.status() == 409 and refused.text_at("error") == "needs_reason"
    expect refused.text_at("message")
      == "Give a reason for accepting this round. Reference B is flagged as moved."

    site.decide(retirement("B"))
    site.decide(acceptance(round))
  })
}

test "loops that differ need a reason only once they conflict" {
  with_site(site => {
    rounds = [Mm(499), 498.99].map(p => {
      site.upload(0, [survey(500, 600), around([("B", 1200), ("P", p)])])
    })

    site.decide(acceptance(rounds[0]))
    refused = site.preview(acceptance(rounds[1]))
    expect refused.text_at("error") == "needs_reason" and refused.contains("loops conflict")
    for name in ["A", "B", "C"] { expect refused.contains("{name} is flagged as suspect") }
  })
}

test "a conflict needs a reason though no reference is flagged, and the approval keeps it" {
  with_site(site => {
    round = site.upload(0, [
      around([("A", 1000), ("C", 900)]),
      around([("B", 1200), ("P", 500)]),
      around([("B", 1200), ("P", 492)]),
    ])
    for decision in [
      acceptance(round),
      acceptance(round, ""),
      acceptance(round, "  "),
      acceptance(round, "\n\u{a0}"),
    ] {
      refused = site.preview(decision)
      expect refused.status() == 409 and refused.text_at("error") == "needs_reason"
      expect refused.text_at("message")
        == "Give a reason for accepting this round. The round's loops conflict."
    }

    reason = "P will be leveled again"
    shown = site.preview(acceptance(round, reason))
    expect shown.text_at("decision.reason") == reason
    expect site.approve(shown).text_at("decision.reason") == reason
    restart()
    expect site.get("/approvals").text_at("items.0.decision.reason") == reason
    expect site.preview(acceptance(round)).text_at("error") == "already_decided"
  })
}

test "a round that gives no heights is refused for that, before a reason is asked for" {
  with_site(site => {
    round = site.upload(0, [around([("P", 500), ("Q", 600)]), around([("P", 500), ("Q", 608)])])
    expect site.preview(acceptance(round)).text_at("error") == "no_heights"
  })
}

test "a failed loop or an unchecked reference needs no reason, but may have one as long as a note" {
  with_site(site => {
    round = site.upload(0, [around([("A", 1000), ("P", 500)]), misread(survey(500, 600), 9)])
    expect site.preview(acceptance(round)).status() == 201

    longest = "x".repeat(2_000)
    expect site.preview(acceptance(round, longest)).text_at("decision.reason") == longest
    expect site.preview(acceptance(round, "{longest}x")).status() == 400
    expect site.preview(acceptance(round, "why").replace("accept", "reject")).status() == 400
  })
}

test "a refusal names every flagged reference, however many and long their names" {
  with_server(() => {
    site = Site.without_points(hire("eve", "engineer"))
    names = List.filled_by(50, n => n.zero_pad(32))
    all = names.map(name => json.object().put("name", name).put("height_mm", 0).finish())
    expect site.post("/points", `{"references":[` + all.join(",") + `]}`).status() == 201

    round = site.upload(0, [around(List.filled_by(50, n => (names[n][..], Mm(5 * n))))])
    message = site.preview(acceptance(round)).text_at("message")
    for name in names { expect message.contains(name) }
  })
}
