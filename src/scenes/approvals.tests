// Previewing a decision and approving it, also when engineers race.
import json
import tasks
import server/scenarios
import ../books { misread }
import ../field_book { Loop }
import ./kit/days { day }
import ./kit/decisions { acceptance, rejection, retirement }
import ./kit/firm { hire }
import ./kit/sites { Site, survey, with_site, with_triggers }

with scenarios

test "a round is decided once, by the engineer who previewed it" {
  with_site(site => {
    (ed, sam) = (site.by(hire("ed", "engineer")), site.by(hire("sam", "surveyor")))
    round = sam.upload(0, [survey(500, 600)])
    expect sam.preview(acceptance(round)).status() == 403
    expect Site(site.member).preview(acceptance(round)).status() == 404

    shown = site.preview(acceptance(round))
    expect sam.get("/rounds/{round}").text_at("status") == "pending"
    expect [sam, ed, site, site].map(by => by.approve(shown).status()) == [403, 403, 201, 409]
    expect sam.get("/rounds/{round}").text_at("status") == "accepted"
    expect sam.get("/approvals").json_at("items.0.decision") == acceptance(round)
    expect site.preview(rejection(round)).text_at("error") == "already_decided"
  })
}

test "a field book and an approval each keep their note" {
  with_triggers(site => {
    (ed, sam) = (site.by(hire("ed", "engineer")), site.by(hire("sam", "surveyor")))
    loops: List<Loop> = [survey(500, 600)]
    windy = json.object().put("surveyed_at", day(0)).put("note", "Windy").put("loops", loops)
    round = sam.post("/rounds", windy.finish()).text_at("id")
    expect sam.get("/rounds/{round}/field-book").text_at("note") == "Windy"

    shown = site.preview(acceptance(round))
    by_ed = ed.approve(shown)
    expect by_ed.status() == 403 and by_ed.text_at("error") == "not_your_preview"
    too_long = site.approve(shown, note: "x".repeat(2_001))
    expect too_long.status() == 400 and too_long.text_at("field") == "note"

    approval = site.approve(shown, note: "Checked on site")
    expect approval.status() == 201 and approval.int_at("revision") == 2
    expect approval.text_at("note") == "Checked on site"
      and approval.text_at("approved_by") == "eve"
    listed = site.get("/approvals")
    expect listed.json_at("items.1") == approval.body and listed.text_at("items.0.note") == ""
  })
}

test "a round that gives no heights can only be rejected" {
  with_site(site => {
    round = site.upload(0, [misread(survey(500, 600), 1.01)])
    expect site.preview(acceptance(round)).text_at("error") == "no_heights"
    site.decide(rejection(round))
    expect site.get("/rounds").text_at("items.0.status") == "rejected"
  })
}

test "a preview goes stale with another decision, but not with an upload or a new point" {
  with_site(site => {
    first = site.preview(acceptance(site.upload(0, [survey(500, 600)])))
    second = site.preview(acceptance(site.upload(30, [survey(499, 600)])))
    expect site.post("/points", `{"references":[{"name":"D","height_mm":0}]}`).status() == 201
    expect site.approve(first).status() == 201
    expect site.approve(second).text_at("error") == "stale_preview"
  })
}

test "of two engineers who approve at once, one has to preview again" {
  with_site(site => {
    engineers = [site, site.by(hire("ed", "engineer"))]
    decisions = [acceptance(site.upload(0, [survey(500, 600)])), retirement("B")]
    shown = List.filled_by(2, i => engineers[i].preview(decisions[i]))
    statuses =
      simulate(only: [], () => tasks.map_index(2, i => engineers[i].approve(shown[i]).status()))
    expect statuses.sorted() == [201, 409]
  })
}

test "a preview that races an approval can be approved only if it showed that one's effect" {
  with_site(site => {
    round = site.upload(0, [survey(500, 600, b: 1197)])
    shown = site.preview(retirement("B"))
    replies = simulate(only: [], () => tasks.map_index(2, i => {
      if i == 0 { site.preview(acceptance(round, "B sank")) } else { site.approve(shown) }
    }))

    is_current = replies[0].json_at("changes.P.0.after.height_mm") == "500.00"
    expect site.approve(replies[0]).status() == if is_current { 201 } else { 409 }
  })
}
