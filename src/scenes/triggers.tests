// Setting the triggers and the spans.
import json
import server/scenarios
import ./kit/decisions { usual_triggers, withdrawal }
import ./kit/firm { hire }
import ./kit/sites { with_site }

with scenarios

test "triggers are previewed, approved and withdrawn like any other decision" {
  with_site(site => {
    sam = site.by(hire("sam", "surveyor"))
    expect sam.preview(usual_triggers).status() == 403

    shown = site.preview(usual_triggers)
    expect shown.json_at("changes") == `{}`
    expect shown.json_at("decision.spans") == `[{"from":"P","to":"Q","distance_m":6.00}]`
    expect site.approve(shown).json_at("decision") == shown.json_at("decision")
    site.decide(withdrawal(1))
    expect site.preview(withdrawal(1)).text_at("error") == "already_withdrawn"
  })
}

test "unfit triggers and spans are refused, with the field at fault" {
  with_site(site => {
    for (fit, unfit, field) in [
      (`"red":20`, `"red":10`, "settlement_mm"),
      (`"amber":3`, `"amber":7`, "rate_mm_per_30_days"),
      (`"amber":10`, `"amber":0`, "settlement_mm.amber"),
      (`"red":20`, `"red":10000.01`, "settlement_mm.red"),
      (`"amber":1,`, `"amber":1.001,`, "tilt_mm_per_m.amber"),
      (`,"red":6`, "", "rate_mm_per_30_days.red"),
      (`"to":"Q"`, `"to":"P"`, "spans[0].to"),
      (`"to":"Q"`, `"to":"A"`, "spans[0].to"),
      (`"to":"Q"`, `"to":"Z"`, "spans[0].to"),
      (`"from":"P"`, `"from":"A"`, "spans[0].from"),
      (`"distance_m":6`, `"distance_m":0`, "spans[0].distance_m"),
      (`"distance_m":6`, `"distance_m":1000.01`, "spans[0].distance_m"),
      (`}]`, `},{"from":"Q","to":"P","distance_m":7}]`, "spans[1]"),
      (`}]`, `},{"from":"P","to":"Q","distance_m":6}]`, "spans[1]"),
      (`"spans"`, `"span"`, "span"),
    ] {
      refused = site.preview(usual_triggers.replace(fit, unfit))
      expect refused.status() == 400 and refused.text_at("field") == field
    }

    for (usual, extreme) in [
      (`"amber":10,"red":20`, `"amber":0.01,"red":10000`),
      (`"distance_m":6`, `"distance_m":0.01`),
      (`"distance_m":6`, `"distance_m":1000`),
    ] {
      expect site.preview(usual_triggers.replace(usual, extreme)).status() == 201
    }
  })
}

test "a site may have 500 spans, however long their names and however they're indented" {
  with_site(site => {
    names = List.filled_by(46, n => n.zero_pad(32))
    expect site.post("/points", json.object().put("monitoring", names).finish()).status() == 201

    spans = List.filled_by(501, n => {
      span = json.object().put("from", names[n / 23]).put("to", names[23 + n % 23])
      span.put("distance_m", 1000).finish().replace(",", ",\n" + " ".repeat(16))
    })

    opening = `{"action":"set_triggers","spans":[`
    site.decide(opening + spans[..500].join(",") + "]}")
    refused = site.preview(opening + spans.join(",") + "]}")
    expect refused.status() == 400 and refused.text_at("field") == "spans"
  })
}
