// Setting up sites and their points.
import json
import server/scenarios
import ./kit/firm { hire, with_server }
import ./kit/sites { Site, depot, with_site }

with scenarios

test "a site's tolerances are positive, and in whole hundredths" {
  with_server(() => {
    eve = hire("eve", "engineer")
    expect eve.post("/sites", depot).json_at("loop_tolerance_mm") == "2.00"
    for unfit in ["0", "-1", "2.001", "100.01"] {
      expect eve.post("/sites", depot.replace("2", unfit)).status() == 400
    }
  })
}

test "sites are listed in pages" {
  with_server(() => {
    eve = hire("eve", "engineer")
    sites = [Site(eve), Site(eve)]
    next = eve.get("/sites?limit=1").text_at("next")
    expect eve.get("/sites?from={next}").json_at("items") == "[{sites[1].get().body}]"
    expect eve.get("/sites?from=damaged").body == eve.get("/sites").body
    expect eve.get("/sites/nowhere").status() == 404
  })
}

test "points are added all together or not at all" {
  with_site(site => {
    taken = site.post("/points", `{"monitoring":["R","A"]}`)
    expect taken.status() == 409 and taken.text_at("field") == "monitoring[1]"
    expect site.post("/points", `{"monitoring":["R "]}`).status() == 400
    expect site.get("/points").int_at("monitoring.size") == 2

    crowd = List.filled_by(48, n => json.object().put("name", "R{n}").put("height_mm", 0).finish())
    expect site.post("/points", `{"references":[` + crowd.join(",") + `]}`).text_at("error")
      == "site_full"

    rest = json.object().put("monitoring", List.filled_by(495, n => "M{n}")).finish()
    expect site.post("/points", rest).status() == 201
    expect site.post("/points", `{"monitoring":["R"]}`).text_at("error") == "site_full"
  })
}

test "a point's name is its own, counting case, and has at most 32 letters" {
  with_site(site => {
    replies = ["p", "x".repeat(32), "P", "x".repeat(33)].map(name => {
      site.post("/points", json.object().put("monitoring", [name]).finish())
    })

    expect replies.map(reply => reply.status()) == [201, 201, 409, 400]
    expect replies[2].text_at("error") == "name_taken"
    for refused in replies[2..] { expect refused.text_at("field") == "monitoring[0]" }
  })
}
