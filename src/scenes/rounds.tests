// Uploading field books, and reading them back with their checks.
import json
import server/scenarios
import ../books { around, misread }
import ./kit/days { day }
import ./kit/firm { hire }
import ./kit/sites { book, survey, with_site }

with scenarios

test "a field book reads back as it was sent, even if it doesn't close" {
  with_site(site => {
    sam = site.by(hire("sam", "surveyor"))
    circuit = misread(survey(500.01, 600), 9)
    round = sam.upload(0, [circuit])
    expect sam.get("/rounds/{round}/field-book").json_at("loops.0") == json.encode(circuit)
    expect sam.get("/rounds").text_at("items.0.uploaded_by") == "sam"
  })
}

test "a field book is refused if it's from the future, empty, or names an unknown point" {
  with_site(site => {
    expect site.post("/rounds", book("2062-01-01T09:00:00Z", [survey(500, 600)])).text_at("field")
      == "surveyed_at"
    expect site.post("/rounds", book(day(0), [])).status() == 400
    stray = book(day(0), [around([("A", 0), ("Z", 0)])])
    expect site.post("/rounds", stray).text_at("field") == "loops[0].setups[0].to"
    expect site.get("/rounds").int_at("items.size") == 0
  })
}

test "an upload is answered with its checks, which flag a reference that moved" {
  with_site(site => {
    report = site.post("/rounds", book(day(0), [misread(survey(500, 600, b: 1197), 0.50)]))
    expect report.json_at("checks.loops.0")
      == `{"closes":true,"length_m":250.00,"misclosure_mm":0.50,`
        + `"allowed_mm":1.00,"corrections_mm":[-0.10,-0.10,-0.10,-0.10,-0.10]}`
    expect report.json_at("checks.references") == `{"A":"stable","B":"moved","C":"stable"}`
    expect report.json_at("checks.reference_pairs.0")
      == `{"from":"A","to":"B","difference_mm":-2.80}`
    expect report.json_at("checks.heights_mm.P") == "501.30"
    expect site.get("/rounds/{report.text_at("id")}").body == report.body
  })
}
