// What the server keeps through crashes and disk failures.
import json
import tasks
import server/scenarios { Reply }
import ./kit/days { day }
import ./kit/decisions { acceptance }
import ./kit/sites { Site, book, survey, with_site }

with scenarios

// Sends each path its body, all at once.
fn post_with_keys(site: Site, writes: [(Str, Text)]) -> List<Reply> {
  tasks.map_index(writes.size, i => {
    site.by(site.member.with_header("idempotency-key", "key-{i}")).post(writes[i].0, writes[i].1)
  })
}

// This runs many times, with a crash, a power loss, a full disk or a failed sync at each write.
test "whatever fails, what was acknowledged is kept, and a retry saves nothing twice" {
  with_site(site => {
    shown = site.preview(acceptance(site.upload(0, [survey(500, 600)])))
    writes = [
      ("/rounds", book(day(30), [survey(499, 600)])),
      ("/approvals", json.object().put("preview", shown.text_at("id")).finish()),
    ]

    replies = simulate(() => post_with_keys(site, writes))
    if replies[0].end is :status(201) {
      expect site.get("/rounds").contains(replies[0].text_at("id"))
    }

    if replies[1].end is :status(201) { expect site.settlement_of("P") == "0.00" }

    expect post_with_keys(site, writes).all(reply => reply.status() == 201)
    expect site.get("/rounds").int_at("items.size") == 2
    expect site.get("/approvals").int_at("items.size") == 1
  })
}
