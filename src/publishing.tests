import tasks
import server/scenarios
import ./scenes {
  edited_draft, manager, new_analyst, new_customer, new_draft, publish, set, with_server,
}

with scenarios

test "a manager publishes a draft, and the next draft starts from that sheet" {
  with_server(() => {
    ann = new_analyst("ann")
    draft = edited_draft(ann, set("44", "0.01"))
    rates = ann.get("{draft}/rates").body
    for other in [ann, new_customer("acme", 7)] {
      expect other.post("{draft}/publish", `{"revision":2}`).status() == 403
    }

    published = publish(draft)
    expect published.int_at("version") == 1 and published.text_at("published_on") == "2027-03-01"
    expect ann.get("/sheets").text_at("items.0.published_by") == "mia"
    expect ann.get("/sheets/1").body == rates and ann.get("/sheets/2").status() == 404
    expect ann.get(draft).status() == 404
    expect ann.get("{new_draft(ann)}/rates").body == rates
  })
}

test "a draft isn't published if it was edited after the review" {
  with_server(() => {
    ann = new_analyst("ann")
    draft = edited_draft(ann, set("44", "0.01"))
    expect ann.post("{draft}/edits", set("44", "9")).int_at("revision") == 3
    expect manager().post("{draft}/publish", `{"revision":2}`).text_at("error") == "draft_changed"
  })
}

test "a draft with no edits isn't published" {
  with_server(() => {
    expect publish(new_draft(manager())).text_at("error") == "no_edits"
  })
}

test "of two drafts that are published together, one is refused as stale" {
  with_server(() => {
    drafts = [edited_draft(manager(), set("44", "1")), edited_draft(manager(), set("33", "2"))]
    replies = simulate(only: [], () => tasks.map_index(2, i => publish(drafts[i])))
    expect replies.count(reply => reply.status() == 201) == 1
    expect replies.count(reply => reply.contains("stale_draft")) == 1
  })
}

test "an edit that races with publishing is never published unseen" {
  with_server(() => {
    draft = edited_draft(manager(), set("44", "1"))
    calls = [
      manager().new_request("POST", "{draft}/publish", `{"revision":2}`),
      new_analyst("ann").new_request("POST", "{draft}/edits", set("44", "9")),
    ]

    statuses = simulate(only: [], () => tasks.map_index(2, i => calls[i].send().status()))
    expect statuses == [201, 404] or statuses == [409, 200]
    if statuses[0] == 201 {
      expect manager().get("/sheets/1").json_at("rates.0.rate") == "1.000000"
    }
  })
}
