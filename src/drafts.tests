import json
import tasks
import server/scenarios
import ./scenes { edited_draft, fault, manager, new_analyst, new_customer, new_draft, with_server }

with scenarios

test "an analyst uploads a sheet, edits it and prunes it" {
  with_server(() => {
    ann = new_analyst("ann")
    draft = new_draft(ann)
    rates =
      `{"rates":[{"prefix":"5","rate":1},{"prefix":"447","rate":0.09},{"prefix":"44","rate":0.01}]}`
    expect ann.put("{draft}/rates", rates).int_at("prefixes") == 3
    expect ann.get("{draft}/rates").body
      == `{"rates":[{"prefix":"44","rate":0.010000},{"prefix":"447","rate":0.090000},{"prefix":"5","rate":1.000000}]}`

    edited = ann.post("{draft}/edits", `{"set":[{"prefix":"447","rate":0.01}],"remove":["5"]}`)
    expect edited.int_at("prefixes") == 2 and edited.int_at("revision") == 3

    expect ann.post("{draft}/prune", "").int_at("revision") == 4
    expect ann.get("{draft}/rates").body == `{"rates":[{"prefix":"44","rate":0.010000}]}`

    expect ann.get("/drafts").text_at("items.0.author") == "analyst:ann"
    expect ann.delete(draft).status() == 204
    expect ann.get(draft).status() == 404
  })
}

test "a bad prefix or rate is refused, and leaves the draft as it was" {
  with_server(() => {
    ann = new_analyst("ann")
    draft = new_draft(ann)
    for prefix in ["", "044", "+44", "-4", "4 4", "4a", "1234567890123456", "9".repeat(30)] {
      expect ann.post("{draft}/edits", `{"set":[{"prefix":"` + prefix + `","rate":1}]}`).status()
        == 400
    }

    for rate in ["-0.01", "0.0000001", "1000000.000001", "null"] {
      expect ann.post("{draft}/edits", `{"set":[{"prefix":"44","rate":` + rate + `}]}`).status()
        == 400
    }

    twice = `{"rates":[{"prefix":"44","rate":1},{"prefix":"44","rate":2}]}`
    expect ann.put("{draft}/rates", twice).text_at("message") == "prefix 44 is given twice"
    set_and_removed = `{"set":[{"prefix":"44","rate":1}],"remove":["44"]}`
    expect ann.post("{draft}/edits", set_and_removed).text_at("error") == "duplicate_prefix"
    unlisted = `{"set":[{"prefix":"44","rate":1}],"remove":["33"]}`
    expect ann.post("{draft}/edits", unlisted).text_at("error") == "unknown_prefix"

    expect ann.get(draft).int_at("revision") == 1 and ann.get(draft).int_at("prefixes") == 0
  })
}

test "edits that arrive together are all kept" {
  with_server(() => {
    analysts = [new_analyst("ann"), new_analyst("bo"), new_analyst("cy")]
    draft = new_draft(analysts[0])
    _ = simulate(only: [], () => tasks.map_index(3, i => {
      analysts[i].post("{draft}/edits", `{"set":[{"prefix":"` + "4{i}" + `","rate":1}]}`)
    }))

    expect analysts[0].get(draft).int_at("prefixes") == 3
  })
}

test "a customer can't see a draft" {
  with_server(() => {
    draft = new_draft(new_analyst("ann"))
    expect new_customer("acme", 7).get("{draft}/rates").status() == 403
  })
}

test "pruning and discarding ignore a body" {
  with_server(() => {
    ann = new_analyst("ann")
    draft = edited_draft(ann, `{"set":[{"prefix":"44","rate":0.05},{"prefix":"447","rate":0.05}]}`)
    body = `{"dry_run": true}`
    pruned = ann.post("{draft}/prune", body)
    expect pruned.status() == 200
    expect pruned.int_at("prefixes") == 1 and pruned.int_at("revision") == 3

    expect ann.call("DELETE", draft, body).status() == 204
    expect ann.get(draft).status() == 404
  })
}

fn draft_titled(title: Str) -> scenarios.Reply {
  manager().post("/drafts", json.object().put("title", title).finish())
}

test "a title has 1 to 200 characters, however many bytes they take" {
  with_server(() => {
    expect draft_titled("é".repeat(200)).status() == 201
    for title in ["é".repeat(201), ""] {
      expect fault(draft_titled(title)) == (400, "bad_request", "title")
    }
  })
}
