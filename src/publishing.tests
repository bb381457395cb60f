import json
import tasks
import server/scenarios { day, kill, move_clock, start }
import ./scenes {
  earliest_increase, edited_draft, manager, new_analyst, new_customer, new_draft, own, publish,
  publish_edits, rate, set, with_a_mixed_draft, with_server,
}

with scenarios

test "a manager publishes a draft, and the next draft starts from that sheet" {
  with_server(() => {
    ann = new_analyst("ann")
    draft = edited_draft(ann, set("44", "0.01"))
    rates = ann.get("{draft}/rates").body
    for other in [ann, new_customer("acme", 7)] {
      expect other.post("{draft}/publish", `{"revision":2}`).status() == 403
    }

    published = publish(draft)
    expect published.int_at("version") == 1 and published.text_at("published_on") == "2027-03-01"
    expect ann.get("/sheets").text_at("items.0.published_by") == "mia"
    expect ann.get("/sheets/1").body == rates and ann.get("/sheets/2").status() == 404
    expect ann.get(draft).status() == 404
    expect ann.get("{new_draft(ann)}/rates").body == rates
  })
}

test "a draft isn't published if it was edited after the review" {
  with_server(() => {
    ann = new_analyst("ann")
    draft = edited_draft(ann, set("44", "0.01"))
    expect ann.post("{draft}/edits", set("44", "9")).int_at("revision") == 3
    expect manager().post("{draft}/publish", `{"revision":2}`).text_at("error") == "draft_changed"
  })
}

test "a draft with no edits isn't published" {
  with_server(() => {
    expect publish(new_draft(manager())).text_at("error") == "no_edits"
  })
}

test "of two drafts that are published together, one is refused as stale" {
  with_server(() => {
    drafts = [edited_draft(manager(), set("44", "1")), edited_draft(manager(), set("33", "2"))]
    replies = simulate(only: [], () => tasks.map_index(2, i => publish(drafts[i])))
    expect replies.count(reply => reply.status() == 201) == 1
    expect replies.count(reply => reply.contains("stale_draft")) == 1
  })
}

test "a stale draft is carried over by sending its review's edits to a new one" {
  with_server(() => {
    publish_edits(`{"set":[{"prefix":"44","rate":0.05},{"prefix":"447","rate":0.01}]}`)
    stale = edited_draft(manager(), `{"remove":["447"]}`)
    publish_edits(set("33", "0.02"))
    refusal = publish(stale)
    expect refusal.status() == 409 and refusal.text_at("error") == "stale_draft"

    review = manager().get("{stale}/review")
    expect review.int_at("base_version") == 1
    expect review.json_at("edits") == `{"set":[],"remove":["447"]}`

    publish_edits(review.json_at("edits"))
    expect manager().get("/sheets/3").json_at("rates")
      == `[{"prefix":"33","rate":0.020000},{"prefix":"44","rate":0.050000}]`
  })
}

test "an edit that races with publishing is never published unseen" {
  with_server(() => {
    draft = edited_draft(manager(), set("44", "1"))
    calls = [
      manager().new_request("POST", "{draft}/publish", `{"revision":2}`),
      new_analyst("ann").new_request("POST", "{draft}/edits", set("44", "9")),
    ]

    statuses = simulate(only: [], () => tasks.map_index(2, i => calls[i].send().status()))
    expect statuses == [201, 404] or statuses == [409, 200]
    if statuses[0] == 201 {
      expect manager().get("/sheets/1").json_at("rates.0.rate") == "1.000000"
    }
  })
}

test "increases and withdrawals wait for a named date, and decreases don't" {
  restarts = each(false, true)
  with_a_mixed_draft((acme, zen, draft) => {
    expect publish(draft, "2027-04-01").text_at("increases_on") == "2027-04-01"
    if restarts {
      kill()
      start([])
    }

    sheets = manager().get("/sheets")
    expect sheets.json_at("items.0.increases_on") == "null"
    expect sheets.text_at("items.1.increases_on") == "2027-04-01"
    for customer in [acme, zen] {
      told = own(customer, "notices/2")
      expect told.text_at("increases_on") == "2027-04-01" and told.int_at("changes.size") == 3
      for at, change in [
        "44 [447] decrease false 0.030000 2027-03-02",
        "447 [] increase true 0.030000 2027-04-01",
        "5 [] withdrawn false null 2027-04-01",
      ] {
        fields = ["prefix", "except", "kind", "hidden", "new_rate", "effective_on"]
        shown = fields.map(field => told.json_at("changes.{at}.{field}").replace("\"", ""))
        expect shown.join(" ") == change
      }

      expect rate(customer, "4420", "2027-03-02") == "0.030000"
      expect rate(customer, "4477", "2027-03-31") == "0.010000"
      expect rate(customer, "4477", "2027-04-01") == "0.030000"
      expect rate(customer, "55", "2027-03-31") == "0.020000"
      expect rate(customer, "55", "2027-04-01") == "null"
    }
  })
}

test "a later sheet waits for a named date, even if it names an earlier one" {
  named: Str? = each(none, some("2027-03-20"))
  with_a_mixed_draft((acme, zen, draft) => {
    expect publish(draft, "2027-04-01").status() == 201
    move_clock(day * 3)
    for customer in [acme, zen] { expect earliest_increase(customer) == "2027-04-01" }

    reply = publish(edited_draft(manager(), set("44", "0.04")), named)
    expect reply.json_at("increases_on") == json.encode(named)
    for customer in [acme, zen] {
      expect own(customer, "notices/3").text_at("increases_on") == "2027-04-01"
      expect rate(customer, "4420", "2027-03-31") == "0.030000"
      expect rate(customer, "4477", "2027-03-31") == "0.010000"
      for number in ["4420", "4477"] { expect rate(customer, number, "2027-04-01") == "0.040000" }
    }
  })
}

test "two sheets' increases each come on their own named date" {
  with_a_mixed_draft((acme, zen, draft) => {
    expect publish(draft, "2027-04-01").status() == 201
    move_clock(day * 3)
    publish_edits(set("44", "0.04"), "2027-05-01")
    for customer in [acme, zen] {
      days = ["2027-03-31", "2027-04-01", "2027-04-30", "2027-05-01"]
      expect days.map(date => rate(customer, "4477", date))
        == ["0.010000", "0.030000", "0.030000", "0.040000"]
    }
  })
}

test "a named date on a sheet with no increase holds back later increases, but not earlier ones" {
  with_server(() => {
    acme = new_customer("acme", 7)
    publish_edits(`{"set":[{"prefix":"44","rate":0.05},{"prefix":"5","rate":0.02}]}`)
    publish_edits(set("44", "0.06"))
    publish_edits(set("5", "0.01"), "2027-04-01")
    publish_edits(set("44", "0.07"))

    expect rate(acme, "5", "2027-03-01") == "0.010000"
    days = ["2027-03-08", "2027-03-09", "2027-03-31", "2027-04-01"]
    expect days.map(date => rate(acme, "44", date))
      == ["0.050000", "0.060000", "0.060000", "0.070000"]
    expect own(acme, "schedule?since=2027-03-02&format=csv").body.lines() == [
      "effective_on,action,prefix,rate",
      "2027-03-09,set,44,0.060000",
      "2027-04-01,set,44,0.070000",
    ]
  })
}

test "a named date doesn't affect a customer who's added afterwards" {
  with_a_mixed_draft((_, _, draft) => {
    expect publish(draft, "2027-04-01").status() == 201
    move_clock(day * 2)
    late = new_customer("late", 7)
    expect own(late, "deck").json_at("rates") == `[{"prefix":"44","rate":0.030000}]`
    expect earliest_increase(late) == "2027-03-12"

    publish_edits(set("44", "0.04"))
    expect rate(late, "4420", "2027-03-12") == "0.040000"
  })
}

test "a named date doesn't cut a notice period short" {
  with_a_mixed_draft((acme, zen, draft) => {
    expect publish(draft, "2027-03-03").text_at("increases_on") == "2027-03-03"
    expect own(zen, "notices/2").text_at("increases_on") == "2027-03-03"
    expect own(acme, "notices/2").text_at("increases_on") == "2027-03-10"
    expect rate(acme, "4477", "2027-03-09") == "0.010000"
  })
}

test "new terms don't lift a named date" {
  with_a_mixed_draft((acme, _, draft) => {
    expect publish(draft, "2027-04-01").status() == 201
    expect manager().patch("/customers/acme", `{"notice_days":0}`).status() == 200
    publish_edits(set("44", "0.04"))
    expect rate(acme, "4477", "2027-03-31") == "0.010000"
  })
}

test "a named date is a date, and 1 to 120 days ahead" {
  with_a_mixed_draft((acme, _, draft) => {
    paths = [draft, "/sheets", "/customers"]
    before = paths.map(path => manager().get(path).body)
    for date in [
      "2027-03-02", "2027-07-01", "2027-02-30", "2027-03-01", "", "2027-04-01T00:00:00Z",
    ] {
      expect publish(draft, date).status() == 400
    }

    for (path, body) in [
      (draft, `{"revision":2,"increases_on":20910}`),
      ("/drafts/unknown", `{"revision":2,"increases_on":"2027-03-02"}`),
    ] {
      expect manager().post("{path}/publish", body).status() == 400
    }

    expect paths.map(path => manager().get(path).body) == before
    expect publish(draft, "2027-06-30").status() == 201
    expect earliest_increase(acme) == "2027-06-30"
  })
}

test "a null date is the same as none" {
  with_a_mixed_draft((acme, _, draft) => {
    reply = manager().post("{draft}/publish", `{"revision":2,"increases_on":null}`)
    expect reply.json_at("increases_on") == "null"
    expect own(acme, "notices/2").text_at("increases_on") == "2027-03-10"
  })
}
