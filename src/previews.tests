import tasks
import server/scenarios { day, move_clock }
import ./scenes {
  edited_draft, manager, new_analyst, new_customer, new_draft, outline, publish, publish_edits, set,
  with_a_mixed_draft, with_server,
}

with scenarios

test "a preview shows the increase that a review calls a new destination" {
  with_server(() => {
    (acme, ann) = (new_customer("acme", 7), new_analyst("ann"))
    publish_edits(set("44", "0.01"))
    move_clock(day)
    publish_edits(`{"remove":["44"]}`)
    move_clock(day * 6)
    draft = edited_draft(ann, set("44", "5"))
    expect ann.get("{draft}/review").text_at("changes.0.kind") == "new_destination"

    shown = ann.get("{draft}/preview?customer=acme")
    expect shown.int_at("revision") == 2 and shown.int_at("version") == 3
    expect outline(shown) == ["2027-03-16: 44 increase 0.01 to 5"]
    expect outline(ann.get("{draft}/preview?customer=acme&since=2027-03-01&until=2027-03-15"))
      == ["2027-03-01: 44 new_destination none to 0.01"]

    before = acme.get("/customers/acme/schedule")
    expect before.int_at("version") == 2
    expect outline(before) == ["2027-03-10: 44 withdrawn 0.01 to none"]

    expect publish(draft).status() == 201
    after = acme.get("/customers/acme/schedule")
    expect after.int_at("version") == 3 and after.json_at("steps") == shown.json_at("steps")
  })
}

test "a preview with a named date is the schedule that publishing with it gives" {
  with_a_mixed_draft((acme, _, draft) => {
    path = "{draft}/preview?customer=acme"
    shown = manager().get("{path}&increases_on=2027-04-01")
    expect shown.int_at("version") == 2
    expect outline(shown) == [
      "2027-03-02: 44 decrease 0.05 to 0.03",
      "2027-04-01: 447 increase 0.01 to 0.03, 5 withdrawn 0.02 to none",
    ]

    expect shown.json_at("steps.0.edits") == `{"set":[{"prefix":"44","rate":0.030000}],"remove":[]}`
    expect shown.json_at("steps.1.edits") == `{"set":[],"remove":["447","5"]}`

    // With no date, or one in the notice period, the increases come when that period ends.
    for rest in ["", "&increases_on=2027-03-03"] {
      expect manager().get(path + rest).text_at("steps.1.date") == "2027-03-10"
    }

    expect publish(draft, "2027-04-01").status() == 201
    expect acme.get("/customers/acme/schedule").json_at("steps") == shown.json_at("steps")
  })
}

test "a preview's named date has the limits that publishing has" {
  with_a_mixed_draft((_, _, draft) => {
    for date in ["2027-03-02", "2027-07-01", "2027-02-30", ""] {
      for path in [draft, "/drafts/unknown"] {
        expect manager().get("{path}/preview?customer=acme&increases_on={date}").status() == 400
      }
    }

    expect manager().get("{draft}/preview?customer=acme&increases_on=2027-06-30").status() == 200
  })
}

test "a preview is refused as publishing would be" {
  with_server(() => {
    _ = new_customer("acme", 7)
    (stale, stale_and_unedited) = (edited_draft(manager(), set("33", "1")), new_draft(manager()))
    publish_edits(set("44", "1"))
    (unedited, ready) = (new_draft(manager()), edited_draft(manager(), set("44", "2")))
    for (draft, code) in [
      (stale, "stale_draft"),
      (stale_and_unedited, "stale_draft"),
      (unedited, "no_edits"),
      (ready, "clock_behind"),
    ] {
      if code == "clock_behind" { move_clock(day * -1) }
      for reply in [manager().get("{draft}/preview?customer=acme"), publish(draft)] {
        expect reply.status() == 409 and reply.text_at("error") == code
      }
    }
  })
}

test "a preview is for staff, and needs a draft, a customer and good dates" {
  with_server(() => {
    zen = new_customer("zen", 0)
    draft = edited_draft(manager(), set("44", "1"))
    for (path, status) in [
      ("{draft}/preview?customer=zen", 200),
      ("{draft}/preview?customer=zen&format=json", 200),
      ("/drafts/unknown/preview?customer=zen", 404),
      ("{draft}/preview?customer=Nobody", 404),
      ("{new_draft(manager())}/preview?customer=nobody", 404),
      ("{draft}/preview", 400),
      ("{draft}/preview?customer=", 400),
      ("{draft}/preview?customer=zen&since=2027-02-30", 400),
      ("{draft}/preview?customer=zen&since=2027-03-04&until=2027-03-03", 400),
      ("{draft}/preview?customer=zen&format=xml", 400),
    ] {
      expect manager().get(path).status() == status
      expect zen.get(path).status() == 403
    }
  })
}

test "a preview and a schedule that race with publishing see all of it or none" {
  with_server(() => {
    acme = new_customer("acme", 7)
    publish_edits(set("44", "1"))
    draft = edited_draft(manager(), set("44", "2"))
    before = acme.get("/customers/acme/schedule")
    calls = [
      manager().new_request("POST", "{draft}/publish", `{"revision":2}`),
      new_analyst("ann").new_request("GET", "{draft}/preview?customer=acme", ""),
      acme.new_request("GET", "/customers/acme/schedule", ""),
    ]

    replies = simulate(only: [], () => tasks.map_index(3, i => calls[i].send()))
    after = acme.get("/customers/acme/schedule")
    expect replies[0].status() == 201
    expect replies[1].status() == 404 or replies[1].json_at("steps") == after.json_at("steps")
    expect replies[2].body == before.body or replies[2].body == after.body
  })
}
