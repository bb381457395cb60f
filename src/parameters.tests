import server/scenarios { anonymous }
import ./scenes {
  edited_draft, manager, new_analyst, new_customer, publish_edits, set, with_server,
}

with scenarios

// acme is on 7 days' notice and pays 0.05 for 44. The scene gets a draft that raises it.
fn with_a_rise(scene: fn(Str)) {
  with_server(() => {
    _ = new_customer("acme", 7)
    publish_edits(set("44", "0.05"))
    scene(edited_draft(manager(), set("44", "0.06")))
  })
}

test "a named date that's sent as a parameter publishes nothing" {
  with_a_rise(draft => {
    misplaced = "{draft}/publish?increases_on=2027-04-01"
    refusal = manager().post(misplaced, `{"revision":2}`)
    expect refusal.status() == 400 and refusal.text_at("field") == "increases_on"
    expect manager().get("/sheets").int_at("items.size") == 1
    expect manager().get(draft).int_at("revision") == 2
    expect new_analyst("ann").post(misplaced, `{"revision":2}`).status() == 403

    approval = `{"revision":2,"increases_on":"2027-04-01"}`
    expect manager().post("{draft}/publish", approval).status() == 201
    expect manager().get("/customers/acme/notices/2").text_at("increases_on") == "2027-04-01"
  })
}

test "a misspelled parameter is refused by name" {
  with_a_rise(draft => {
    for (method, path, field) in [
      ("GET", "/customers/acme/deck?dat=2027-04-01&format=csv", "dat"),
      ("GET", "/customers/acme/rate?number=44&on=2027-04-01", "on"),
      ("GET", "/customers/acme/schedule?from=2027-04-01", "from"),
      ("GET", "/customers/acme/notices?limt=1", "limt"),
      ("GET", "{draft}/preview?customer=acme&increase_on=2027-04-01", "increase_on"),
      ("DELETE", "{draft}?dry_run=true", "dry_run"),
    ] {
      refusal = manager().call(method, path, "")
      expect refusal.status() == 400 and refusal.text_at("field") == field
      expect anonymous().call(method, path, "").status() == 401
    }

    expect manager().get(draft).status() == 200
    expect anonymous().get("/healthz?x=1").status() == 200
  })
}
