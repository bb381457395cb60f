import server/scenarios { anonymous, served_routes, stored_rows }
import ./scenes {
  edited_draft, fault, holder_of, issue_key, manager, new_analyst, new_customer, publish_edits, set,
  with_server,
}

with scenarios

// acme is on 7 days' notice and pays 0.05 for 44. The scene gets a draft that raises it.
fn with_a_rise(scene: fn(Str)) {
  with_server(() => {
    _ = new_customer("acme", 7)
    publish_edits(set("44", "0.05"))
    scene(edited_draft(manager(), set("44", "0.06")))
  })
}

test "a named date that's sent as a parameter publishes nothing" {
  with_a_rise(draft => {
    misplaced = "{draft}/publish?increases_on=2027-04-01"
    refusal = manager().post(misplaced, `{"revision":2}`)
    expect refusal.status() == 400 and refusal.text_at("field") == "increases_on"
    expect manager().get("/sheets").int_at("items.size") == 1
    expect manager().get(draft).int_at("revision") == 2
    expect new_analyst("ann").post(misplaced, `{"revision":2}`).status() == 403

    approval = `{"revision":2,"increases_on":"2027-04-01"}`
    expect manager().post("{draft}/publish", approval).status() == 201
    expect manager().get("/customers/acme/notices/2").text_at("increases_on") == "2027-04-01"
  })
}

test "a misspelled parameter is refused by name" {
  with_a_rise(draft => {
    for (method, path, field) in [
      ("GET", "/customers/acme/deck?dat=2027-04-01&format=csv", "dat"),
      ("GET", "/customers/acme/rate?number=44&on=2027-04-01", "on"),
      ("GET", "/customers/acme/schedule?from=2027-04-01", "from"),
      ("GET", "/customers/acme/notices?limt=1", "limt"),
      ("GET", "{draft}/preview?customer=acme&increase_on=2027-04-01", "increase_on"),
      ("DELETE", "{draft}?dry_run=true", "dry_run"),
    ] {
      refusal = manager().call(method, path, "")
      expect refusal.status() == 400 and refusal.text_at("field") == field
      expect anonymous().call(method, path, "").status() == 401
    }

    expect manager().get(draft).status() == 200
    expect anonymous().get("/healthz?x=1").status() == 200
  })
}

// These are from README.md. A route that isn't listed takes no parameter.
fn taken_by(method: Str, pattern: Str) -> List<Text> {
  match "{method} {pattern}" {
    "GET /customers" | "GET /customers/:customer/notices" => ["from", "limit"]
    "GET /drafts" | "GET /keys" | "GET /sheets" => ["from", "limit"]
    "GET /customers/:customer/rate" => ["number", "date"]
    "GET /customers/:customer/deck" => ["date", "format"]
    "GET /customers/:customer/schedule" => ["since", "until", "format"]
    "GET /drafts/:id/preview" => ["customer", "since", "until", "increases_on", "format"]
    else => []
  }
}

// A body that the route would act on.
fn body_for(method: Str, pattern: Str) -> Text {
  match "{method} {pattern}" {
    "POST /customers" => `{"name":"zen","notice_days":0}`
    "PATCH /customers/:customer" => `{"notice_days":30}`
    "POST /keys" => `{"role":"analyst","name":"bo"}`
    "POST /drafts" => `{"title":"More"}`
    "PUT /drafts/:id/rates" => `{"rates":[]}`
    "POST /drafts/:id/edits" => set("5", "1")
    "POST /drafts/:id/publish" => `{"revision":2}`
    else => ""
  }
}

// Every name that some route reads from its query, path or body, and some that none does.
const names: List<Text> = [
  "from", "limit", "number", "date", "format", "since", "until", "customer", "increases_on", "id",
  "version", "revision", "name", "notice_days", "role", "title", "rates", "set", "remove", "Date",
  "date[]", "from.x", "dry run", "é",
]

test "every route refuses just the parameters that it doesn't take, and changes nothing" {
  value = each("=2027-04-01", "=", "")
  with_a_rise(draft => {
    key = issue_key("customer", "acme")
    saved = stored_rows()
    for (method, pattern) in served_routes() {
      if pattern == "/healthz" { continue }
      path = pattern
        .replace("/drafts/:id", draft)
        .replace(":id", key.text_at("id"))
        .replace(":customer", "acme")
        .replace(":version", "1")

      body = body_for(method, pattern)
      for name in names {
        reply = manager().call(method, "{path}?{name.percent_encode()}{value}", body)
        if taken_by(method, pattern).has(name) {
          expect not reply.contains("unknown_parameter")
        } else {
          expect reply.status() == 400 and reply.text_at("field") == name
        }
      }

      // A caller who may not use the route is told just that.
      expect anonymous().call(method, "{path}?x{value}", body).status() == 401
      is_their_own = method == "GET" and pattern.starts_with("/customers/:customer")
      expect holder_of(key).call(method, "{path}?x{value}", body).status()
        == if is_their_own { 400 } else { 403 }
    }

    expect stored_rows() == saved
  })
}

test "of several faults in a query, the first unknown parameter is the one that's named" {
  with_server(() => {
    (acme, zen) = (new_customer("acme", 7), new_customer("zen", 0))
    path = "/customers/acme/deck?date=soon&b=1&a=1"
    expect fault(acme.get(path)) == (400, "unknown_parameter", "b")
    expect zen.get(path).status() == 404
  })
}

test "a parameter that's given twice is refused" {
  with_server(() => {
    refusal = new_customer("acme", 7).get("/customers/acme/deck?date=2027-03-01&date=2027-03-02")
    expect fault(refusal) == (400, "bad_request", "date")
  })
}
