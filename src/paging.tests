import server/scenarios
import ./scenes {
  add_customer, fault, manager, new_customer, new_draft, publish_edits, set, with_server,
}

with scenarios

test "following `next` gives each item of a list once, in order" {
  list = each("/customers", "/customers/acme/notices", "/drafts", "/keys", "/sheets")
  with_server(() => {
    // The other customers' notices are on either side of acme's.
    for name in ["acm", "acme", "acme2"] { _ = new_customer(name, 7) }
    for rate in ["1", "2", "3"] {
      publish_edits(set("44", rate))
      _ = new_draft(manager())
    }

    whole = manager().get(list)
    expect whole.int_at("items.size") == 3 and whole.json_at("next") == "null"

    first = manager().get("{list}?limit=2")
    expect first.json_at("items") == "[{whole.json_at("items.0")},{whole.json_at("items.1")}]"

    last = manager().get("{list}?limit=2&from={first.text_at("next")}")
    expect last.json_at("items") == "[{whole.json_at("items.2")}]"
      and last.json_at("next") == "null"
  })
}

test "another customer's cursor shows none of their notices" {
  with_server(() => {
    (acm, acme) = (new_customer("acm", 30), new_customer("acme", 7))
    for rate in ["1", "2"] { publish_edits(set("44", rate)) }
    theirs = acm.get("/customers/acm/notices?limit=1")
    reply = acme.get("/customers/acme/notices?from={theirs.text_at("next")}")
    expect not reply.contains(theirs.text_at("items.0.increases_on"))
  })
}

test "a page has 50 items unless 1 to 200 are asked for, and a junk cursor gives the first" {
  with_server(() => {
    for i in 0..51 { expect add_customer("customer-{i}", 7).status() == 201 }

    first = manager().get("/customers")
    expect first.int_at("items.size") == 50 and first.json_at("next") != "null"
    expect manager().get("/customers?from=junk").body == first.body

    whole = manager().get("/customers?limit=200")
    expect whole.int_at("items.size") == 51 and whole.json_at("next") == "null"
    for limit in [0, 201] {
      expect fault(manager().get("/customers?limit={limit}")) == (400, "bad_request", "limit")
    }
  })
}
