import server/scenarios
import ./scenes { holder_of, issue_key, manager, new_analyst, new_customer, with_server }

with scenarios

test "a key works until it's revoked, and is shown only once" {
  with_server(() => {
    key = issue_key("analyst", "ann")
    expect holder_of(key).get("/customers").status() == 200
    listed = manager().get("/keys")
    expect listed.text_at("items.0.name") == "ann" and not listed.contains(key.text_at("key"))

    expect manager().delete("/keys/{key.text_at("id")}").status() == 204
    expect holder_of(key).get("/customers").status() == 401
  })
}

test "only a manager issues keys, and never to a manager or an unknown customer" {
  with_server(() => {
    expect new_analyst("ann").post("/keys", `{"role":"analyst","name":"bo"}`).status() == 403
    expect issue_key("manager", "max").status() == 400
    expect issue_key("customer", "nobody").status() == 409
  })
}

test "a customer's terms are shown to them and to staff, and to no other customer" {
  with_server(() => {
    (acme, zenith) = (new_customer("acme", 7), new_customer("zenith", 30))
    expect acme.get("/customers/acme").int_at("notice_days") == 7
    expect new_analyst("ann").get("/customers/acme").int_at("notice_days") == 7
    expect zenith.get("/customers/acme").status() == 404
    expect zenith.get("/customers").status() == 403
  })
}
