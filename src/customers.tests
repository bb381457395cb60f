import server/scenarios { anonymous, kill, start }
import ./scenes { add_customer, manager, new_customer, publish_edits, rate, set, with_server }

with scenarios

test "a manager adds a customer, who outlasts a crash" {
  with_server(() => {
    expect anonymous().post("/customers", `{"name":"acme","notice_days":7}`).status() == 401
    expect add_customer("acme", 7).body
      == `{"name":"acme","notice_days":7,"earliest_increase_on":"2027-03-09"}`

    kill()
    start([])
    expect add_customer("acme", 30).status() == 409
  })
}

test "a customer needs a plain name and a notice period in range" {
  with_server(() => {
    for name in ["", "Acme", "a/b", "a".repeat(65)] { expect add_customer(name, 7).status() == 400 }
    for days in [-1, 3_651] { expect add_customer("acme", days).status() == 400 }
  })
}

test "cutting a notice period just before publishing doesn't raise a price early" {
  with_server(() => {
    acme = new_customer("acme", 30)
    publish_edits(set("44", "1"))
    expect acme.patch("/customers/acme", `{"notice_days":90}`).status() == 403
    expect manager().patch("/customers/acme", `{"notice_days":0}`).body
      == `{"name":"acme","notice_days":0,"earliest_increase_on":"2027-04-01"}`

    publish_edits(set("44", "2"))
    expect rate(acme, "4420", "2027-03-31") == "1.000000"
    expect rate(acme, "4420", "2027-04-01") == "2.000000"
  })
}

test "the longest notice period is kept in full, whether it's agreed at first or later" {
  is_agreed_later = each(false, true)
  with_server(() => {
    acme = new_customer("acme", if is_agreed_later { 0 } else { 3_650 })
    if is_agreed_later {
      expect manager().patch("/customers/acme", `{"notice_days":3650}`).status() == 200
    }

    publish_edits(set("44", "1"))
    publish_edits(set("44", "2"))
    expect rate(acme, "4420", "2037-02-26") == "1.000000"
    expect rate(acme, "4420", "2037-02-27") == "2.000000"
  })
}
