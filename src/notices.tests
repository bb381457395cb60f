import server/scenarios { day, move_clock }
import ./scenes { new_customer, publish_edits, rate, set, uk_rates, with_server }

with scenarios

test "a notice has the edits, and dates each change by the customer's own notice period" {
  with_server(() => {
    (acme, zenith) = (new_customer("acme", 7), new_customer("zenith", 30))
    publish_edits(uk_rates)
    move_clock(day * 9)
    wanted = `{"set":[{"prefix":"4479","rate":0.050000}],"remove":["447"]}`
    publish_edits(wanted)

    expect acme.get("/customers/acme/notices").json_at("items.1")
      == `{"version":2,"issued_on":"2027-03-10","increases_on":"2027-03-18"}`
    notice = acme.get("/customers/acme/notices/2")
    expect notice.int_at("previous_version") == 1 and notice.json_at("edits") == wanted
    expect notice.json_at("changes.0")
      == `{"prefix":"447","except":["4479"],"old_rate":0.010000,"new_rate":0.020000,"kind":"increase","cause":"prefix_removed","hidden":true,"effective_on":"2027-03-18"}`
    expect notice.text_at("changes.1.effective_on") == "2027-03-10"
    expect zenith.get("/customers/zenith/notices/2").text_at("changes.0.effective_on")
      == "2027-04-10"
  })
}

test "a withdrawal is dated as an increase is" {
  with_server(() => {
    acme = new_customer("acme", 7)
    publish_edits(set("44", "1"))
    publish_edits(`{"remove":["44"]}`)
    expect acme.get("/customers/acme/notices/2").json_at("changes.0")
      == `{"prefix":"44","except":[],"old_rate":1.000000,"new_rate":null,"kind":"withdrawn","cause":"prefix_removed","hidden":false,"effective_on":"2027-03-09"}`
  })
}

test "a decrease that trims a pending increase is a ceiling until that increase's date" {
  with_server(() => {
    acme = new_customer("acme", 7)
    publish_edits(set("44", "10"))
    publish_edits(set("44", "20"))
    move_clock(day * 3)
    publish_edits(set("44", "15"))

    expect acme.get("/customers/acme/notices/2").text_at("changes.0.effective_on") == "2027-03-09"
    expect acme.get("/customers/acme/notices/3").json_at("changes.0")
      == `{"prefix":"44","except":[],"old_rate":20.000000,"new_rate":15.000000,"kind":"decrease","cause":"repriced","hidden":false,"effective_on":"2027-03-04"}`
    expect rate(acme, "4420", "2027-03-08") == "10.000000"
    expect rate(acme, "4420", "2027-03-09") == "15.000000"
  })
}

test "a late customer's first notice has the whole sheet, and they can't read earlier ones" {
  with_server(() => {
    publish_edits(set("44", "1"))
    publish_edits(set("33", "2"))
    acme = new_customer("acme", 7)

    notice = acme.get("/customers/acme/notices/2")
    expect notice.int_at("previous_version") == 0 and notice.int_at("edits.set.size") == 2
    expect notice.json_at("edits.set")
      == acme.get("/customers/acme/notices/2/sheet").json_at("rates")
    for path in ["0", "0/sheet", "1", "1/sheet", "3", "-9223372036854775808"] {
      expect acme.get("/customers/acme/notices/{path}").status() == 404
    }
  })
}

test "a customer can't read another's notices or rates" {
  with_server(() => {
    (acme, zenith) = (new_customer("acme", 7), new_customer("zenith", 30))
    publish_edits(set("44", "1"))
    for path in ["notices", "notices/1", "notices/1/sheet", "rate?number=44"] {
      expect acme.get("/customers/acme/{path}").status() == 200
      expect zenith.get("/customers/acme/{path}").status() == 404
    }
  })
}
