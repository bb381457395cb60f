import server/scenarios { day, move_clock }
import ./scenes {
  edited_draft, manager, new_customer, new_draft, publish, publish_edits, rate, set, uk_rates,
  with_server,
}

with scenarios

test "a hidden increase waits for each customer's own notice period, and a decrease doesn't" {
  with_server(() => {
    (acme, zenith) = (new_customer("acme", 7), new_customer("zenith", 30))
    publish_edits(uk_rates)
    move_clock(day * 9)
    publish_edits(`{"set":[{"prefix":"4479","rate":0.05}],"remove":["447"]}`)

    expect rate(acme, "447700900123", "2027-03-17") == "0.010000"
    expect rate(acme, "447700900123", "2027-03-18") == "0.020000"
    expect rate(zenith, "447700900123", "2027-04-09") == "0.010000"
    expect rate(zenith, "447700900123", "2027-04-10") == "0.020000"

    expect rate(zenith, "447912345678", "2027-03-09") == "0.090000"
    expect zenith.get("/customers/zenith/rate?number=447912345678").body
      == `{"number":"447912345678","date":"2027-03-10","rate":0.050000}`
  })
}

test "a new customer starts on the latest sheet, and has no rates before that day" {
  with_server(() => {
    publish_edits(set("44", "1"))
    publish_edits(set("44", "2"))
    move_clock(day)
    acme = new_customer("acme", 7)
    expect rate(acme, "4420", "2027-03-01") == "null"
    expect rate(acme, "4420", "2027-03-02") == "2.000000"
  })
}

test "a lookup takes any real date, and refuses anything else" {
  with_server(() => {
    acme = new_customer("acme", 0)
    publish_edits(set("44", "1"))
    expect rate(acme, "449999999999999", "9999-12-31") == "1.000000"
    expect rate(acme, "4420", "0001-01-01") == "null" and rate(acme, "3312", "2027-03-01") == "null"

    for query in ["", "number=044", "number=44x", "number=44&date=2027-02-30", "number=44&date="] {
      expect acme.get("/customers/acme/rate?{query}").status() == 400
    }

    expect manager().get("/customers/nobody/rate?number=44").status() == 404
  })
}

test "a clock that's set back can't cut a notice period short" {
  with_server(() => {
    _ = new_customer("acme", 7)
    publish_edits(set("44", "1"))
    draft = edited_draft(manager(), set("44", "2"))
    move_clock(day * -3)
    expect publish(draft).text_at("error") == "clock_behind"
    move_clock(day * 3)
    expect publish(draft).status() == 201
  })
}

test "removing a prefix and adding it back at a higher rate doesn't get round the notice period" {
  // The withdrawal is due on March 9, so the last of these is that very day.
  (days_later, last_cheap_day, first_dear_day) =
    each((0, "03-08", "03-09"), (7, "03-15", "03-16"), (8, "03-16", "03-17"))
  with_server(() => {
    acme = new_customer("acme", 7)
    publish_edits(set("44", "0.01"))
    publish_edits(`{"remove":["44"]}`)
    move_clock(day * days_later)
    publish_edits(set("44", "5"))

    expect acme.get("/customers/acme/notices/3").text_at("increases_on") == "2027-{first_dear_day}"
    expect rate(acme, "4420", "2027-{last_cheap_day}") == "0.010000"
    expect rate(acme, "4420", "2027-{first_dear_day}") == "5.000000"
  })
}

test "a clock that's set back is noticed even if only a draft has been saved since" {
  with_server(() => {
    acme = new_customer("acme", 7)
    publish_edits(set("44", "1"))
    move_clock(day * 19)
    draft = edited_draft(manager(), set("44", "2"))
    move_clock(day * -18)
    refusal = publish(draft)
    move_clock(day * 18)

    expect rate(acme, "4420", "2027-03-15") == "1.000000"
    expect refusal.text_at("error") == "clock_behind"
    expect publish(draft).text_at("published_on") == "2027-03-20"
  })
}

test "publishing a pruned sheet changes no price, even while an increase is pending" {
  with_server(() => {
    acme = new_customer("acme", 7)
    publish_edits(uk_rates)
    publish_edits(set("447", "0.02"))
    move_clock(day * 3)
    draft = new_draft(manager())
    expect manager().post("{draft}/prune", "").int_at("prefixes") == 2
    expect publish(draft).status() == 201

    notice = acme.get("/customers/acme/notices/3")
    expect notice.json_at("edits.remove") == `["447"]` and notice.json_at("changes") == "[]"
    expect rate(acme, "4470", "2027-03-08") == "0.010000"
    expect rate(acme, "4470", "2027-03-09") == "0.020000"
  })
}

test "a prefix with all ten below it isn't pruned, and prices the number that's as short" {
  with_server(() => {
    acme = new_customer("acme", 7)
    draft = edited_draft(manager(), set("44", "0.05"))
    for prefix in 440..=449 {
      expect manager().post("{draft}/edits", set("{prefix}", "0.01")).status() == 200
    }

    expect manager().post("{draft}/prune", "").int_at("prefixes") == 11
    expect publish(draft).status() == 201
    expect rate(acme, "44", "2027-03-01") == "0.050000"
    expect rate(acme, "4400", "2027-03-01") == "0.010000"
  })
}
