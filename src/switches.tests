import server/scenarios { anonymous, day, move_clock }
import ./scenes {
  manager, new_analyst, new_customer, outline, own, publish_edits, set, with_server,
}

with scenarios

// This ends on March 9.
fn soften_an_increase() {
  publish_edits(set("44", "0.01"))
  move_clock(day)
  publish_edits(set("44", "0.05"))
  move_clock(day * 7)
  publish_edits(set("44", "0.03"))
}

// This ends on March 2.
fn lower_44_and_raise_two_of_its_ranges() {
  publish_edits(
    `{"set":[{"prefix":"44","rate":0.05},{"prefix":"447","rate":0.01},{"prefix":"5","rate":0.02}]}`
  )
  move_clock(day)
  publish_edits(
    `{"set":[{"prefix":"44","rate":0.03},{"prefix":"4420","rate":0.08},{"prefix":"51","rate":0.02}],"remove":["447"]}`
  )
}

test "a deck has a softened increase from the first increase's date" {
  with_server(() => {
    acme = new_customer("acme", 30)
    soften_an_increase()
    expect own(acme, "deck?date=2027-04-01").body
      == `{"date":"2027-04-01","version":3,"rates":[{"prefix":"44","rate":0.010000}]}`
    expect own(acme, "deck?date=2027-04-02").json_at("rates") == `[{"prefix":"44","rate":0.030000}]`
  })
}

test "a deck may hold a row that no sheet has, and leaves out a redundant one" {
  with_server(() => {
    acme = new_customer("acme", 7)
    lower_44_and_raise_two_of_its_ranges()
    expect own(acme, "deck").body
      == `{"date":"2027-03-02","version":2,"rates":[{"prefix":"44","rate":0.030000},{"prefix":"4420","rate":0.050000},{"prefix":"447","rate":0.010000},{"prefix":"5","rate":0.020000}]}`
  })
}

test "a softened increase is a decrease only for a customer who had begun to pay it" {
  with_server(() => {
    (acme, zen) = (new_customer("acme", 30), new_customer("zen", 0))
    soften_an_increase()
    expect own(acme, "schedule").body
      == `{"version":3,"steps":[{"date":"2027-04-02","edits":{"set":[{"prefix":"44","rate":0.030000}],"remove":[]},"changes":[{"prefix":"44","except":[],"old_rate":0.010000,"new_rate":0.030000,"kind":"increase","cause":"repriced","hidden":false}]}]}`
    expect outline(own(zen, "schedule")) == ["2027-03-09: 44 decrease 0.05 to 0.03"]
  })
}

test "a schedule can cover past days, and includes both of its dates" {
  with_server(() => {
    zen = new_customer("zen", 0)
    soften_an_increase()
    expect outline(own(zen, "schedule?since=2027-03-01")) == [
      "2027-03-01: 44 new_destination none to 0.01",
      "2027-03-03: 44 increase 0.01 to 0.05",
      "2027-03-09: 44 decrease 0.05 to 0.03",
    ]

    expect outline(own(zen, "schedule?since=2027-03-03&until=2027-03-03"))
      == ["2027-03-03: 44 increase 0.01 to 0.05"]
    expect outline(own(zen, "schedule?since=2027-03-04&until=2027-03-08")).is_empty()
    expect own(zen, "schedule?since=2027-03-04&until=2027-03-03").status() == 400
  })
}

test "a schedule's changes are between decks, and not between sheets" {
  with_server(() => {
    acme = new_customer("acme", 7)
    lower_44_and_raise_two_of_its_ranges()
    reply = own(acme, "schedule")
    expect reply.int_at("steps.size") == 2
    expect reply.json_at("steps.0.changes")
      == `[{"prefix":"44","except":["4420","447"],"old_rate":0.050000,"new_rate":0.030000,"kind":"decrease","cause":"repriced","hidden":false}]`
    expect reply.json_at("steps.1.changes")
      == `[{"prefix":"4420","except":[],"old_rate":0.050000,"new_rate":0.080000,"kind":"increase","cause":"repriced","hidden":false},{"prefix":"447","except":[],"old_rate":0.010000,"new_rate":0.030000,"kind":"increase","cause":"prefix_removed","hidden":true}]`
  })
}

fn crlf(lines: [Str]) -> Text { lines.join("\r\n") + "\r\n" }

test "a deck and a schedule can be sent as CSV" {
  with_server(() => {
    acme = new_customer("acme", 7)
    lower_44_and_raise_two_of_its_ranges()
    expect own(acme, "deck?format=csv").body
      == crlf(["prefix,rate", "44,0.030000", "4420,0.050000", "447,0.010000", "5,0.020000"])
    expect own(acme, "schedule?format=csv").body == crlf([
      "effective_on,action,prefix,rate",
      "2027-03-02,set,44,0.030000",
      "2027-03-02,set,4420,0.050000",
      "2027-03-10,set,4420,0.080000",
      "2027-03-10,remove,447,",
    ])

    for route in ["deck", "schedule"] {
      expect own(acme, "{route}?format=csv").header("content-type") == "text/csv"
      expect own(acme, "{route}?format=json").body == own(acme, route).body
    }
  })
}

test "a day's CSV lines are in the deck's order, whether they set or remove" {
  with_server(() => {
    zen = new_customer("zen", 0)
    publish_edits(
      `{"set":[{"prefix":"44","rate":1},{"prefix":"447","rate":2},{"prefix":"5","rate":2}]}`
    )
    move_clock(day)
    publish_edits(`{"set":[{"prefix":"4420","rate":0},{"prefix":"5","rate":1}],"remove":["447"]}`)
    expect own(zen, "schedule?format=csv").body.lines()[1..]
      == ["2027-03-02,set,4420,0.000000", "2027-03-02,remove,447,", "2027-03-02,set,5,1.000000"]
  })
}

test "an increase that's taken back has no step" {
  with_server(() => {
    acme = new_customer("acme", 7)
    publish_edits(set("44", "0.01"))
    for rate in ["0.05", "0.01"] {
      move_clock(day)
      publish_edits(set("44", rate))
    }

    expect own(acme, "schedule").body == `{"version":3,"steps":[]}`
  })
}

test "a sheet that's published later today can change today's deck, and take away its step" {
  with_server(() => {
    zen = new_customer("zen", 0)
    publish_edits(set("44", "1"))
    publish_edits(set("44", "2"))
    move_clock(day)
    expect outline(own(zen, "schedule")) == ["2027-03-02: 44 increase 1 to 2"]

    publish_edits(set("44", "1"))
    expect own(zen, "schedule").body == `{"version":3,"steps":[]}`
    expect own(zen, "deck").json_at("rates.0.rate") == "1.000000"
  })
}

test "a late joiner has no rates until the day that they join" {
  with_server(() => {
    lower_44_and_raise_two_of_its_ranges()
    move_clock(day * 2)
    late = new_customer("late", 7)
    rows = `[{"prefix":"44","rate":0.030000},{"prefix":"4420","rate":0.080000},{"prefix":"5","rate":0.020000}]`
    expect own(late, "deck?date=2027-03-03").body == `{"date":"2027-03-03","version":2,"rates":[]}`
    expect own(late, "deck?date=2027-03-03&format=csv").body == "prefix,rate\r\n"
    expect own(late, "deck?date=2027-03-04").json_at("rates") == rows

    reply = own(late, "schedule")
    expect reply.int_at("steps.size") == 1 and reply.text_at("steps.0.date") == "2027-03-04"
    expect reply.json_at("steps.0.edits.set") == rows
  })
}

test "before any sheet, the version is 0" {
  with_server(() => {
    acme = new_customer("acme", 7)
    expect own(acme, "deck").body == `{"date":"2027-03-01","version":0,"rates":[]}`
    expect own(acme, "schedule").body == `{"version":0,"steps":[]}`
    expect own(acme, "schedule?format=csv").body == "effective_on,action,prefix,rate\r\n"
  })
}

test "any real date can be asked for, and a bad query is refused" {
  with_server(() => {
    acme = new_customer("acme", 7)
    publish_edits(set("44", "1"))
    expect own(acme, "deck?date=0000-01-01").int_at("rates.size") == 0
    expect own(acme, "deck?date=9999-12-31").int_at("rates.size") == 1
    expect own(acme, "schedule?since=0000-01-01&until=9999-12-31").int_at("steps.size") == 1
    expect own(acme, "schedule?since=9999-12-31").int_at("steps.size") == 0
    for rest in [
      "deck?date=2027-02-30", "deck?date=", "schedule?since=2027-02-30", "schedule?until=soon",
      "schedule?since=", "schedule?until=2027-02-28", "deck?format=xml", "schedule?format=xml",
      "deck?format=",
    ] {
      expect own(acme, rest).status() == 400
    }
  })
}

test "only that customer and staff may ask" {
  with_server(() => {
    (acme, zen, ann) = (new_customer("acme", 7), new_customer("zen", 0), new_analyst("ann"))
    for rest in ["deck", "schedule", "deck?format=csv", "schedule?format=csv"] {
      statuses = [acme, ann, manager(), zen, anonymous()].map(
        client => client.get("/customers/acme/{rest}").status()
      )
      expect statuses == [200, 200, 200, 404, 401]
      expect ann.get("/customers/nobody/{rest}").status() == 404
    }
  })
}
