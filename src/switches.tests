import server/scenarios { anonymous, day, move_clock, Reply, TestClient }
import ./scenes { manager, new_analyst, new_customer, publish_edits, set, with_server }

with scenarios

fn own(customer: TestClient, rest: Str) -> Reply {
  customer.get("/customers/{customer.name}/{rest}")
}

// This ends on March 9.
fn soften_an_increase() {
  publish_edits(set("44", "0.01"))
  move_clock(day)
  publish_edits(set("44", "0.05"))
  move_clock(day * 7)
  publish_edits(set("44", "0.03"))
}

// This ends on March 2.
fn lower_44_and_raise_two_of_its_ranges() {
  publish_edits(
    `{"set":[{"prefix":"44","rate":0.05},{"prefix":"447","rate":0.01},{"prefix":"5","rate":0.02}]}`
  )
  move_clock(day)
  publish_edits(
    `{"set":[{"prefix":"44","rate":0.03},{"prefix":"4420","rate":0.08},{"prefix":"51","rate":0.02}],"remove":["447"]}`
  )
}

test "a deck has a softened increase from the first increase's date" {
  with_server(() => {
    acme = new_customer("acme", 30)
    soften_an_increase()
    expect own(acme, "deck?date=2027-04-01").body
      == `{"date":"2027-04-01","version":3,"rates":[{"prefix":"44","rate":0.010000}]}`
    expect own(acme, "deck?date=2027-04-02").json_at("rates") == `[{"prefix":"44","rate":0.030000}]`
  })
}

test "a deck may hold a row that no sheet has, and leaves out a redundant one" {
  with_server(() => {
    acme = new_customer("acme", 7)
    lower_44_and_raise_two_of_its_ranges()
    expect own(acme, "deck").body
      == `{"date":"2027-03-02","version":2,"rates":[{"prefix":"44","rate":0.030000},{"prefix":"4420","rate":0.050000},{"prefix":"447","rate":0.010000},{"prefix":"5","rate":0.020000}]}`
  })
}

test "a late joiner has no rates until the day that they join" {
  with_server(() => {
    lower_44_and_raise_two_of_its_ranges()
    move_clock(day * 2)
    late = new_customer("late", 7)
    rows = `[{"prefix":"44","rate":0.030000},{"prefix":"4420","rate":0.080000},{"prefix":"5","rate":0.020000}]`
    expect own(late, "deck?date=2027-03-03").body == `{"date":"2027-03-03","version":2,"rates":[]}`
    expect own(late, "deck?date=2027-03-04").json_at("rates") == rows
  })
}

test "before any sheet, the version is 0" {
  with_server(() => {
    acme = new_customer("acme", 7)
    expect own(acme, "deck").body == `{"date":"2027-03-01","version":0,"rates":[]}`
  })
}

test "any real date can be asked for, and a bad query is refused" {
  with_server(() => {
    acme = new_customer("acme", 7)
    publish_edits(set("44", "1"))
    expect own(acme, "deck?date=0000-01-01").int_at("rates.size") == 0
    expect own(acme, "deck?date=9999-12-31").int_at("rates.size") == 1
    for rest in ["deck?date=2027-02-30", "deck?date="] { expect own(acme, rest).status() == 400 }
  })
}

test "only that customer and staff may ask" {
  with_server(() => {
    (acme, zen, ann) = (new_customer("acme", 7), new_customer("zen", 0), new_analyst("ann"))
    for rest in ["deck"] {
      statuses = [acme, ann, manager(), zen, anonymous()].map(
        client => client.get("/customers/acme/{rest}").status()
      )
      expect statuses == [200, 200, 200, 404, 401]
      expect ann.get("/customers/nobody/{rest}").status() == 404
    }
  })
}
