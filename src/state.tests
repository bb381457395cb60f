// These tests break each rule in `State.rules` on purpose. The routes never do, so nothing else
// would notice if a rule were weakened or removed.

const today = 100

fn publication() -> Publication {
  Publication {
    title: "Rates",
    author: "ann",
    published_by: "mia",
    published_on: today,
    sheet: Frozen.of(Sheet()),
    approved: Approved { draft_id: "d", revision: 1 },
  }
}

fn draft(revision: Int) -> Draft {
  Draft { title: "Rates", author: "ann", base_version: 1, revision, sheet: Frozen.of(Sheet()) }
}

// This has one sheet, a draft, a stale draft, and a customer on 7 days' notice whose last notice
// period ends in 20 days.
fn starting_state() -> State {
  var before = State { latest_day: today }
  before.publications.insert(1, publication())
  before.drafts.insert("d", draft(1))
  before.drafts.insert("stale", Draft { ..draft(1), base_version: 0 })
  before.customers.insert("acme", Terms { notice_days: 7 })
  before.notices.insert(("acme", 1), Notice { issued_on: today - 10, increases_on: today + 20 })
  before
}

// Returns what the rules say of this edit, which is "" if they allow it.
fn objection_from(before: State, role: Int, make_edit: fn(edit State)) -> Text {
  var after = copy before, tx = saved_state.fake_tx("someone", Moment.epoch() + 24h * today, role)
  make_edit(edit after)
  saved_state.run_rules(before, after, edit tx)
  if tx.broken_rule is some(broken) { "{broken.text()}" } else { "" }
}

fn objection(role: Int, make_edit: fn(edit State)) -> Text {
  objection_from(starting_state(), role, make_edit)
}

fn publish(edit state: State, issued_on: Day, increases_on: Day) {
  state.publications.insert(2, publication())
  state.notices.insert(("acme", 2), Notice { issued_on, increases_on })
}

test "each table can only be changed by its role" {
  analyst = access.analyst_role
  expect objection(analyst, state => publish(edit state, today, today + 20))
    == "only a manager publishes"
  expect objection(analyst, state => state.customers.put("acme", Terms { notice_days: 8 }))
    == "only a manager sets a customer's terms"
  expect objection(analyst, state => state.keys.insert("k", ApiKey {
    hash: "h",
    role: :analyst,
    name: "bo",
  })) == "only a manager issues or revokes a key"

  expect objection(access.customer_role, state => state.drafts.remove("d"))
    == "only staff change a draft"
}

fn to_manager(make_edit: fn(edit State)) -> Text { objection(access.manager_role, make_edit) }

test "what's published stays as it is" {
  renamed = Publication { ..publication(), title: "Other" }
  expect to_manager(state => state.publications.put(1, renamed))
    == "a published sheet never changes"
  expect to_manager(state => state.notices.remove(("acme", 1))) == "a notice never changes"
}

fn to_publishing(version: Int, published: Publication) -> Text {
  to_manager(state => state.publications.insert(version, published))
}

fn approving(draft_id: Text, revision: Int) -> Publication {
  Publication { ..publication(), approved: Approved { draft_id, revision } }
}

const other_sheet: Sheet = Map.of_pairs([(44, 1)])

test "only the reviewed revision of a draft is published" {
  unreviewed = "what's published is the revision that was reviewed"
  expect to_publishing(2, approving("d", 2)) == unreviewed
  expect to_publishing(2, approving("unknown", 1)) == unreviewed
  expect to_publishing(2, Publication { ..publication(), approved: none }) == unreviewed
  expect to_publishing(2, Publication { ..publication(), sheet: Frozen.of(other_sheet) })
    == unreviewed
}

test "a stale draft isn't published, and no version is skipped" {
  out_of_turn = "a sheet comes next after the one that its draft began from"
  expect to_publishing(2, approving("stale", 1)) == out_of_turn
  expect to_publishing(3, publication()) == out_of_turn
}

test "a draft can't claim a base that it didn't begin from" {
  false_base = "a draft begins as the latest sheet, and keeps that base"
  expect to_manager(state => state.drafts.put("stale", draft(2))) == false_base
  expect to_manager(state => state.drafts.insert("e", Draft { ..draft(1), base_version: 2 }))
    == false_base
  expect to_manager(state => state.drafts.insert("e", Draft {
    ..draft(1),
    sheet: Frozen.of(other_sheet),
  })) == false_base
}

test "a notice is dated today, lasts the whole period, and doesn't overtake an earlier one" {
  too_short = "a notice gives the customer's whole notice period"
  expect to_manager(state => publish(edit state, today, today + 20)) == ""
  expect to_manager(state => publish(edit state, today - 1, today + 20))
    == "a new sheet or notice has today's date"
  expect to_manager(state => publish(edit state, today, today + 7)) == too_short
  expect to_manager(state => publish(edit state, today, today + 8))
    == "a customer's notice periods begin and end in order"
}

test "nothing is dated before an earlier change" {
  (manager, out_of_order) =
    (access.manager_role, "sheets, terms and notices are saved in date order")
  var ahead = starting_state()
  ahead.latest_day = today + 1
  expect objection_from(ahead, manager, state => publish(edit state, today, today + 20))
    == out_of_order
  expect objection_from(ahead, manager, state => state.customers.put("acme", Terms {
    notice_days: 8,
  })) == out_of_order

  expect objection_from(
    ahead,
    manager,
    state => state.notify("zenith", Terms { notice_days: 7 }, today),
  ) == out_of_order
  expect objection_from(ahead, manager, state => state.drafts.remove("d")) == ""

  // The store records the day before the rules run, so a change only breaks this by picking
  // another.
  unrecorded = "the latest day of any change is recorded"
  var behind = starting_state()
  behind.latest_day = today - 1
  expect objection_from(behind, manager, state => publish(edit state, today, today + 20)) == ""
  expect objection_from(behind, manager, state => state.drafts.remove("d")) == ""
  expect objection_from(behind, manager, state => state.latest_day = today + 1) == unrecorded
  expect objection_from(ahead, manager, state => state.latest_day = today) == unrecorded

  expect to_publishing(2, Publication { ..publication(), published_on: today - 1 })
    == "a new sheet or notice has today's date"

  var told_ahead = starting_state()
  told_ahead.notices.put(("acme", 1), Notice { issued_on: today + 1, increases_on: today + 20 })
  expect objection_from(told_ahead, manager, state => publish(edit state, today, today + 20))
    == "a customer's notice periods begin and end in order"
}

test "a notice waits out a period that has been shortened" {
  var shortened = starting_state()
  shortened.customers.put("acme", Terms { notice_days: 7, no_increase_before: today + 30 })
  manager = access.manager_role
  expect objection_from(shortened, manager, state => publish(edit state, today, today + 30)) == ""
  expect objection_from(shortened, manager, state => publish(edit state, today, today + 29))
    == "a notice gives the customer's whole notice period"
}

fn to_naming(named: Day, increases_on: Day, no_increase_before: Day) -> Text {
  to_manager(state => {
    state.publications.insert(2, Publication { ..publication(), increases_on: named })
    state.notices.insert(("acme", 2), Notice { issued_on: today, increases_on })
    state.customers.put("acme", Terms { notice_days: 7, no_increase_before })
  })
}

test "a named date is in each customer's notice, and in their terms" {
  (named, too_soon) = (today + 30, "a notice waits for its sheet's named date")
  expect to_naming(named, named, named) == ""
  expect to_naming(named, named - 1, named - 1) == too_soon
  expect to_naming(named, named, named - 1) == too_soon
}

test "a notice isn't added for any sheet but the latest" {
  notice = Notice { issued_on: today, increases_on: today + 20 }
  for version in [0, 2] {
    expect to_manager(state => state.notices.insert(("acme", version), notice))
      == "a new notice is of the latest sheet"
  }
}

test "no customer is left without notice" {
  untold = "every customer has notice of the latest sheet"
  expect to_manager(state => state.publications.insert(2, publication())) == untold
  expect to_manager(state => state.customers.insert("zenith", Terms { notice_days: 7 })) == untold
}

test "a notice period can't simply be cut" {
  expect to_manager(state => state.customers.put("acme", Terms { notice_days: 6 }))
    == "new terms never bring an increase forward"
  expect to_manager(state => state.customers.remove("acme")) == "a customer is never removed"
}

test "a draft can't change under the same revision" {
  retitled = Draft { ..draft(1), title: "Other" }
  expect to_manager(state => state.drafts.put("d", retitled))
    == "an edit gives a draft a new revision"
}

fn add_customers(edit state: State, count: Int) {
  for i in 0..count {
    state.customers.insert("c{i}", Terms { notice_days: 7 })
    state.notify("c{i}", Terms { notice_days: 7 }, today)
  }
}

test "there are at most 100 drafts and 10,000 customers" {
  expect to_manager(state => for i in 0..98 { state.drafts.insert("{i}", draft(1)) }) == ""
  expect to_manager(state => for i in 0..99 { state.drafts.insert("{i}", draft(1)) })
    == "There are 100 drafts already."
  expect to_manager(state => add_customers(edit state, 9_999)) == ""
  expect to_manager(state => add_customers(edit state, 10_000))
    == "There are 10,000 customers already."
}
