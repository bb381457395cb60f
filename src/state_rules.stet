// The rules that `State.rules` applies to every change, by subject.
part of state

// A rule, and whether the change in hand obeys it.
data Rule { name: Literal, holds: Bool }

fn Rule.new(name: Literal, holds: Bool) -> Rule { Rule { name, holds } }

// Tests the rules on every write, as `tx.guard_rule` does, and has it proved that no route can
// break them. Call it straight from `State.rules`, which passes that proof on to the routes.
inline fn prove_and_guard<n>(edit tx: Tx, rules: [Rule; n]) {
  for rule in rules {
    is_kept = tx.keeps_rule(rule.name, rule.holds)
    proved require is_kept
  }
}

// `all_changes` tests each row that was added, edited or removed. With a test that no row passes,
// it's true only if there are none.
inline fn is_unchanged<K: store.SavedKey, V: Equal + Copy + Owned, By: store.Indexes<K, V>>(
  before: store.Table<K, V, store.InMemory, By>,
  after: store.Table<K, V, store.InMemory, By>,
) -> Bool {
  after.all_changes(before, (_, _, _) => false)
}

// In the same way, `all_old_rows` tests each row that was edited or removed.
inline fn is_only_added_to<K: store.SavedKey, V: Equal + Copy + Owned, By: store.Indexes<K, V>>(
  before: store.Table<K, V, store.InMemory, By>,
  after: store.Table<K, V, store.InMemory, By>,
) -> Bool {
  after.all_old_rows(before, _ => false)
}

// These are only guarded, since a proof can't tell that `tx.role` is the route's caller's.
fn guard_roles(before: State, after: State, edit tx: Tx) {
  (is_manager, is_staff) = (tx.role >= access.manager_role, tx.role >= access.analyst_role)
  same_sheets = is_unchanged(before.publications, after.publications)
  same_keys = is_unchanged(before.keys, after.keys)
  same_terms = is_unchanged(before.customers, after.customers)
  same_drafts = is_unchanged(before.drafts, after.drafts)

  tx.guard_rule("only a manager publishes", is_manager or same_sheets)
  tx.guard_rule("only a manager issues or revokes a key", is_manager or same_keys)
  tx.guard_rule("only a manager sets a customer's terms", is_manager or same_terms)
  tx.guard_rule("only staff change a draft", is_staff or same_drafts)
}

// What someone has read can't be replaced behind their back.
fn history_rules(before: State, after: State) -> [Rule; 3] {
  sheets_stay = is_only_added_to(before.publications, after.publications)
  notices_stay = is_only_added_to(before.notices, after.notices)

  [
    Rule("a published sheet never changes", sheets_stay),
    Rule("a notice never changes", notices_stay),
    Rule("a customer is never removed", customers_stay(before, after)),
  ]
}

// Otherwise, adding them again would be a way round their notice period.
fn customers_stay(before: State, after: State) -> Bool {
  after.customers.all_changes(before.customers, (_, _, terms) => terms is not none)
}

// A review compares one revision of a draft with its base, so that's the step to take.
fn review_rules(before: State, after: State) -> [Rule; 4] {
  [
    Rule("an edit gives a draft a new revision", revision_moves(before, after)),
    Rule("what's published is the revision that was reviewed", is_as_reviewed(before, after)),
    Rule("a sheet comes next after the one that its draft began from", follows_base(before, after)),
    Rule("a draft begins as the latest sheet, and keeps that base", base_is_true(before, after)),
  ]
}

fn revision_moves(before: State, after: State) -> Bool {
  after.drafts.all_changes(before.drafts, (_, old_draft, new_draft) => {
    match (old_draft, new_draft) {
      (some(was), some(now)) => now.revision > was.revision
      else => true
    }
  })
}

fn is_as_reviewed(before: State, after: State) -> Bool {
  after.publications.all_changes(before.publications, (_, _, new_publication) => {
    new_publication is some(publication)
      and publication.approved is some(approved)
      and before.drafts.get(approved.draft_id) is some(draft)
      and draft.revision == approved.revision
      and draft.sheet == publication.sheet
  })
}

fn follows_base(before: State, after: State) -> Bool {
  latest = before.latest_version()
  after.publications.all_changes(before.publications, (version, _, new_publication) => {
    version == latest + 1
      and new_publication?.approved is some(approved)
      and before.drafts.get(approved.draft_id)?.base_version == latest
  })
}

fn base_is_true(before: State, after: State) -> Bool {
  latest = before.latest_version()
  after.drafts.all_changes(before.drafts, (_, old_draft, new_draft) => {
    match (old_draft, new_draft) {
      (none, some(now)) => now.base_version == latest and now.sheet == before.sheet(latest)
      (some(was), some(now)) => now.base_version == was.base_version
      (_, none) => true
    }
  })
}

// A sheet that's dated before an earlier change would rewrite past prices.
fn date_rules(before: State, after: State, today: Day) -> [Rule; 3] {
  is_recorded = after.latest_day == max(before.latest_day, today)
  is_in_order = before.latest_day <= today or saves_nothing_dated(before, after)

  [
    Rule("the latest day of any change is recorded", is_recorded),
    Rule("sheets, terms and notices are saved in date order", is_in_order),
    Rule("a new sheet or notice has today's date", has_date(before, after, today)),
  ]
}

fn saves_nothing_dated(before: State, after: State) -> Bool {
  is_unchanged(before.publications, after.publications)
    and is_unchanged(before.customers, after.customers)
    and is_unchanged(before.notices, after.notices)
}

fn has_date(before: State, after: State, today: Day) -> Bool {
  after.publications.all_new_values(before.publications, it => it.published_on, day => day == today)
    and after.notices.all_new_values(before.notices, it => it.issued_on, day => day == today)
}

fn notice_rules(before: State, after: State, today: Day) -> [Rule; 4] {
  [
    Rule(
      "a notice gives the customer's whole notice period",
      gives_full_notice(before, after, today),
    ),
    Rule("a notice waits for its sheet's named date", waits_for_named_date(before, after)),
    Rule("new terms never bring an increase forward", terms_keep_promise(before, after, today)),
    Rule("a new notice is of the latest sheet", notices_are_of_latest(before, after)),
  ]
}

fn gives_full_notice(before: State, after: State, today: Day) -> Bool {
  after.notices.all_changes(before.notices, ((name, _), _, new_notice) => {
    new_notice is some(notice)
      and after.customers.get(name) is some(terms)
      and notice.increases_on - today > terms.notice_days
      and notice.increases_on >= terms.no_increase_before
  })
}

// A customer's terms have to record the date too, or a later sheet could bring it forward.
fn waits_for_named_date(before: State, after: State) -> Bool {
  after.notices.all_changes(before.notices, ((name, version), _, new_notice) => {
    named = after.publications.get(version)?.increases_on else return true
    not before.customers.has(name)
      or (new_notice is some(notice)
        and notice.increases_on >= named
        and after.customers.get(name) is some(terms)
        and terms.no_increase_before >= named)
  })
}

fn terms_keep_promise(before: State, after: State, today: Day) -> Bool {
  after.customers.all_changes(before.customers, (_, old_terms, new_terms) => {
    match (old_terms, new_terms) {
      (some(was), some(now)) => now.notice(today).increases_on >= was.notice(today).increases_on
      else => true
    }
  })
}

fn notices_are_of_latest(before: State, after: State) -> Bool {
  latest = after.latest_version()
  after.notices.all_changes(
    before.notices,
    ((_, version), _, _) => version == latest and latest > 0,
  )
}

// These depend on the rows that were saved earlier, so they're only proved from a valid state.
fn keep_notices_in_step(before: State, after: State, edit tx: Tx) {
  in_order = notices_are_in_order(before, after)
  tx.guard_rule("a customer's notice periods begin and end in order", in_order)
  are_told = all_are_told(before, after)
  tx.guard_rule("every customer has notice of the latest sheet", are_told)

  if not tx.skips_proof {
    proved require if before.is_valid() { in_order }
    proved require if before.is_valid() { are_told }
  }
}

fn notices_are_in_order(before: State, after: State) -> Bool {
  after.notices.all_changes(before.notices, ((name, version), _, new_notice) => {
    match (after.notices.get((name, version - 1)), new_notice) {
      (some(earlier), some(notice)) =>
        earlier.issued_on <= notice.issued_on and earlier.increases_on <= notice.increases_on
      else => true
    }
  })
}

fn all_are_told(before: State, after: State) -> Bool {
  State { customers, notices, .. } = after
  latest = after.latest_version()
  if latest == before.latest_version() {
    latest == 0
      or customers.all_changes(before.customers, (name, _, _) => notices.has((name, latest)))
  } else {
    customers.all().keys().all(name => notices.has((name, latest)))
  }
}

fn guard_quotas(state: State, edit tx: Tx) {
  few_drafts = state.drafts.size() <= 100
  tx.guard_rule("the quota of drafts", few_drafts, message: "There are 100 drafts already.")

  // Publishing writes a row for each customer, all in one change.
  few_customers = state.customers.size() <= 10_000
  tx.guard_rule(
    "the quota of customers",
    few_customers,
    message: "There are 10,000 customers already.",
  )
}
