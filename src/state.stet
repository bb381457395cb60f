// The stored data, and the rules that every change to it has to pass.
import error
import server/saved_state { Tx }
import server/store
import ./access { KeyRole }
import ./sheets { Sheet }
import ./staging { Day, Notice, Offer, Terms }

const name_characters = ascii_set("abcdefghijklmnopqrstuvwxyz0123456789-_")

pub type Name = Text
  where 1 <= it.size <= 64 and it.bytes.all(byte => name_characters.has(byte)),
    "must be 1 to 64 lower-case letters, digits, hyphens or underscores"

// Only the hash of a key's token is stored.
pub data ApiKey { hash: Text, role: KeyRole, name: Name }

pub data KeyIndexes { hash: store.Index<Text> }

pub KeyIndexes is store.Indexes<Text, ApiKey> {
  fn add_keys(edit self, _id: Text, key: ApiKey) { @hash.add_unique(key.hash) }
}

pub type Title = Text where 1 <= it.char_count() <= 200

// A draft starts as a copy of the sheet at `base_version`.
// `revision` goes up with every edit, so that a manager can say just which sheet they reviewed.
pub data Draft {
  title: Title,
  author: Text,
  base_version: Int,
  revision: Int,
  sheet: Frozen<Sheet>,
}

// The draft that a manager asked to publish, and the revision that they said they had reviewed.
pub data Approved { draft_id: Text, revision: Int }

pub data Publication {
  title: Title,
  author: Text,
  published_by: Text,
  published_on: Day,
  sheet: Frozen<Sheet>,
  approved: Approved? = none,  // only none for a sheet that's older than this field
}

pub type State {
  pub publications: store.Table<Int, Publication> = store.Table(),  // by version, from 1
  pub drafts: store.Table<Text, Draft> = store.Table(),  // by id
  pub keys: store.Table<Text, ApiKey, store.InMemory, KeyIndexes> = store.Table(),  // by id
  pub customers: store.Table<Text, Terms> = store.Table(),  // by name
  pub notices: store.Table<(Text, Int), Notice> = store.Table(),  // by customer and version
  latest_day: Day = 0,  // the last that `date_change` returned
}

pub State is store.Tables

pub const database = saved_state.Database<State>.new()

pub fn State.latest_version(self) -> Int { @publications.size() }

// Version 0 is the empty sheet, which comes before the first that's published.
pub fn State.sheet(self, version: Int) -> Frozen<Sheet> {
  if version == 0 { return Frozen.of(Sheet()) }
  (@publications.get(version) else panic("a published sheet is never removed")).sheet
}

// Returns today, for a change that stores a date. If the clock has been set back, that date would
// rewrite past prices and cut a notice period short, so this fails.
pub fn State.date_change(edit self, tx: Tx) -> Day {
  today = staging.day_of(tx.now)
  if today < @latest_day {
    fail error.conflict(
      "the server's date is earlier than that of a saved change",
      code: "clock_behind",
    )
  }

  @latest_day = today
  today
}

// Gives a customer notice of the latest sheet.
pub fn State.notify(edit self, name: Str, terms: Terms, today: Day) {
  @notices.insert((name, @latest_version()), terms.notice(today))
}

pub fn State.history(self, customer: Str) -> List<Offer> {
  @notices.all()
    .under(customer)
    .to_list()
    .map((((_, version), notice)) => Offer { sheet: @sheet(version), notice })
}

pub State is saved_state.Stored {
  // A key may have been revoked since its request began.
  fn check_caller(self, user: saved_state.AppUser, _now: Moment) {
    hash = user.key_hash else return
    if @keys.find(it => it.hash, hash) is none { fail error.new(401, code: "key_revoked") }
  }

  fn rules(before: State, after: State, edit tx: Tx) {
    // A new table won't compile until it's listed here.
    State { publications: _, drafts: _, keys: _, customers: _, notices: _, latest_day: _ } = after

    guard_roles(before, after, edit tx)
    guard_records(before, after, edit tx)
    guard_publishing(before, after, edit tx)
    guard_dates(before, after, edit tx)
    guard_notice_periods(before, after, edit tx)
    guard_quotas(after, edit tx)
  }
}

fn guard_roles(before: State, after: State, edit tx: Tx) {
  State { publications, drafts, keys, customers, .. } = after
  is_manager = tx.role >= access.manager_role

  published_by_manager = publications.all_changes(before.publications, (_, _, _) => is_manager)
  tx.guard_rule("only a manager publishes", published_by_manager)

  keys_by_manager = keys.all_changes(before.keys, (_, _, _) => is_manager)
  tx.guard_rule("only a manager issues or revokes a key", keys_by_manager)

  terms_by_manager = customers.all_changes(before.customers, (_, _, _) => is_manager)
  tx.guard_rule("only a manager sets a customer's terms", terms_by_manager)

  drafts_by_staff = drafts.all_changes(before.drafts, (_, _, _) => tx.role >= access.analyst_role)
  tx.guard_rule("only staff change a draft", drafts_by_staff)
}

// What someone has read can't be replaced behind their back.
fn guard_records(before: State, after: State, edit tx: Tx) {
  State { publications, drafts, customers, notices, .. } = after

  sheets_are_fixed = publications.all_old_rows(before.publications, _ => false)
  tx.guard_rule("a published sheet never changes", sheets_are_fixed)

  notices_are_fixed = notices.all_old_rows(before.notices, _ => false)
  tx.guard_rule("a notice never changes", notices_are_fixed)

  // Otherwise, adding them again would be a way round their notice period.
  customers_stay = customers.all_changes(before.customers, (_, _, terms) => terms is not none)
  tx.guard_rule("a customer is never removed", customers_stay)

  revision_moves = drafts.all_changes(before.drafts, (_, old_draft, new_draft) => {
    match (old_draft, new_draft) {
      (some(was), some(now)) => now.revision > was.revision
      else => true
    }
  })

  tx.guard_rule("an edit gives a draft a new revision", revision_moves)
}

// A review compares one revision of a draft with its base, so that has to be the step that's taken.
fn guard_publishing(before: State, after: State, edit tx: Tx) {
  State { publications, drafts, .. } = after
  latest = before.latest_version()

  as_reviewed = publications.all_changes(before.publications, (_, _, new_publication) => {
    new_publication is some(publication)
      and publication.approved is some(approved)
      and before.drafts.get(approved.draft_id) is some(draft)
      and draft.revision == approved.revision
      and draft.sheet == publication.sheet
  })

  tx.guard_rule("what's published is the revision that was reviewed", as_reviewed)

  follows_base = publications.all_changes(before.publications, (version, _, new_publication) => {
    version == latest + 1
      and new_publication?.approved is some(approved)
      and before.drafts.get(approved.draft_id)?.base_version == latest
  })

  tx.guard_rule("a sheet comes next after the one that its draft began from", follows_base)

  base_is_true = drafts.all_changes(before.drafts, (_, old_draft, new_draft) => {
    match (old_draft, new_draft) {
      (none, some(now)) => now.base_version == latest and now.sheet == before.sheet(latest)
      (some(was), some(now)) => now.base_version == was.base_version
      (_, none) => true
    }
  })

  tx.guard_rule("a draft begins as the latest sheet, and keeps that base", base_is_true)
}

// A change that's dated before an earlier one would rewrite past prices.
fn guard_dates(before: State, after: State, edit tx: Tx) {
  State { publications, customers, notices, latest_day, .. } = after
  today = staging.day_of(tx.now)

  is_dated = before.latest_day <= today and latest_day == today
  needs_no_date = latest_day == before.latest_day
    and publications.all_changes(before.publications, (_, _, _) => false)
    and customers.all_changes(before.customers, (_, _, _) => false)
    and notices.all_changes(before.notices, (_, _, _) => false)
  tx.guard_rule("sheets, terms and notices are saved in date order", is_dated or needs_no_date)

  published_today = publications.all_new_values(
    before.publications,
    publication => publication.published_on,
    day => day == today,
  )
  issued_today =
    notices.all_new_values(before.notices, notice => notice.issued_on, day => day == today)
  tx.guard_rule("a new sheet or notice has today's date", published_today and issued_today)
}

fn guard_notice_periods(before: State, after: State, edit tx: Tx) {
  State { customers, notices, .. } = after
  today = staging.day_of(tx.now)
  full_notice = notices.all_changes(before.notices, ((name, _), _, new_notice) => {
    new_notice is some(notice)
      and customers.get(name) is some(terms)
      and notice.increases_on - today > terms.notice_days
      and notice.increases_on >= terms.no_increase_before
  })

  tx.guard_rule("a notice gives the customer's whole notice period", full_notice)

  keeps_promise = customers.all_changes(before.customers, (_, old_terms, new_terms) => {
    match (old_terms, new_terms) {
      (some(was), some(now)) => now.notice(today).increases_on >= was.notice(today).increases_on
      else => true
    }
  })

  tx.guard_rule("new terms never bring an increase forward", keeps_promise)

  // `staging.every_rise_was_announced` needs this.
  in_order = notices.all_changes(before.notices, ((name, version), _, new_notice) => {
    match (notices.get((name, version - 1)), new_notice) {
      (some(earlier), some(notice)) =>
        earlier.issued_on <= notice.issued_on and earlier.increases_on <= notice.increases_on
      else => true
    }
  })

  tx.guard_rule("a customer's notice periods begin and end in order", in_order)

  latest = after.latest_version()
  all_are_told = if latest == before.latest_version() {
    latest == 0
      or customers.all_changes(before.customers, (name, _, _) => notices.has((name, latest)))
  } else {
    customers.all().keys().all(name => notices.has((name, latest)))
  }

  tx.guard_rule("every customer has notice of the latest sheet", all_are_told)

  of_latest =
    notices.all_changes(before.notices, ((_, version), _, _) => version == latest and latest > 0)
  tx.guard_rule("a new notice is of the latest sheet", of_latest)
}

fn guard_quotas(state: State, edit tx: Tx) {
  few_drafts = state.drafts.size() <= 100
  tx.guard_rule("the quota of drafts", few_drafts, message: "There are 100 drafts already.")

  // Publishing writes a row for each customer, all in one change.
  few_customers = state.customers.size() <= 10_000
  tx.guard_rule(
    "the quota of customers",
    few_customers,
    message: "There are 10,000 customers already.",
  )
}
