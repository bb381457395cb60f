// The stored data, and the rules that every change to it has to pass.
import error
import server/saved_state { Tx }
import server/store
import ./access { KeyRole }
import ./billing
import ./room
import ./sheets { Sheet }
import ./staging { Day, Notice, Offer, Terms }

const name_characters = ascii_set("abcdefghijklmnopqrstuvwxyz0123456789-_")

pub type Name = Text
  where 1 <= it.size <= 64 and it.bytes.all(byte => name_characters.has(byte)),
    "must be 1 to 64 lower-case letters, digits, hyphens or underscores"

// Only the hash of a key's token is stored.
pub data ApiKey { hash: Text, role: KeyRole, name: Name }

pub data KeyIndexes { hash: store.Index<Text> }

pub KeyIndexes is store.Indexes<Text, ApiKey> {
  fn add_keys(edit self, _id: Text, key: ApiKey) { @hash.add_unique(key.hash) }
}

pub type Title = Text where 1 <= it.char_count() <= 200

// A draft starts as a copy of the sheet at `base_version`.
// `revision` goes up with every edit, so that a manager can say just which sheet they reviewed.
pub data Draft {
  title: Title,
  author: Text,
  base_version: Int,
  revision: Int,
  sheet: Frozen<Sheet>,
}

// The draft that a manager asked to publish, and the revision that they said they had reviewed.
pub data Approved { draft_id: Text, revision: Int }

pub data Publication {
  title: Title,
  author: Text,
  published_by: Text,
  published_on: Day,
  sheet: Frozen<Sheet>,
  approved: Approved? = none,  // only none for a sheet that's older than this field
  increases_on: Day? = none,   // the date that the manager named, which a notice period may outlast
}

// Each of these keeps a total of what its table's rows count toward the limit on stored data.
pub data PublicationIndexes { bytes: store.Index<Int> }
pub data DraftIndexes { bytes: store.Index<Int> }

pub PublicationIndexes is store.Indexes<Int, Publication> {
  fn add_keys(edit self, _version: Int, publication: Publication) {
    @bytes.add_amount(room.all_rows, room.sheet_bytes(publication.sheet))
  }
}

pub DraftIndexes is store.Indexes<Text, Draft> {
  fn add_keys(edit self, _id: Text, draft: Draft) {
    @bytes.add_amount(room.all_rows, room.sheet_bytes(draft.sheet))
  }
}

pub type State {
  // by version, from 1
  pub publications: store.Table<Int, Publication, store.InMemory, PublicationIndexes> =
    store.Table(),
  pub drafts: store.Table<Text, Draft, store.InMemory, DraftIndexes> = store.Table(),  // by id
  pub keys: store.Table<Text, ApiKey, store.InMemory, KeyIndexes> = store.Table(),  // by id
  pub customers: store.Table<Text, Terms> = store.Table(),  // by name
  pub notices: store.Table<(Text, Int), Notice> = store.Table(),  // by customer and version
  pub readonly latest_day: Day = 0,  // the latest on which any change was saved
}

pub State is store.Tables

// What's true of the rows at all times. `State.rules` has the proof that each change keeps it so.
pub spec fn State.is_valid(self) -> Bool {
  latest = @publications.size()
  (every version: Int {
    (@publications.row(version) is not none) == (1 <= version <= latest)
  })
    and (every name: Text {
      latest == 0 or @customers.row(name) is none or @notices.row((name, latest)) is not none
    })
    and every name: Text, version: Int {
      if @notices.row((name, version)) is some(notice) { @is_valid_notice(name, version, notice) }
    }
}

// A customer's notices run without a gap to the latest sheet. They're in order, and so is the next.
// Each but their first waits for any date that its sheet named.
spec fn State.is_valid_notice(self, name: Str, version: Int, notice: Notice) -> Bool {
  1 <= version <= @publications.size()
    and notice.issued_on <= @latest_day
    and @customers.row(name) is some(terms)
    and notice.increases_on <= max(@latest_day + terms.notice_days + 1, terms.no_increase_before)
    and (version == @publications.size()
      or (@notices.row((name, version + 1)) is some(next)
        and notice.issued_on <= next.issued_on
        and notice.increases_on <= next.increases_on
        and if @publications.row(version + 1)?.increases_on is some(named) {
          named <= next.increases_on
        }))
}

pub proof fn a_new_state_is_valid() { claim State {}.is_valid() }

pub const database = saved_state.Database<State>.new()

pub fn State.latest_version(self) -> Int { @publications.size() }

// Version 0 is the empty sheet, which comes before the first that's published.
pub fn State.sheet(self, version: Int) -> Frozen<Sheet> {
  claim identical(result.value, billing.sheet_at(self, version))

  if version == 0 { return Frozen.of(Sheet()) }
  (@publications.get(version) else panic("a published sheet is never removed")).sheet
}

// If the clock has been set back, storing its date would rewrite past prices and cut a notice
// period short, so this fails.
pub fn State.check_clock(self, today: Day) {
  if today < @latest_day {
    fail error.conflict(
      "the server's date is earlier than that of a saved change",
      code: "clock_behind",
    )
  }
}

// Returns today, for a change that stores a date.
pub fn State.date_change(self, tx: Tx) -> Day {
  today = staging.day_of(tx.now)
  @check_clock(today)
  today
}

// Only those who are customers now are held to the date, since a newcomer has no increase pending.
pub fn State.hold_increases(edit self, until: Day) {
  claim identical(self, State { ..old self, customers: @customers })
  claim every name: Text {
    @customers.row(name) == (old @customers).row(name).map(terms => terms.held_until(until))
  }

  customers = @customers.all().to_list()
  for (name, terms) in customers { @customers.put(name, terms.held_until(until)) }
}

// Gives a customer notice of the latest sheet.
pub fn State.notify(edit self, name: Str, terms: Terms, today: Day) {
  @notices.insert((name, @latest_version()), terms.notice(today))
}

pub fn State.notify_all(edit self, today: Day) {
  claim identical(self, State { ..old self, notices: @notices })
  claim every name: Text, version: Int {
    @notices.row((name, version))
      == if version == @latest_version() and @customers.row(name) is some(terms) {
        terms.notice(today)
      } else {
        (old @notices).row((name, version))
      }
  }

  customers = @customers.all().to_list()
  for (name, terms) in customers {
    invariant every other: Text, version: Int {
      (version == @latest_version() and @customers.row(other) is not none)
        or @notices.row((other, version)) == (old @notices).row((other, version))
    }

    @notify(name, terms, today)
  }
}

pub fn State.history(self, customer: Str) -> List<Offer> {
  claim identical(result, billing.offers(self, customer, @latest_version()))

  rows = @notices.all().under(customer).to_list()
  versions = rows.map((((_, version), _)) => version)

  // A proof doesn't know the order of a walk's rows, so this tests it.
  if not versions.is_sorted()
      or versions.any(version => version < 1 or version > @latest_version()) {
    panic("a customer's notices are of published sheets, in order")
  }

  prove every i in 0..rows.size { @notices.row((customer, versions[i])) == rows[i].1 }
  prove every version: Int {
    if @notices.row((customer, version)) is not none { versions.has(version) }
  }

  var offers = List<Offer>()
  for at, ((_, version), notice) in rows {
    invariant identical(
      offers,
      billing.offers(self, customer, if at == 0 { 0 } else { versions[at - 1] }),
    )

    proof billing.no_offers_between(
      self,
      customer,
      if at == 0 { 0 } else { versions[at - 1] },
      version - 1,
    )
    offers.push(Offer { sheet: @sheet(version), notice })
  }

  proof billing.no_offers_between(self, customer, versions.last() else 0, @latest_version())
  offers
}

pub State is saved_state.Stored {
  // A key may have been revoked since its request began.
  fn check_caller(self, user: saved_state.AppUser, _now: Moment) {
    hash = user.key_hash else return
    if @keys.find(it => it.hash, hash) is none { fail error.new(401, code: "key_revoked") }
  }

  // The more recent this is, the less a clock can be set back before `date_change` notices.
  fn add_to_change(_before: State, edit after: State, edit tx: Tx) {
    after.latest_day = max(after.latest_day, staging.day_of(tx.now))
  }

  fn rules(before: State, after: State, edit tx: Tx) {
    // A new table won't compile until it's listed here.
    State { publications: _, drafts: _, keys: _, customers: _, notices: _, latest_day: _ } = after

    today = staging.day_of(tx.now)
    is_manager = tx.role >= access.manager_role
    same_sheets = after.publications.all_changes(before.publications, (_, _, _) => false)
    same_drafts = after.drafts.all_changes(before.drafts, (_, _, _) => false)
    same_keys = after.keys.all_changes(before.keys, (_, _, _) => false)
    same_terms = after.customers.all_changes(before.customers, (_, _, _) => false)
    same_notices = after.notices.all_changes(before.notices, (_, _, _) => false)

    // Who may change each table. A proof can't tell that `tx.role` is the route's caller's.
    tx.guard_rule("only a manager publishes", is_manager or same_sheets)
    tx.guard_rule("only a manager issues or revokes a key", is_manager or same_keys)
    tx.guard_rule("only a manager sets a customer's terms", is_manager or same_terms)
    tx.guard_rule("only staff change a draft", tx.role >= access.analyst_role or same_drafts)

    // What someone has read can't be replaced behind their back.
    sheets_are_fixed = after.publications.all_old_rows(before.publications, _ => false)
    kept_sheets = tx.keeps_rule("a published sheet never changes", sheets_are_fixed)
    proved require kept_sheets

    notices_are_fixed = after.notices.all_old_rows(before.notices, _ => false)
    kept_notices = tx.keeps_rule("a notice never changes", notices_are_fixed)
    proved require kept_notices

    kept_customers = tx.keeps_rule("a customer is never removed", customers_stay(before, after))
    proved require kept_customers

    kept_revision =
      tx.keeps_rule("an edit gives a draft a new revision", revision_moves(before, after))
    proved require kept_revision

    // A review compares one revision of a draft with its base, so that's the step to take.
    kept_review = tx.keeps_rule(
      "what's published is the revision that was reviewed",
      is_as_reviewed(before, after),
    )
    proved require kept_review

    kept_turn = tx.keeps_rule(
      "a sheet comes next after the one that its draft began from",
      follows_base(before, after),
    )
    proved require kept_turn

    kept_base = tx.keeps_rule(
      "a draft begins as the latest sheet, and keeps that base",
      base_is_true(before, after),
    )
    proved require kept_base

    // A sheet that's dated before an earlier change would rewrite past prices.
    kept_day = tx.keeps_rule(
      "the latest day of any change is recorded",
      after.latest_day == max(before.latest_day, today),
    )
    proved require kept_day

    kept_order = tx.keeps_rule(
      "sheets, terms and notices are saved in date order",
      before.latest_day <= today or (same_sheets and same_terms and same_notices),
    )
    proved require kept_order

    kept_date =
      tx.keeps_rule("a new sheet or notice has today's date", has_date(before, after, today))
    proved require kept_date

    // Each customer's notice period.
    kept_period = tx.keeps_rule(
      "a notice gives the customer's whole notice period",
      gives_full_notice(before, after, today),
    )
    proved require kept_period

    kept_named = tx.keeps_rule(
      "a notice waits for its sheet's named date",
      waits_for_named_date(before, after),
    )
    proved require kept_named

    kept_promise = tx.keeps_rule(
      "new terms never bring an increase forward",
      terms_keep_promise(before, after, today),
    )
    proved require kept_promise

    kept_latest =
      tx.keeps_rule("a new notice is of the latest sheet", notices_are_of_latest(before, after))
    proved require kept_latest

    // These two depend on the rows that were saved earlier.
    in_order = notices_are_in_order(before, after)
    tx.guard_rule("a customer's notice periods begin and end in order", in_order)
    are_told = all_are_told(before, after)
    tx.guard_rule("every customer has notice of the latest sheet", are_told)

    if not tx.skips_proof {
      proved require if before.is_valid() { after.is_valid() }
      proved require if before.is_valid() { in_order }
      proved require if before.is_valid() { are_told }
      proved require every since: Day {
        if before.is_valid() and since <= today { billing.follows(before, after, since) }
      }
    }

    guard_quotas(after, edit tx)
  }
}

// Otherwise, adding them again would be a way round their notice period.
fn customers_stay(before: State, after: State) -> Bool {
  after.customers.all_changes(before.customers, (_, _, terms) => terms is not none)
}

fn revision_moves(before: State, after: State) -> Bool {
  after.drafts.all_changes(before.drafts, (_, old_draft, new_draft) => {
    match (old_draft, new_draft) {
      (some(was), some(now)) => now.revision > was.revision
      else => true
    }
  })
}

fn is_as_reviewed(before: State, after: State) -> Bool {
  after.publications.all_changes(before.publications, (_, _, new_publication) => {
    new_publication is some(publication)
      and publication.approved is some(approved)
      and before.drafts.get(approved.draft_id) is some(draft)
      and draft.revision == approved.revision
      and draft.sheet == publication.sheet
  })
}

fn follows_base(before: State, after: State) -> Bool {
  latest = before.latest_version()
  after.publications.all_changes(before.publications, (version, _, new_publication) => {
    version == latest + 1
      and new_publication?.approved is some(approved)
      and before.drafts.get(approved.draft_id)?.base_version == latest
  })
}

fn base_is_true(before: State, after: State) -> Bool {
  latest = before.latest_version()
  after.drafts.all_changes(before.drafts, (_, old_draft, new_draft) => {
    match (old_draft, new_draft) {
      (none, some(now)) => now.base_version == latest and now.sheet == before.sheet(latest)
      (some(was), some(now)) => now.base_version == was.base_version
      (_, none) => true
    }
  })
}

fn has_date(before: State, after: State, today: Day) -> Bool {
  after.publications.all_new_values(before.publications, it => it.published_on, day => day == today)
    and after.notices.all_new_values(before.notices, it => it.issued_on, day => day == today)
}

fn gives_full_notice(before: State, after: State, today: Day) -> Bool {
  after.notices.all_changes(before.notices, ((name, _), _, new_notice) => {
    new_notice is some(notice)
      and after.customers.get(name) is some(terms)
      and notice.increases_on - today > terms.notice_days
      and notice.increases_on >= terms.no_increase_before
  })
}

// A customer's terms have to record the date too, or a later sheet could bring it forward.
fn waits_for_named_date(before: State, after: State) -> Bool {
  after.notices.all_changes(before.notices, ((name, version), _, new_notice) => {
    named = after.publications.get(version)?.increases_on else return true
    not before.customers.has(name)
      or (new_notice is some(notice)
        and notice.increases_on >= named
        and after.customers.get(name) is some(terms)
        and terms.no_increase_before >= named)
  })
}

fn terms_keep_promise(before: State, after: State, today: Day) -> Bool {
  after.customers.all_changes(before.customers, (_, old_terms, new_terms) => {
    match (old_terms, new_terms) {
      (some(was), some(now)) => now.notice(today).increases_on >= was.notice(today).increases_on
      else => true
    }
  })
}

fn notices_are_in_order(before: State, after: State) -> Bool {
  after.notices.all_changes(before.notices, ((name, version), _, new_notice) => {
    match (after.notices.get((name, version - 1)), new_notice) {
      (some(earlier), some(notice)) =>
        earlier.issued_on <= notice.issued_on and earlier.increases_on <= notice.increases_on
      else => true
    }
  })
}

fn all_are_told(before: State, after: State) -> Bool {
  State { customers, notices, .. } = after
  latest = after.latest_version()
  if latest == before.latest_version() {
    latest == 0
      or customers.all_changes(before.customers, (name, _, _) => notices.has((name, latest)))
  } else {
    customers.all().keys().all(name => notices.has((name, latest)))
  }
}

fn notices_are_of_latest(before: State, after: State) -> Bool {
  latest = after.latest_version()
  after.notices.all_changes(
    before.notices,
    ((_, version), _, _) => version == latest and latest > 0,
  )
}

fn guard_quotas(state: State, edit tx: Tx) {
  few_drafts = state.drafts.size() <= 100
  tx.guard_rule("the quota of drafts", few_drafts, message: "There are 100 drafts already.")

  // Publishing writes a row for each customer, all in one change.
  few_customers = state.customers.size() <= 10_000
  tx.guard_rule(
    "the quota of customers",
    few_customers,
    message: "There are 10,000 customers already.",
  )
}
