// The stored data, and the rules that every change to it has to pass.
part state_rules

import error
import server/saved_state { Tx }
import server/store
import ./access { KeyRole }
import ./billing
import ./room
import ./sheets { Sheet }
import ./staging { Day, Notice, Offer, Terms }

const name_characters = ascii_set("abcdefghijklmnopqrstuvwxyz0123456789-_")

pub type Name = Text
  where 1 <= it.size <= 64 and it.bytes.all(byte => name_characters.has(byte)),
    "must be 1 to 64 lower-case letters, digits, hyphens or underscores"

// Only the hash of a key's token is stored.
pub data ApiKey { hash: Text, role: KeyRole, name: Name }

pub data KeyIndexes { hash: store.Index<Text> }

pub KeyIndexes is store.Indexes<Text, ApiKey> {
  fn add_keys(edit self, _id: Text, key: ApiKey) { @hash.add_unique(key.hash) }
}

pub type Title = Text where 1 <= it.char_count() <= 200

// A draft starts as a copy of the sheet at `base_version`.
// `revision` goes up with every edit, so that a manager can say just which sheet they reviewed.
pub data Draft {
  title: Title,
  author: Text,
  base_version: Int,
  revision: Int,
  sheet: Frozen<Sheet>,
}

// The draft that a manager asked to publish, and the revision that they said they had reviewed.
pub data Approved { draft_id: Text, revision: Int }

pub data Publication {
  title: Title,
  author: Text,
  published_by: Text,
  published_on: Day,
  sheet: Frozen<Sheet>,
  approved: Approved? = none,  // only none for a sheet that's older than this field
  increases_on: Day? = none,   // the date that the manager named, which a notice period may outlast
}

// Each of these keeps a total of what its table's rows count toward the limit on stored data.
pub data PublicationIndexes { bytes: store.Index<Int> }
pub data DraftIndexes { bytes: store.Index<Int> }

pub PublicationIndexes is store.Indexes<Int, Publication> {
  fn add_keys(edit self, _version: Int, publication: Publication) {
    @bytes.add_amount(room.all_rows, room.sheet_bytes(publication.sheet))
  }
}

pub DraftIndexes is store.Indexes<Text, Draft> {
  fn add_keys(edit self, _id: Text, draft: Draft) {
    @bytes.add_amount(room.all_rows, room.sheet_bytes(draft.sheet))
  }
}

pub type State {
  // by version, from 1
  pub publications: store.Table<Int, Publication, store.InMemory, PublicationIndexes> =
    store.Table(),
  pub drafts: store.Table<Text, Draft, store.InMemory, DraftIndexes> = store.Table(),  // by id
  pub keys: store.Table<Text, ApiKey, store.InMemory, KeyIndexes> = store.Table(),  // by id
  pub customers: store.Table<Text, Terms> = store.Table(),  // by name
  pub notices: store.Table<(Text, Int), Notice> = store.Table(),  // by customer and version
  pub readonly latest_day: Day = 0,  // the latest on which any change was saved
}

pub State is store.Tables

// What's true of the rows at all times. `State.rules` has the proof that each change keeps it so.
pub spec fn State.is_valid(self) -> Bool {
  latest = @publications.size()
  (every version: Int {
    (@publications.row(version) is not none) == (1 <= version <= latest)
  })
    and (every name: Text {
      latest == 0 or @customers.row(name) is none or @notices.row((name, latest)) is not none
    })
    and every name: Text, version: Int {
      if @notices.row((name, version)) is some(notice) { @is_valid_notice(name, version, notice) }
    }
}

// A customer's notices run without a gap to the latest sheet. They're in order, and so is the next.
// Each but their first waits for any date that its sheet named.
spec fn State.is_valid_notice(self, name: Str, version: Int, notice: Notice) -> Bool {
  1 <= version <= @publications.size()
    and notice.issued_on <= @latest_day
    and @customers.row(name) is some(terms)
    and notice.increases_on <= max(@latest_day + terms.notice_days + 1, terms.no_increase_before)
    and (version == @publications.size()
      or (@notices.row((name, version + 1)) is some(next)
        and notice.issued_on <= next.issued_on
        and notice.increases_on <= next.increases_on
        and if @publications.row(version + 1)?.increases_on is some(named) {
          named <= next.increases_on
        }))
}

pub proof fn a_new_state_is_valid() { claim State {}.is_valid() }

pub const database = saved_state.Database<State>.new()

pub fn State.latest_version(self) -> Int { @publications.size() }

// Version 0 is the empty sheet, which comes before the first that's published.
pub fn State.sheet(self, version: Int) -> Frozen<Sheet> {
  claim identical(result.value, billing.sheet_at(self, version))

  if version == 0 { return Frozen.of(Sheet()) }
  (@publications.get(version) else panic("a published sheet is never removed")).sheet
}

// If the clock has been set back, storing its date would rewrite past prices and cut a notice
// period short, so this fails.
pub fn State.check_clock(self, today: Day) {
  if today < @latest_day {
    fail error.conflict(
      "the server's date is earlier than that of a saved change",
      code: "clock_behind",
    )
  }
}

// Returns today, for a change that stores a date.
pub fn State.date_change(self, tx: Tx) -> Day {
  today = staging.day_of(tx.now)
  @check_clock(today)
  today
}

// Only those who are customers now are held to the date, since a newcomer has no increase pending.
pub fn State.hold_increases(edit self, until: Day) {
  claim identical(self, State { ..old self, customers: @customers })
  claim every name: Text {
    @customers.row(name) == (old @customers).row(name).map(terms => terms.held_until(until))
  }

  customers = @customers.all().to_list()
  for (name, terms) in customers { @customers.put(name, terms.held_until(until)) }
}

// Gives a customer notice of the latest sheet.
pub fn State.notify(edit self, name: Str, terms: Terms, today: Day) {
  @notices.insert((name, @latest_version()), terms.notice(today))
}

pub fn State.notify_all(edit self, today: Day) {
  claim identical(self, State { ..old self, notices: @notices })
  claim every name: Text, version: Int {
    @notices.row((name, version))
      == if version == @latest_version() and @customers.row(name) is some(terms) {
        terms.notice(today)
      } else {
        (old @notices).row((name, version))
      }
  }

  customers = @customers.all().to_list()
  for (name, terms) in customers {
    invariant every other: Text, version: Int {
      (version == @latest_version() and @customers.row(other) is not none)
        or @notices.row((other, version)) == (old @notices).row((other, version))
    }

    @notify(name, terms, today)
  }
}

pub fn State.history(self, customer: Str) -> List<Offer> {
  claim identical(result, billing.offers(self, customer, @latest_version()))

  rows = @notices.all().under(customer).to_list()
  versions = rows.map((((_, version), _)) => version)

  // A proof doesn't know the order of a walk's rows, so this tests it.
  if not versions.is_sorted()
      or versions.any(version => version < 1 or version > @latest_version()) {
    panic("a customer's notices are of published sheets, in order")
  }

  prove every i in 0..rows.size { @notices.row((customer, versions[i])) == rows[i].1 }
  prove every version: Int {
    if @notices.row((customer, version)) is not none { versions.has(version) }
  }

  var offers = List<Offer>()
  for at, ((_, version), notice) in rows {
    invariant identical(
      offers,
      billing.offers(self, customer, if at == 0 { 0 } else { versions[at - 1] }),
    )

    proof billing.no_offers_between(
      self,
      customer,
      if at == 0 { 0 } else { versions[at - 1] },
      version - 1,
    )
    offers.push(Offer { sheet: @sheet(version), notice })
  }

  proof billing.no_offers_between(self, customer, versions.last() else 0, @latest_version())
  offers
}

pub State is saved_state.Stored {
  // A key may have been revoked since its request began.
  fn check_caller(self, user: saved_state.AppUser, _now: Moment) {
    hash = user.key_hash else return
    if @keys.find(it => it.hash, hash) is none { fail error.new(401, code: "key_revoked") }
  }

  // The more recent this is, the less a clock can be set back before `check_clock` notices.
  fn add_to_change(_before: State, edit after: State, edit tx: Tx) {
    after.latest_day = max(after.latest_day, staging.day_of(tx.now))
  }

  fn rules(before: State, after: State, edit tx: Tx) {
    // A new table won't compile until it's listed here.
    State { publications: _, drafts: _, keys: _, customers: _, notices: _, latest_day: _ } = after

    today = staging.day_of(tx.now)
    guard_roles(before, after, edit tx)
    prove_and_guard(edit tx, history_rules(before, after))
    prove_and_guard(edit tx, review_rules(before, after))
    prove_and_guard(edit tx, date_rules(before, after, today))
    prove_and_guard(edit tx, notice_rules(before, after, today))
    keep_notices_in_step(before, after, edit tx)
    guard_quotas(after, edit tx)

    // These are what make the promises in billing.stet true of every route.
    if not tx.skips_proof {
      proved require if before.is_valid() { after.is_valid() }
      proved require every since: Day {
        if before.is_valid() and since <= today { billing.follows(before, after, since) }
      }
    }
  }
}
