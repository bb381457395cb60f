// Proves that nothing a customer is sent depends on a draft, a key or another customer. Nothing
// calls this code. There's a function for each route that main.stet opens to customers.
import error
import time
import ./billing
import ./customers
import ./lookup
import ./notices
import ./paging { Wanted }
import ./staging { Day }
import ./state { State }
import ./switches
import ./wire { DigitsText }

// Two states that have the same sheets, and the same terms and notices for this customer. All else
// may differ, including any table that's added later.
spec fn look_alike(one: State, other: State, customer: Str) -> Bool {
  identical(one.publications, other.publications)
    and one.customers.row(customer) == other.customers.row(customer)
    and every version: Int {
      one.notices.row((customer, version)) == other.notices.row((customer, version))
    }
}

// A refusal could give something away too, so it's compared as a reply is.
type Outcome<T> = replied(T) | refused(error.Error)

inline fn outcome<T>(reply: fn() -> T fails error.Error) -> Outcome<T> {
  :replied(reply() catch refusal { return :refused(refusal) })
}

pub fn terms_show_nothing_else(
  one: State,
  other: State,
  customer: Str,
  today: Day,
) -> ProofOnly<Bool> fails nothing {
  proved require look_alike(one, other, customer)
  claim result

  first = outcome(() => customers.terms_view(one, customer, today))
  second = outcome(() => customers.terms_view(other, customer, today))
  proof_only(identical(first, second))
}

// A proof can't tell that paging finds the same rows in two tables, so this doesn't cover other
// customers' notices. `notices.headings` claims that none of those is listed.
pub fn a_list_shows_nothing_else(
  one: State,
  other: State,
  customer: Str,
  wanted: Wanted,
) -> ProofOnly<Bool> fails nothing {
  proved require look_alike(one, other, customer) and identical(one.notices, other.notices)
  claim result

  first = outcome(() => notices.headings(one, customer, wanted))
  second = outcome(() => notices.headings(other, customer, wanted))
  proof_only(identical(first, second))
}

pub fn a_notice_shows_nothing_else(
  one: State,
  other: State,
  customer: Str,
  version: Int,
) -> ProofOnly<Bool> fails nothing {
  proved require look_alike(one, other, customer)
  claim result

  first = outcome(() => notices.notice_view(one, customer, version))
  second = outcome(() => notices.notice_view(other, customer, version))
  proof_only(identical(first, second))
}

pub fn a_sheet_shows_nothing_else(
  one: State,
  other: State,
  customer: Str,
  version: Int,
) -> ProofOnly<Bool> fails nothing {
  proved require look_alike(one, other, customer)
  claim result

  first = outcome(() => notices.sheet_body(one, customer, version))
  second = outcome(() => notices.sheet_body(other, customer, version))
  proof_only(identical(first, second))
}

pub fn a_lookup_shows_nothing_else(
  one: State,
  other: State,
  customer: Str,
  number: DigitsText,
  date: time.Date,
) -> ProofOnly<Bool> fails nothing {
  proved require look_alike(one, other, customer)
  claim result

  proof same_offers(one, other, customer, one.publications.size())
  first = outcome(() => lookup.answer(one, customer, number, date))
  second = outcome(() => lookup.answer(other, customer, number, date))
  proof_only(identical(first, second))
}

pub fn a_deck_shows_nothing_else(
  one: State,
  other: State,
  customer: Str,
  date: time.Date,
) -> ProofOnly<Bool> fails nothing {
  proved require look_alike(one, other, customer)
  claim result

  first = outcome(() => switches.deck(one, customer, date))
  second = outcome(() => switches.deck(other, customer, date))
  proof_only(identical(first, second))
}

pub fn a_schedule_shows_nothing_else(
  one: State,
  other: State,
  customer: Str,
  period: switches.Period,
) -> ProofOnly<Bool> fails nothing {
  proved require look_alike(one, other, customer)
  claim result

  first = outcome(() => switches.schedule(one, customer, period))
  second = outcome(() => switches.schedule(other, customer, period))
  proof_only(identical(first, second))
}

pub fn a_csv_schedule_shows_nothing_else(
  one: State,
  other: State,
  customer: Str,
  period: switches.Period,
) -> ProofOnly<Bool> fails nothing {
  proved require look_alike(one, other, customer)
  claim result

  first = outcome(() => switches.schedule_edits(one, customer, period))
  second = outcome(() => switches.schedule_edits(other, customer, period))
  proof_only(identical(first, second))
}

proof fn same_offers(one: State, other: State, customer: Str, version: Int) {
  require look_alike(one, other, customer)
  claim identical(billing.offers(one, customer, version), billing.offers(other, customer, version))

  if version > 0 { same_offers(one, other, customer, version - 1) }
}
