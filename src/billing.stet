// What the stored rows charge each customer, and what no run of changes can do to that.
//
// Each `proof fn` in this file is a promise that README.md makes, and each `spec fn` is a term that
// they're stated in. The lemmas that only serve to prove them are in billing_lemmas.stet.
part billing_lemmas

import ./sheets { costs_more, Digits, price, Rate, Sheet }
import ./staging { billed, billed_with, Day, Notice, Offer }
import ./state { State }

// The sheets that a customer has been told of, up to this version.
pub spec fn offers(state: State, name: Str, version: Int) -> [Offer] {
  if version <= 0 { return [] }
  earlier = offers(state, name, version - 1)
  notice = state.notices.row((name, version)) else return earlier
  publication = state.publications.row(version) else return earlier
  earlier + [Offer { sheet: publication.sheet, notice }]
}

// What a customer pays for a number on a day. The lookup is proved to give this.
pub spec fn charge(state: State, name: Str, number: Digits, day: Day) -> Rate? {
  billed(offers(state, name, state.publications.size()), number, day)
}

// Version 0 is the empty sheet.
pub spec fn sheet_at(state: State, version: Int) -> Sheet {
  if version != 0 and state.publications.row(version) is some(publication) {
    publication.sheet.value
  } else {
    Sheet()
  }
}

pub spec fn listed(state: State, version: Int, number: Digits) -> Rate? {
  price(sheet_at(state, version), number)
}

// A customer's first notice starts from the empty sheet, whenever they joined.
pub spec fn version_before(state: State, name: Str, version: Int) -> Int {
  if state.notices.row((name, version - 1)) is none { 0 } else { version - 1 }
}

// The first day on which a sheet that's published on `since` or later may raise a customer's
// prices.
spec fn promised(state: State, name: Str, since: Day) -> Int? {
  terms = try state.customers.row(name)
  max(max(since, state.latest_day) + terms.notice_days + 1, terms.no_increase_before)
}

// What changes that are made on `since` or later may do. `State.rules` has the proof that each
// does.
pub spec fn follows(before: State, after: State, since: Day) -> Bool {
  before.publications.size() <= after.publications.size()
    and (every version: Int {
      before.publications.row(version) is none
        or identical(after.publications.row(version), before.publications.row(version))
    })
    and (every name: Text {
      if promised(before, name, since) is some(was) {
        promised(after, name, since) is some(now) and was <= now
      }
    })
    and every name: Text, version: Int {
      after.notices.row((name, version)) == before.notices.row((name, version))
        or (before.notices.row((name, version)) is none
          and after.notices.row((name, version)) is some(notice)
          and may_add(before, since, name, version, notice))
    }
}

spec fn may_add(before: State, since: Day, name: Str, version: Int, notice: Notice) -> Bool {
  since <= notice.issued_on
    and if promised(before, name, since) is some(earliest) {
      version > before.publications.size() and notice.increases_on >= earliest
    }
}

// So what's proved below of one change is true of any number of them.
pub proof fn changes_add_up(first: State, second: State, third: State, since: Day) {
  require follows(first, second, since), follows(second, third, since)
  claim follows(first, third, since)
}

// Whatever is published or agreed from today on, no price rises during the notice period that a
// customer has today.
pub proof fn no_change_raises_a_price_early(
  before: State,
  after: State,
  today: Day,
  name: Text,
  number: Digits,
  day: Day,
) {
  require before.is_valid(), follows(before, after, today)
  require before.customers.row(name) is some(terms)
    and (day <= today + terms.notice_days or day < terms.no_increase_before)
  claim not costs_more(charge(after, name, number, day), than: charge(before, name, number, day))

  compare_up_to(before, after, today, name, number, day, after.publications.size())
}

pub proof fn no_change_alters_the_past(
  before: State,
  after: State,
  today: Day,
  name: Text,
  number: Digits,
  day: Day,
) {
  require before.is_valid(), follows(before, after, today)
  require day < today
  claim charge(after, name, number, day) == charge(before, name, number, day)

  compare_up_to(before, after, today, name, number, day, after.publications.size())
}

// Whether going from one sheet's rate to the next can raise what's paid. A number that gets a rate
// again can, since the customer may still be on the rate from before it was withdrawn.
spec fn can_raise(old_rate: Rate?, new_rate: Rate?) -> Bool {
  costs_more(new_rate, than: old_rate) or (old_rate is none and new_rate is not none)
}

// Whether this notice's period ends `today`, and it told of what's `paid`: a rate that's at least
// as high, or the withdrawal. A customer's first notice announces no rise.
spec fn announces(
  state: State,
  name: Str,
  version: Int,
  number: Digits,
  today: Day,
  paid: Rate?,
) -> Bool {
  new_rate = listed(state, version, number)
  state.notices.row((name, version))?.increases_on == today
    and state.notices.row((name, version - 1)) is not none
    and can_raise(listed(state, version - 1, number), new_rate)
    and (paid is none) == (new_rate is none)
    and not costs_more(paid, than: new_rate)
}

// If a number costs more than it did yesterday, one of the customer's notices said that it would.
pub proof fn every_rise_is_in_a_notice(
  state: State,
  name: Text,
  number: Digits,
  yesterday: Day,
  today: Day,
) {
  require state.is_valid(), today == yesterday + 1

  spec paid = charge(state, name, number, today)
  claim if costs_more(paid, than: charge(state, name, number, yesterday)) {
    any version in 1..=state.publications.size() {
      announces(state, name, version, number, today, paid)
    }
  }

  find_announcement(state, name, number, yesterday, today, paid, state.publications.size(), today)
}

// A rate that goes up is one that the customer has known of for a whole notice period. This
// compares amounts, and not by `costs_more`, since being told of a withdrawal isn't notice of a
// rate.
pub proof fn a_higher_rate_had_full_notice(
  state: State,
  name: Text,
  number: Digits,
  yesterday: Day,
  today: Day,
) {
  require state.is_valid(), today == yesterday + 1
  claim if charge(state, name, number, yesterday) is some(was)
      and charge(state, name, number, today) is some(now)
      and now > was {
    any version in 1..=state.publications.size() {
      state.notices.row((name, version))?.increases_on == today
        and listed(state, version, number) is some(told)
        and now <= told
    }
  }

  every_rise_is_in_a_notice(state, name, number, yesterday, today)
}

// One number's part in a notice.
pub spec data Announced { number: Digits, old_rate: Rate?, new_rate: Rate?, effective_on: Int }

// What a customer can rely on when they read a change, whichever other notices overlap it.
pub spec fn is_borne_out(
  state: State,
  name: Str,
  version: Int,
  change: Announced,
  day: Day,
) -> Bool {
  notice = state.notices.row((name, version)) else return false
  if day < notice.issued_on { return true }
  paid = charge(state, name, change.number, day)
  (earlier, next) = (state.notices.row((name, version - 1)), state.notices.row((name, version + 1)))

  // Until its date, they pay no more than the old rate.
  if day < change.effective_on and costs_more(paid, than: change.old_rate) { return false }

  // They pay no more than the new rate, until the next notice's period ends.
  if next is some(later) and day >= later.increases_on { return true }
  if costs_more(paid, than: change.new_rate) { return false }

  // From its date they pay just the new rate, unless another notice overlaps this one on that day.
  overlaps = (earlier is some(pending) and day < pending.increases_on)
    or (next is some(issued) and day >= issued.issued_on)

  // A new rate that may have called off a withdrawal has its own notice period to wait for.
  may_wait = change.old_rate is none
    and earlier is some(withdrawal)
    and notice.issued_on <= withdrawal.increases_on
    and day < notice.increases_on
    and was_ever_priced(state, name, version - 1, change.number)
  day < change.effective_on or overlaps or may_wait or paid == change.new_rate
}

spec fn was_ever_priced(state: State, name: Str, last: Int, number: Digits) -> Bool {
  any version in 1..=last {
    state.notices.row((name, version)) is not none and listed(state, version, number) is not none
  }
}

pub proof fn notices_are_borne_out(
  state: State,
  name: Text,
  version: Int,
  change: Announced,
  day: Day,
) {
  require state.is_valid()
  require change.old_rate == listed(state, version_before(state, name, version), change.number)
  require change.new_rate == listed(state, version, change.number)
  require state.notices.row((name, version)) is some(notice)
    and change.effective_on
      == if costs_more(change.new_rate, than: change.old_rate) {
        notice.increases_on
      } else {
        notice.issued_on
      }

  claim is_borne_out(state, name, version, change, day)

  later_sheets_only_lower(state, name, version, state.publications.size(), change.number, day)
  none_before_joining(state, name, version - 1)
  one_more_notice(state, name, version, change.number, day)
  if state.notices.row((name, version)) is some(own) {
    none_until_priced(state, name, version - 1, change.number, day, min(day, own.issued_on - 1))
  }
}

// Until a sheet's named date, whoever had the sheet before it pays no more than if neither it nor
// any later sheet had been published. Their notices of all those sheets say so.
pub proof fn no_rise_before_a_named_date(
  state: State,
  name: Text,
  version: Int,
  named: Day,
  later: Int,
  number: Digits,
  day: Day,
) {
  require state.is_valid(), state.publications.row(version)?.increases_on == named
  require state.notices.row((name, version - 1)) is not none
  require version <= later <= state.publications.size(), day < named

  spec was = billed(offers(state, name, version - 1), number, day)
  claim not costs_more(charge(state, name, number, day), than: was)
  claim state.notices.row((name, later)) is some(notice) and named <= notice.increases_on

  later_sheets_only_lower(state, name, version - 1, state.publications.size(), number, day)
  later_sheets_only_lower(state, name, version - 1, later, number, day)
}

// Whether a customer was told of the same sheets on the same days, with waits at least as long.
spec fn waits_as_long(plain: State, held: State, name: Str, version: Int) -> Bool {
  identical(held.publications.row(version)?.sheet, plain.publications.row(version)?.sheet)
    and match (plain.notices.row((name, version)), held.notices.row((name, version))) {
      (some(short), some(long)) =>
        short.issued_on == long.issued_on and short.increases_on <= long.increases_on
      (none, none) => true
      else => false
    }
}

// A named date only makes waits longer, so it delays no decrease, even one in a later sheet.
pub proof fn waiting_never_costs_more(
  plain: State,
  held: State,
  name: Text,
  last: Int,
  number: Digits,
  day: Day,
  withdrawn_by: Int,
) {
  require every version in 1..=last { waits_as_long(plain, held, name, version) }
  require withdrawn_by <= day

  spec was = billed_with(offers(plain, name, last), number, day, withdrawn_by)
  claim not costs_more(billed_with(offers(held, name, last), number, day, withdrawn_by), than: was)

  if last > 0 {
    waiting_never_costs_more(plain, held, name, last - 1, number, day, withdrawn_by)
    if plain.notices.row((name, last)) is some(notice) {
      waiting_never_costs_more(
        plain,
        held,
        name,
        last - 1,
        number,
        day,
        min(withdrawn_by, notice.issued_on - 1),
      )
    }
  }
}
