// The lemmas behind the promises in billing.stet. To see what's promised, read that file alone.
part of billing

// `State.history` uses this to pass over the versions that a customer has no notice of.
pub proof fn no_offers_between(state: State, name: Str, from: Int, to: Int) {
  require 0 <= from <= to
  require every version in from + 1..=to { state.notices.row((name, version)) is none }
  claim identical(offers(state, name, to), offers(state, name, from))

  if from < to { no_offers_between(state, name, from, to - 1) }
}

proof fn none_before_joining(state: State, name: Text, version: Int) {
  require state.is_valid(), version <= state.publications.size()
  claim if state.notices.row((name, version)) is none { offers(state, name, version).size == 0 }

  if version > 0 { none_before_joining(state, name, version - 1) }
}

proof fn none_until_priced(
  state: State,
  name: Text,
  last: Int,
  number: Digits,
  day: Day,
  withdrawn_by: Int,
) {
  claim was_ever_priced(state, name, last, number)
    or billed_with(offers(state, name, last), number, day, withdrawn_by) is none

  if last > 0 {
    none_until_priced(state, name, last - 1, number, day, withdrawn_by)
  }
}

// What a notice does to the price that the customer would have paid without it.
proof fn one_more_notice(state: State, name: Text, version: Int, number: Digits, day: Day) {
  require version >= 1

  spec notice = state.notices.row((name, version))
  spec was = billed(offers(state, name, version - 1), number, day)
  spec now = billed(offers(state, name, version), number, day)
  claim if notice is some(told) and day >= told.issued_on {
    day >= told.increases_on or not costs_more(now, than: was)
  } else {
    now == was
  }

  if notice is some(told) and state.publications.row(version) is some(publication) {
    offer = Offer { sheet: publication.sheet, notice: told }
    staging.a_sheet_takes_effect(offers(state, name, version - 1), offer, number, day)
  }
}

// However many sheets follow this version, they raise no price until the next notice's period ends.
proof fn later_sheets_only_lower(
  state: State,
  name: Text,
  version: Int,
  last: Int,
  number: Digits,
  day: Day,
) {
  require state.is_valid(), state.notices.row((name, version)) is not none
  require version <= last <= state.publications.size()

  spec next = state.notices.row((name, version + 1))
  spec was = billed(offers(state, name, version), number, day)
  spec now = billed(offers(state, name, last), number, day)
  claim state.notices.row((name, last)) is some(newest)
    and if last > version {
      next is some(notice)
        and notice.issued_on <= newest.issued_on
        and notice.increases_on <= newest.increases_on
    }

  claim if next is some(notice) and day < notice.increases_on { not costs_more(now, than: was) }
  claim if next is some(notice) and day < notice.issued_on { now == was }

  if last > version {
    later_sheets_only_lower(state, name, version, last - 1, number, day)
    one_more_notice(state, name, last, number, day)
  }
}

proof fn compare_up_to(
  before: State,
  after: State,
  today: Day,
  name: Text,
  number: Digits,
  day: Day,
  version: Int,
) {
  require before.is_valid(), follows(before, after, today)

  spec was = billed(offers(before, name, min(version, before.publications.size())), number, day)
  spec now = billed(offers(after, name, version), number, day)
  claim if day < today { now == was }
  claim if promised(before, name, today) is some(earliest) and day < earliest {
    not costs_more(now, than: was)
  }

  if version > 0 {
    compare_up_to(before, after, today, name, number, day, version - 1)
    one_more_notice(after, name, version, number, day)
    same_up_to(before, after, today, name, number, day, version, day)
  }
}

// The notices of the sheets that had been published still charge the same, unless the customer is
// new.
proof fn same_up_to(
  before: State,
  after: State,
  today: Day,
  name: Text,
  number: Digits,
  day: Day,
  version: Int,
  withdrawn_by: Int,
) {
  require before.is_valid(), follows(before, after, today)
  claim if version <= before.publications.size()
      and (day < today or before.customers.row(name) is not none) {
    billed_with(offers(after, name, version), number, day, withdrawn_by)
      == billed_with(offers(before, name, version), number, day, withdrawn_by)
  }

  if version > 0 {
    same_up_to(before, after, today, name, number, day, version - 1, withdrawn_by)
    if before.notices.row((name, version)) is some(notice) {
      same_up_to(
        before,
        after,
        today,
        name,
        number,
        day,
        version - 1,
        min(withdrawn_by, notice.issued_on - 1),
      )
    }
  }
}

proof fn find_announcement(
  state: State,
  name: Text,
  number: Digits,
  yesterday: Day,
  today: Day,
  paid: Rate?,
  last: Int,
  withdrawn_by: Int,
) {
  require state.is_valid(), today == yesterday + 1, last <= state.publications.size()
  require withdrawn_by <= today

  spec history = offers(state, name, last)
  spec was = billed_with(history, number, yesterday, min(withdrawn_by, yesterday))
  spec now = billed_with(history, number, today, withdrawn_by)
  claim if costs_more(paid, than: was)
      and not costs_more(paid, than: now)
      and (paid is none) == (now is none and withdrawn_by == today) {
    any version in 1..=last { announces(state, name, version, number, today, paid) }
  }

  none_before_joining(state, name, last)
  if last > 0 and state.notices.row((name, last)) is some(notice) {
    find_announcement(state, name, number, yesterday, today, paid, last - 1, withdrawn_by)
    find_announcement(
      state,
      name,
      number,
      yesterday,
      today,
      paid,
      last - 1,
      min(withdrawn_by, notice.issued_on - 1),
    )
  }
}
