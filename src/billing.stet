// What the stored rows charge each customer, and what no run of changes can do to that.
import ./sheets { costs_more, Digits, price, Rate }
import ./staging { billed, Day, Notice, Offer }
import ./state { State }

// The sheets that a customer has been told of, up to this version.
pub spec fn offers(state: State, name: Str, version: Int) -> [Offer] {
  if version <= 0 { return [] }
  earlier = offers(state, name, version - 1)
  notice = state.notices.row((name, version)) else return earlier
  publication = state.publications.row(version) else return earlier
  earlier + [Offer { sheet: publication.sheet, notice }]
}

// What a customer pays for a number on a day. The lookup is proved to give this.
pub spec fn charge(state: State, name: Str, number: Digits, day: Day) -> Rate? {
  billed(offers(state, name, state.publications.size()), number, day)
}

// The first day on which a sheet that's published on `since` or later may raise a customer's
// prices.
spec fn promised(state: State, name: Str, since: Day) -> Int? {
  terms = try state.customers.row(name)
  max(max(since, state.latest_day) + terms.notice_days + 1, terms.no_increase_before)
}

// What changes that are made on `since` or later may do. `State.rules` has the proof that each
// does.
pub spec fn follows(before: State, after: State, since: Day) -> Bool {
  before.publications.size() <= after.publications.size()
    and (every version: Int {
      before.publications.row(version) is none
        or identical(after.publications.row(version), before.publications.row(version))
    })
    and (every name: Text {
      if promised(before, name, since) is some(was) {
        promised(after, name, since) is some(now) and was <= now
      }
    })
    and every name: Text, version: Int {
      after.notices.row((name, version)) == before.notices.row((name, version))
        or (before.notices.row((name, version)) is none
          and after.notices.row((name, version)) is some(notice)
          and may_add(before, since, name, version, notice))
    }
}

spec fn may_add(before: State, since: Day, name: Str, version: Int, notice: Notice) -> Bool {
  since <= notice.issued_on
    and if promised(before, name, since) is some(earliest) {
      version > before.publications.size() and notice.increases_on >= earliest
    }
}

// So what's proved below of one change is true of any number of them.
pub proof fn changes_add_up(first: State, second: State, third: State, since: Day) {
  require follows(first, second, since), follows(second, third, since)
  claim follows(first, third, since)
}

// Whatever is published or agreed from today on, no price rises during the notice period that a
// customer has today.
pub proof fn no_change_raises_a_price_early(
  before: State,
  after: State,
  today: Day,
  name: Text,
  number: Digits,
  day: Day,
) {
  require before.is_valid(), follows(before, after, today)
  require before.customers.row(name) is some(terms)
    and (day <= today + terms.notice_days or day < terms.no_increase_before)
  claim not costs_more(charge(after, name, number, day), than: charge(before, name, number, day))

  compare_up_to(before, after, today, name, number, day, after.publications.size())
}

pub proof fn no_change_alters_the_past(
  before: State,
  after: State,
  today: Day,
  name: Text,
  number: Digits,
  day: Day,
) {
  require before.is_valid(), follows(before, after, today)
  require day < today
  claim charge(after, name, number, day) == charge(before, name, number, day)

  compare_up_to(before, after, today, name, number, day, after.publications.size())
}

proof fn compare_up_to(
  before: State,
  after: State,
  today: Day,
  name: Text,
  number: Digits,
  day: Day,
  version: Int,
) {
  require before.is_valid(), follows(before, after, today)

  spec was = billed(offers(before, name, min(version, before.publications.size())), number, day)
  spec now = billed(offers(after, name, version), number, day)
  claim if day < today { now == was }
  claim if promised(before, name, today) is some(earliest) and day < earliest {
    not costs_more(now, than: was)
  }

  if version > 0 {
    compare_up_to(before, after, today, name, number, day, version - 1)
  }
}
