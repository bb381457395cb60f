// The edits that take a customer's deck from each day to the next.
//
// Building every day's deck would read all the sheets once for each day. This reads them once in
// all, by following one prefix at a time through the days.
import ./decks { row_on }
import ./edits { Edits }
import ./schedule_limits { Limits }
import ./sheets { Digits, Rate }
import ./staging { billed, billed_with, Day, Offer }
import ./tree { nearest_shorter, Tree }

// Whether the prefix's row in this day's deck differs from the day before's.
pub spec fn is_edited(history: [Offer], prefix: Digits, day: Day) -> Bool {
  Day.of(day - 1) is some(eve) and row_on(history, prefix, eve) != row_on(history, prefix, day)
}

// This is what it means for edits to be right, in JSON and in CSV. Each of the days has just the
// rows in which its deck differs from the day before's, and no other day has any.
pub spec fn are_the_edits(
  by_day: Map<Day, Edits>,
  history: [Offer],
  since: Day,
  until: Day,
) -> Bool {
  (every day, _ in by_day { since <= day <= until })
    and has_no_false_edit(by_day, history)
    and every day: Day, prefix: Digits {
      if since <= day <= until { not misses_edit(by_day, history, prefix, day) }
    }
}

spec fn has_no_false_edit(by_day: Map<Day, Edits>, history: [Offer]) -> Bool {
  every day, edits in by_day {
    not edits.is_empty() and every prefix, row in edits {
      is_edited(history, prefix, day) and row == row_on(history, prefix, day)
    }
  }
}

spec fn misses_edit(by_day: Map<Day, Edits>, history: [Offer], prefix: Digits, day: Day) -> Bool {
  is_edited(history, prefix, day) and not has_edit(by_day, day, prefix)
}

spec fn has_edit(by_day: Map<Day, Edits>, day: Day, prefix: Digits) -> Bool {
  by_day.get(day) is some(edits) and edits.has(prefix)
}

// The edits, with the part of the history that they were found from and its tree. The tree is slow
// to build, so it's kept for a caller who wants the decks too.
pub data Found { by_day: Map<Day, Edits>, offers: [Offer], tree: Tree }

pub fn find(history: [Offer], since: Day, until: Day, limits: Limits) -> Found {
  claim if succeeds { are_the_edits(result.by_day, history, since, until) }
  claim if succeeds { decks.spans(result.tree, result.offers) }

  // Those offers give the right decks on each edited day, and on the day before.
  claim if succeeds {
    every day: Day, prefix: Digits {
      if any edited, _ in result.by_day { edited - 1 <= day <= edited } {
        row_on(result.offers, prefix, day) == row_on(history, prefix, day)
      }
    }
  }

  days = turning_days(history, since, until)
  prove every day: Day, prefix: Digits {
    if since <= day <= until and not days.has(day) { not is_edited(history, prefix, day) }
  } by {
    other_days_have_no_edits(history, prefix, day)
  }

  if days.is_empty() {
    return Found { by_day: Map(), offers: [], tree: decks.tree_of([]) }
  }

  eve: Day = days[0] - 1
  offers = staging.in_play(history, since: eve, until: until)
  prove every day: Day, prefix: Digits {
    if eve <= day <= until { row_on(offers, prefix, day) == row_on(history, prefix, day) }
  }

  tree = decks.tree_of(offers)
  Found { by_day: edits_by_day(offers, tree, days, limits), offers, tree }
}

spec fn is_turning_day(history: [Offer], day: Day) -> Bool {
  any offer in history {
    day == offer.notice.issued_on or day == offer.notice.increases_on
  }
}

proof fn other_days_have_no_edits(history: [Offer], prefix: Digits, day: Day) {
  require not is_turning_day(history, day)
  claim not is_edited(history, prefix, day)

  if Day.of(day - 1) is some(eve) {
    other_days_bill_alike(history, prefix, eve, day, day)
    if prefix >= 10 { other_days_bill_alike(history, prefix / 10, eve, day, day) }
  }
}

proof fn other_days_bill_alike(
  history: [Offer],
  number: Digits,
  eve: Day,
  day: Day,
  withdrawn_by: Int,
) {
  require day == eve + 1, withdrawn_by <= day, not is_turning_day(history, day)
  claim billed_with(history, number, day, withdrawn_by)
    == billed_with(history, number, eve, min(withdrawn_by, eve))

  if history.last() is some(newest) {
    earlier = history[..history.size - 1]
    other_days_bill_alike(earlier, number, eve, day, withdrawn_by)
    other_days_bill_alike(earlier, number, eve, day, min(withdrawn_by, newest.notice.issued_on - 1))
  }
}

// The days on which a sheet is issued or its notice period ends. A deck changes on no other.
fn turning_days(history: [Offer], since: Day, until: Day) -> List<Day> {
  claim every day: Day {
    result.has(day) == (since <= day <= until and is_turning_day(history, day))
  }

  claim every j in 0..result.size {
    every i in 0..j { result[i] < result[j] }
  }

  var days = Set<Day>()
  for at, offer in history {
    invariant every day: Day {
      days.has(day) == (since <= day <= until and is_turning_day(history[..at], day))
    }

    if since <= offer.notice.issued_on <= until { days.add(offer.notice.issued_on) }
    if since <= offer.notice.increases_on <= until { days.add(offer.notice.increases_on) }
  }

  days.keys().sorted()
}

// Whether the sheet at this position only says again, and later, what the one before it said.
fn repeats(history: [Offer], rates: [Rate?], at: Size) -> Bool {
  at > 0
    and rates[at] == rates[at - 1]
    and history[at - 1].notice.issued_on <= history[at].notice.issued_on
    and history[at - 1].notice.increases_on <= history[at].notice.increases_on
}

// What's paid for a number on a day, and on the day before.
data Overnight { was: Rate?, now: Rate? }

spec fn Overnight.is_paid(self, history: [Offer], number: Digits, day: Day) -> Bool {
  Day.of(day - 1) is some(eve)
    and @was == billed(history, number, eve)
    and @now == billed(history, number, day)
}

spec fn bill_alike(one: [Offer], other: [Offer], number: Digits) -> Bool {
  every day: Day, withdrawn_by: Int {
    billed_with(one, number, day, withdrawn_by) == billed_with(other, number, day, withdrawn_by)
  }
}

fn paid_around(history: [Offer], number: Digits, rates: [Rate?], days: [Day]) -> List<Overnight> {
  proved require decks.are_prices(rates, history, number)
  claim result.size == days.size
  claim every at, day in days { result[at].is_paid(history, number, day) }

  // Most sheets leave a number's price alone, and those can be left out.
  var offers = List<Offer>(), offered = List<Rate?>()
  for at, offer in history {
    invariant decks.are_prices(offered, offers, number)
    invariant bill_alike(offers, history[..at], number)

    if not repeats(history, rates, at) {
      offers.push(offer)
      offered.push(rates[at])
    }
  }

  var paid = List<Overnight>()
  for done, day in days {
    invariant every i in 0..done { paid[i].is_paid(history, number, days[i]) }

    paid.push(Overnight {
      was: staging.rate_from(offers, number, day - 1, at => offered[at]),
      now: staging.rate_from(offers, number, day, at => offered[at]),
    })
  }

  paid
}

spec fn includes(larger: Map<Day, Edits>, smaller: Map<Day, Edits>) -> Bool {
  every day: Day, prefix: Digits {
    has_edit(larger, day, prefix) or not has_edit(smaller, day, prefix)
  }
}

// Returns the edits for each of the days that has any. It gives up as soon as there are too many.
fn edits_by_day(history: [Offer], tree: Tree, days: [Day], limits: Limits) -> Map<Day, Edits> {
  proved require decks.spans(tree, history)
  claim if succeeds {
    has_no_false_edit(result, history) and every prefix: Digits {
      every day in days { not misses_edit(result, history, prefix, day) }
    }
  }

  claim if succeeds {
    every day, _ in result { days.has(day) }
  }

  var by_day = Map<Day, Edits>(), rows = 0
  for parent, children in tree.children {
    invariant every done in tree.prefixes {
      _rest.has(nearest_shorter(tree.prefixes, done))
        or every day in days { not misses_edit(by_day, history, done, day) }
    }

    inherited = decks.inherited_from(history, parent)
    fallbacks = match parent {
      some(shorter) => paid_around(history, shorter, inherited, days)
      none => List.filled(days.size, Overnight { was: none, now: none })
    }

    spec before_parent = by_day
    for place, prefix in children {
      invariant has_no_false_edit(by_day, history) and includes(by_day, before_parent)
      invariant every done in children[..place] {
        every day in days { not misses_edit(by_day, history, done, day) }
      }

      rates = decks.prices_of(history, tree, prefix, inherited)
      spec before_prefix = by_day
      for at, paid in paid_around(history, prefix, rates, days) {
        invariant has_no_false_edit(by_day, history) and includes(by_day, before_prefix)
        invariant every day in days[..at] { not misses_edit(by_day, history, prefix, day) }

        // On both days, a prefix without a row would cost what its parent does.
        proof decks.falls_back_to_parent(history, tree, prefix, days[at])
        proof decks.falls_back_to_parent(history, tree, prefix, days[at] - 1)
        prove decks.row(paid.now, fallbacks[at].now) == row_on(history, prefix, days[at])
        prove decks.row(paid.was, fallbacks[at].was) == row_on(history, prefix, days[at] - 1)
        row = decks.row(paid.now, fallbacks[at].now)
        if row != decks.row(paid.was, fallbacks[at].was) {
          by_day.get_or_insert(days[at], Edits())[prefix] = row
          rows += 1
        }
      }

      limits.check_edits(by_day, rows)
    }
  }

  proof decks.rows_are_in_tree(history, tree)
  by_day
}
