// The edits that take a customer's deck from each day to the next.
//
// Building every day's deck would read all the sheets once for each day. This reads them once in
// all, by following one prefix at a time through the days.
import error
import ./decks
import ./edits { Edits }
import ./sheets { Digits, Rate }
import ./staging { Day, Offer }
import ./tree { Tree }

// The days on which a sheet is issued or its notice period ends. A deck changes on no other.
pub fn turning_days(history: [Offer], since: Day, until: Day) -> List<Day> {
  var days = Set<Day>()
  for offer in history {
    if since <= offer.notice.issued_on <= until { days.add(offer.notice.issued_on) }
    if since <= offer.notice.increases_on <= until { days.add(offer.notice.increases_on) }
  }

  days.keys().sorted()
}

// Whether the sheet at this position only says again, and later, what the one before it said.
fn repeats(history: [Offer], rates: [Rate?], at: Size) -> Bool {
  at > 0
    and rates[at] == rates[at - 1]
    and history[at - 1].notice.issued_on <= history[at].notice.issued_on
    and history[at - 1].notice.increases_on <= history[at].notice.increases_on
}

// What's paid for a number on a day, and on the day before.
data Overnight { was: Rate?, now: Rate? }

// `rates` has each sheet's price for the number.
fn paid_around(history: [Offer], number: Digits, rates: [Rate?], days: [Day]) -> List<Overnight> {
  var offers = List<Offer>(), offered = List<Rate?>()
  for at, offer in history {
    if not repeats(history, rates, at) {
      offers.push(offer)
      offered.push(rates[at])
    }
  }

  var paid = List<Overnight>()
  for day in days {
    paid.push(Overnight {
      was: staging.rate_from(offers, number, day - 1, at => offered[at]),
      now: staging.rate_from(offers, number, day, at => offered[at]),
    })
  }

  paid
}

// Returns the edits for each of the days that has any. If several do, it gives up as soon as they
// have more than `max_rows` in all.
pub fn edits_by_day(history: [Offer], tree: Tree, days: [Day], max_rows: Int) -> Map<Day, Edits> {
  var by_day = Map<Day, Edits>(), rows = 0
  for parent, children in tree.children {
    inherited = decks.inherited_from(history, parent)
    fallbacks = match parent {
      some(shorter) => paid_around(history, shorter, inherited, days)
      none => List.filled(days.size, Overnight { was: none, now: none })
    }

    for prefix in children {
      rates = decks.prices_of(history, tree, prefix, inherited)
      for at, paid in paid_around(history, prefix, rates, days) {
        row = decks.row(paid.now, fallbacks[at].now)
        if row != decks.row(paid.was, fallbacks[at].was) {
          by_day.get_or_insert(days[at], Edits())[prefix] = row
          rows += 1
        }
      }

      if by_day.size > 1 and rows > max_rows {
        fail error.conflict(
          "these steps edit more than {max_rows} rows, so ask for fewer days",
          code: "schedule_too_large",
        )
      }
    }
  }

  by_day
}
