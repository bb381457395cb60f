// When each published sheet's prices reach a customer: decreases at once, and increases after
// their notice period.
import time
import ./sheets { costs_more, Digits, price, Rate, rate_for, Sheet }

// A date in UTC, as a number of days.
pub type Day = time.DayNumber

pub fn day_of(moment: Moment) -> Day {
  // The routes and the rules both call this, so only this claim would notice a mistake in it.
  claim if Day.of(moment.ms().floor_div(86_400_000)) is some(whole_days) { result == whole_days }

  time.date(moment).day_number()
}

pub type NoticeDays = Int where 0 <= it <= 3_650

// When a customer was told of a sheet, and the first day on which it may raise their prices.
pub data Notice { issued_on: Day, increases_on: Int } where issued_on < increases_on

// What a customer has been promised. The day `no_increase_before` carries an earlier notice period
// over a change of terms, and a sheet's named date over to the sheets that follow it.
pub data Terms { notice_days: NoticeDays, no_increase_before: Int = 0 }

// The day of issue is partly over, so it doesn't count toward the notice period.
pub fn Terms.notice(self, today: Day) -> Notice {
  claim result.issued_on == today
  claim result.increases_on == max(today + @notice_days + 1, @no_increase_before)

  Notice { issued_on: today, increases_on: max(today + @notice_days + 1, @no_increase_before) }
}

// A shorter period would be a way to raise prices early, so it has to wait out the present one.
pub fn Terms.with_notice_days(self, notice_days: NoticeDays, today: Day) -> Terms {
  claim result.notice_days == notice_days
  claim result.notice(today).increases_on >= @notice(today).increases_on

  // A sheet on any later day waits for the new period, and for the old one to pass from today. It
  // waits no longer than that.
  claim every day: Day {
    result.notice(day).increases_on == max(day + notice_days + 1, @notice(today).increases_on)
  }

  Terms { notice_days, no_increase_before: @notice(today).increases_on }
}

// The terms once a sheet has named a day for its increases. That never shortens a notice period.
pub fn Terms.held_until(self, named: Day?) -> Terms {
  claim result.notice_days == @notice_days

  // A sheet on any day waits for the notice period and for that date. It waits no longer.
  claim every day: Day {
    result.notice(day).increases_on == max(@notice(day).increases_on, named else day)
  }

  until = named else return self
  Terms { ..self, no_increase_before: max(@no_increase_before, until) }
}

// A sheet, as one customer was told of it. Their history lists these, oldest first.
pub data Offer { sheet: Frozen<Sheet>, notice: Notice }

fn cheaper(one: Rate?, other: Rate?) -> Rate? {
  if costs_more(one, than: other) { other } else { one }
}

// What a customer pays.
pub spec fn billed(history: [Offer], number: Digits, day: Day) -> Rate? {
  billed_with(history, number, day, withdrawn_by: day)
}

// While the newest sheet is in its notice period, it can only lower the price that they'd have paid
// without it. If it prices the number, it also calls off a withdrawal that hadn't begun by the day
// before, or removing a prefix and adding it back would raise its price early. So a withdrawal only
// counts if it had begun by `withdrawn_by`.
pub spec fn billed_with(history: [Offer], number: Digits, day: Day, withdrawn_by: Int) -> Rate? {
  newest = history.last() else return none
  (earlier, rate) = (history[..history.size - 1], price(newest.sheet, number))
  if day < newest.notice.issued_on or (rate is none and withdrawn_by < newest.notice.increases_on) {
    billed_with(earlier, number, day, withdrawn_by)
  } else if rate is not none and day < newest.notice.increases_on {
    cheaper(billed_with(earlier, number, day, min(withdrawn_by, newest.notice.issued_on - 1)), rate)
  } else {
    rate
  }
}

pub fn rate_on(history: [Offer], number: Digits, day: Day) -> Rate? {
  claim result == billed(history, number, day)

  rate_from(history, number, day, at => rate_for(history[at].sheet, number))
}

// `price_at` gives the number's price in the sheet at each position of the history.
pub inline fn rate_from(
  history: [Offer],
  number: Digits,
  day: Day,
  price_at: pure fn(Size) -> Rate?,
) -> Rate? {
  proved require every at, offer in history { price_at(at) == price(offer.sheet, number) }
  claim result == billed(history, number, day)

  var lowest: Rate? = none, withdrawn_by: Int = day
  for at, offer in reverse history {
    invariant billed(history, number, day)
      == cheaper(billed_with(history[..at], number, day, withdrawn_by), lowest)

    if day < offer.notice.issued_on { continue }
    if price_at(at) is some(rate) {
      lowest = cheaper(rate, lowest)
      if day >= offer.notice.increases_on { break }
      withdrawn_by = min(withdrawn_by, offer.notice.issued_on - 1)
    } else if withdrawn_by >= offer.notice.increases_on {
      break
    }
  }

  lowest
}

// The part of a history that decides what's paid on these days, so that older and newer sheets
// needn't be read.
pub fn in_play(history: [Offer], since: Day, until: Day) -> [Offer] {
  claim every number: Digits, day: Day {
    if since <= day <= until { billed(result, number, day) == billed(history, number, day) }
  }

  var issued = history
  while issued.last() is some(newest) and newest.notice.issued_on > until {
    invariant every number: Digits, day: Day {
      if day <= until { billed(issued, number, day) == billed(history, number, day) }
    }

    issued = issued[..issued.size - 1]
  }

  first = first_in_play(issued, since)
  prove every number: Digits, day: Day {
    if first > 0 and since <= day {
      billed(issued[first..], number, day) == billed(issued, number, day)
    }
  } by {
    older_sheets_are_ignored(issued, first, since, number, day, day)
  }

  issued[first..]
}

// A sheet replaces all the older ones once its notice period has ended, unless it may hold a
// withdrawal that a pending sheet has called off.
spec fn replaces_older(history: [Offer], at: Int, since: Day) -> Bool {
  0 <= at < history.size
    and history[at].notice.increases_on <= since
    and every i in at + 1..history.size {
      history[i].notice.increases_on <= since
        or history[at].notice.increases_on < history[i].notice.issued_on
    }
}

proof fn older_sheets_are_ignored(
  history: [Offer],
  at: Int,
  since: Day,
  number: Digits,
  day: Day,
  withdrawn_by: Int,
) {
  require replaces_older(history, at, since), since <= day
  require history[at].notice.increases_on <= withdrawn_by
  claim billed_with(history[at..], number, day, withdrawn_by)
    == billed_with(history, number, day, withdrawn_by)

  if at + 1 < history.size and history.last() is some(newest) {
    (earlier, eve) = (history[..history.size - 1], newest.notice.issued_on - 1)
    older_sheets_are_ignored(earlier, at, since, number, day, withdrawn_by)
    if day < newest.notice.increases_on {
      older_sheets_are_ignored(earlier, at, since, number, day, min(withdrawn_by, eve))
    }
  }
}

fn first_in_play(history: [Offer], since: Day) -> Size {
  claim result == 0 or replaces_older(history, result, since)

  var withdrawn_by: Int = since
  for at, offer in reverse history {
    invariant withdrawn_by <= since

    // Each newer sheet that's still pending was issued after `withdrawn_by`.
    invariant every i in at..history.size {
      history[i].notice.increases_on <= since or withdrawn_by < history[i].notice.issued_on
    }

    if withdrawn_by >= offer.notice.increases_on { return at }
    if since < offer.notice.increases_on {
      withdrawn_by = min(withdrawn_by, offer.notice.issued_on - 1)
    }
  }

  0
}

// Calling off a withdrawal never raises a price.
proof fn calling_off_only_lowers(
  history: [Offer],
  number: Digits,
  day: Day,
  sooner: Int,
  later: Int,
) {
  require sooner <= later

  spec was = billed_with(history, number, day, later)
  claim not costs_more(billed_with(history, number, day, sooner), than: was)

  if history.last() is some(newest) {
    earlier = history[..history.size - 1]
    eve = newest.notice.issued_on - 1
    calling_off_only_lowers(earlier, number, day, sooner, later)
    calling_off_only_lowers(earlier, number, day, min(sooner, eve), min(later, eve))
  }
}

// What one more sheet does to a price. The promises in billing.stet are built on this.
pub proof fn a_sheet_takes_effect(history: [Offer], offer: Offer, number: Digits, day: Day) {
  // The past doesn't change.
  claim if day < offer.notice.issued_on {
    billed(history + [offer], number, day) == billed(history, number, day)
  }

  // Decreases apply at once.
  claim if day >= offer.notice.issued_on {
    not costs_more(billed(history + [offer], number, day), than: price(offer.sheet, number))
  }

  // Increases wait.
  claim if day < offer.notice.increases_on {
    not costs_more(billed(history + [offer], number, day), than: billed(history, number, day))
  }

  // Increases do come.
  claim if day >= offer.notice.increases_on {
    billed(history + [offer], number, day) == price(offer.sheet, number)
  }

  calling_off_only_lowers(history, number, day, min(day, offer.notice.issued_on - 1), day)
}

// This is a promise in its own right, and no other proof uses it. Publishing a pruned sheet changes
// nobody's price on any day, whatever is pending.
pub proof fn the_same_price_changes_nothing(
  history: [Offer],
  offer: Offer,
  number: Digits,
  day: Day,
) {
  require history.last() is some(previous)
    and price(offer.sheet, number) == price(previous.sheet, number)
    and previous.notice.issued_on <= offer.notice.issued_on
    and previous.notice.increases_on <= offer.notice.increases_on
  claim billed(history + [offer], number, day) == billed(history, number, day)
}
