// When each published sheet's prices reach a customer: decreases at once, and increases after
// their notice period.
import time
import ./sheets { costs_more, Digits, price, Rate, rate_for, Sheet }

// A date in UTC, as a number of days.
pub type Day = time.DayNumber

pub fn day_of(moment: Moment) -> Day {
  // The routes and the rules both call this, so only this claim would notice a mistake in it.
  claim if Day.of(moment.ms().floor_div(86_400_000)) is some(whole_days) { result == whole_days }

  time.date(moment).day_number()
}

pub type NoticeDays = Int where 0 <= it <= 3_650

// When a customer was told of a sheet, and the first day on which it may raise their prices.
pub data Notice { issued_on: Day, increases_on: Int } where issued_on < increases_on

// What a customer has been promised. The day `no_increase_before` carries an earlier notice period
// over a change of terms.
pub data Terms { notice_days: NoticeDays, no_increase_before: Int = 0 }

// The day of issue is partly over, so it doesn't count toward the notice period.
pub fn Terms.notice(self, today: Day) -> Notice {
  claim result.issued_on == today
  claim result.increases_on == max(today + @notice_days + 1, @no_increase_before)

  Notice { issued_on: today, increases_on: max(today + @notice_days + 1, @no_increase_before) }
}

// A shorter period would be a way to raise prices early, so it has to wait out the present one.
pub fn Terms.with_notice_days(self, notice_days: NoticeDays, today: Day) -> Terms {
  claim result.notice_days == notice_days
  claim result.notice(today).increases_on >= @notice(today).increases_on

  // A sheet on any later day waits for the new period, and for the old one to pass from today. It
  // waits no longer than that.
  claim every day: Day {
    result.notice(day).increases_on == max(day + notice_days + 1, @notice(today).increases_on)
  }

  Terms { notice_days, no_increase_before: @notice(today).increases_on }
}

// A sheet, as one customer was told of it. Their history lists these, oldest first.
pub data Offer { sheet: Frozen<Sheet>, notice: Notice }

fn cheaper(one: Rate?, other: Rate?) -> Rate? {
  if costs_more(one, than: other) { other } else { one }
}

// What a customer pays. While the newest sheet is in its notice period, it can only lower the
// price that they'd have paid without it.
pub spec fn billed(history: [Offer], number: Digits, day: Day) -> Rate? {
  newest = history.last() else return none
  without_it = billed(history[..history.size - 1], number, day)
  if day < newest.notice.issued_on {
    without_it
  } else if day < newest.notice.increases_on {
    cheaper(without_it, price(newest.sheet, number))
  } else {
    price(newest.sheet, number)
  }
}

pub fn rate_on(history: [Offer], number: Digits, day: Day) -> Rate? {
  claim result == billed(history, number, day)

  var lowest: Rate? = none
  for at, offer in reverse history {
    invariant billed(history, number, day) == cheaper(billed(history[..at], number, day), lowest)

    if day < offer.notice.issued_on { continue }
    lowest = cheaper(rate_for(offer.sheet, number), lowest)
    if day >= offer.notice.increases_on { break }
  }

  lowest
}

pub proof fn publishing_raises_nothing_early(
  history: [Offer],
  terms: Terms,
  sheet: Frozen<Sheet>,
  today: Day,
  number: Digits,
  day: Day,
) {
  require day <= today + terms.notice_days
  claim not costs_more(
    billed(history + [Offer { sheet, notice: terms.notice(today) }], number, day),
    than: billed(history, number, day),
  )
}

// However many sheets follow the first `known`, and whatever is in them, they raise no price
// until one of their notice periods has ended.
pub proof fn no_rise_before_notice_ends(history: [Offer], known: Size, number: Digits, day: Day) {
  require known <= history.size
  require every i in known..history.size { day < history[i].notice.increases_on }
  claim not costs_more(billed(history, number, day), than: billed(history[..known], number, day))

  if known < history.size {
    no_rise_before_notice_ends(history[..history.size - 1], known, number, day)
  }
}

// As the customer sees it: if a number costs more than it did yesterday, then one of their
// notices raised that number's price, and named today as the date.
pub proof fn every_rise_was_announced(
  history: [Offer],
  number: Digits,
  yesterday: Day,
  today: Day,
) {
  require today == yesterday + 1
  require every i in 1..history.size {
    history[i - 1].notice.increases_on <= history[i].notice.increases_on
  }

  claim if costs_more(billed(history, number, today), than: billed(history, number, yesterday)) {
    any i in 1..history.size {
      history[i].notice.increases_on == today
        and costs_more(price(history[i].sheet, number), than: price(history[i - 1].sheet, number))
    }
  }

  if history.size > 0 {
    every_rise_was_announced(history[..history.size - 1], number, yesterday, today)
  }
}

pub proof fn a_sheet_takes_effect(history: [Offer], offer: Offer, number: Digits, day: Day) {
  // The past doesn't change.
  claim if day < offer.notice.issued_on {
    billed(history + [offer], number, day) == billed(history, number, day)
  }

  // Decreases apply at once.
  claim if day >= offer.notice.issued_on {
    not costs_more(billed(history + [offer], number, day), than: price(offer.sheet, number))
  }

  // Increases do come.
  claim if day >= offer.notice.increases_on {
    billed(history + [offer], number, day) == price(offer.sheet, number)
  }
}
