// A customer's deck: the one sheet that gives every number the price that they pay on a day.
import ./sheets { Digits, Rate, Sheet }
import ./staging { Day, Offer }

// A prefix has a row if it's paid for at another rate than the shorter prefixes would give it.
pub fn row(paid: Rate?, fallback: Rate?) -> Rate? {
  if paid == fallback { none } else { paid }
}

pub fn prefixes_of_any(history: [Offer]) -> Set<Digits> {
  var prefixes = Set<Digits>()
  for offer in history { prefixes.extend(offer.sheet.keys()) }
  prefixes
}

pub fn deck_on(history: [Offer], day: Day) -> Sheet {
  offers = staging.in_play(history, since: day, until: day)
  var paid = Sheet()
  for prefix in prefixes_of_any(offers) {
    if staging.rate_on(offers, prefix, day) is some(rate) { paid[prefix] = rate }
  }

  sheets.without_redundant(paid)
}
