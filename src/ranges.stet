// Compares the prices that two sheets give to every number.
//
// The prefixes of the two sheets together divide the numbers into ranges. A prefix's range is the
// numbers that start with it and with no longer prefix of either sheet. Each sheet charges one
// price for a whole range, so it's enough to compare them at the prefixes.
//
// `wire.are_the_changes` says what a reader of the comparison is promised.
import json { Json }
import ./sheets { costs_more, Digits, price, Rate, rate_for, Sheet }

pub type Kind is Json = increase | decrease | withdrawn | new_destination
pub type Cause is Json = repriced | prefix_added | prefix_removed

pub data PriceChange { old_rate: Rate?, new_rate: Rate?, cause: Cause } where old_rate != new_rate

// What each kind tells a reader about the two rates.
pub spec fn Kind.fits(self, old_rate: Rate?, new_rate: Rate?) -> Bool {
  match self {
    :increase => old_rate is some(was) and new_rate is some(now) and now.units > was.units
    :decrease => old_rate is some(was) and new_rate is some(now) and now.units < was.units
    :withdrawn => old_rate is not none and new_rate is none
    :new_destination => old_rate is none and new_rate is not none
  }
}

// What each cause tells a reader about the rows for a prefix.
pub spec fn Cause.fits(self, old_row: Rate?, new_row: Rate?) -> Bool {
  match self {
    :repriced => old_row is not none and new_row is not none and old_row != new_row
    :prefix_added => old_row is none and new_row is not none
    :prefix_removed => old_row is not none and new_row is none
  }
}

// A withdrawn destination is a rise too, and waits for the notice period as an increase does.
pub fn PriceChange.is_rise(self) -> Bool { costs_more(@new_rate, than: @old_rate) }

pub fn PriceChange.kind(self) -> Kind {
  claim result.fits(@old_rate, @new_rate)

  match (@old_rate, @new_rate) {
    (none, _) => :new_destination
    (_, none) => :withdrawn
    else => if @is_rise() { :increase } else { :decrease }
  }
}

// Comparing the rows that both sheets list would miss this increase.
pub fn PriceChange.is_hidden_increase(self) -> Bool {
  @kind() is :increase and @cause is not :repriced
}

// The longest prefix of a number that either sheet lists.
pub spec fn nearest_listed(before: Sheet, after: Sheet, number: Digits) -> Digits? {
  claim if result is some(prefix) {
    (before.has(prefix) or after.has(prefix))
      and sheets.starts_with(number, prefix)
      and price(before, prefix) == price(before, number)
      and price(after, prefix) == price(after, number)
  } else {
    price(before, number) is none and price(after, number) is none
  }

  if before.has(number) or after.has(number) {
    number
  } else if number >= 10 {
    nearest_listed(before, after, number / 10)
  } else {
    none
  }
}

// The prefix of the range that a number is in.
fn range_of(before: Sheet, after: Sheet, number: Digits) -> Digits? {
  claim terminates
  claim result == nearest_listed(before, after, number)

  if before.has(number) or after.has(number) { return number }

  // allow(deep-input): each call drops one of at most 15 digits
  if number >= 10 { range_of(before, after, number / 10) } else { none }
}

fn cause_at(before: Sheet, after: Sheet, prefix: Digits) -> Cause {
  if not before.has(prefix) {
    :prefix_added
  } else if not after.has(prefix) {
    :prefix_removed
  } else {
    :repriced
  }
}

// Returns each range whose price differs, by its prefix.
pub fn compare(before: Sheet, after: Sheet) -> Map<Digits, PriceChange> {
  claim is_comparison(result, before, after)
  claim every prefix, change in result { change.cause.fits(before.get(prefix), after.get(prefix)) }

  compare_at(before, after, sheets.prefixes_of_either(before, after))
}

pub spec fn is_comparison(changes: Map<Digits, PriceChange>, before: Sheet, after: Sheet) -> Bool {
  (every prefix: Digits {
    changes.has(prefix)
      == ((before.has(prefix) or after.has(prefix))
        and price(before, prefix) != price(after, prefix))
  })
    and every prefix, change in changes {
      change.old_rate == price(before, prefix)
        and change.new_rate == price(after, prefix)
        and change.cause == cause_at(before, after, prefix)
    }
}

// It's enough to compare the prefixes whose rows differ.
pub fn compare_at(before: Sheet, after: Sheet, prefixes: Set<Digits>) -> Map<Digits, PriceChange> {
  proved require every prefix in prefixes { before.has(prefix) or after.has(prefix) }
  proved require every prefix: Digits {
    prefixes.has(prefix) or before.get(prefix) == after.get(prefix)
  }

  claim is_comparison(result, before, after)

  var changes = Map<Digits, PriceChange>()
  for prefix in prefixes {
    (old_rate, new_rate) = (rate_for(before, prefix), rate_for(after, prefix))
    if old_rate != new_rate {
      changes[prefix] = PriceChange { old_rate, new_rate, cause: cause_at(before, after, prefix) }
    }
  }

  changes
}

pub spec fn is_exception(before: Sheet, after: Sheet, prefix: Digits, longer: Digits) -> Bool {
  (before.has(longer) or after.has(longer))
    and longer >= 10
    and nearest_listed(before, after, longer / 10) == prefix
}

// A range is just the numbers that start with its prefix and with none of its exceptions.
pub proof fn exceptions_bound_a_range(before: Sheet, after: Sheet, prefix: Digits, number: Digits) {
  require before.has(prefix) or after.has(prefix)
  claim (nearest_listed(before, after, number) == prefix)
    == (sheets.starts_with(number, prefix) and every longer: Digits {
      not (is_exception(before, after, prefix, longer) and sheets.starts_with(number, longer))
    })

  if number >= 10 { exceptions_bound_a_range(before, after, prefix, number / 10) }
}

// For each range, returns the nearest longer prefixes, whose numbers aren't part of it.
pub fn exceptions(before: Sheet, after: Sheet) -> Map<Digits, List<Digits>> {
  claim every prefix: Digits, other: Digits {
    (result.get(prefix) is some(others) and others.has(other))
      == is_exception(before, after, prefix, other)
  }

  var longer = Map<Digits, List<Digits>>()
  prefixes = sheets.prefixes_of_either(before, after)
  for prefix in prefixes {
    invariant every shorter: Digits, other: Digits {
      (longer.get(shorter) is some(others) and others.has(other))
        == (is_exception(before, after, shorter, other) and not _rest.has(other))
    }

    if prefix >= 10 and range_of(before, after, prefix / 10) is some(shorter) {
      longer.get_or_insert(shorter, []).push(prefix)
    }
  }

  longer
}
