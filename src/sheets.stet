// A rate sheet, and the price that it gives each number.

// A phone number or a prefix, in international form without its "+". No country code begins with
// 0, so the digits fit in an integer, and dividing by 10 drops the last of them.
pub type Digits = Int where 1 <= it <= 999_999_999_999_999

pub type Money = Decimal(6)

// The price of a minute.
pub type Rate = Money where 0 <= it <= 1_000_000

pub type Sheet = Map<Digits, Rate>

pub spec fn starts_with(number: Digits, prefix: Digits) -> Bool {
  claim if result { prefix <= number }

  number == prefix or (number >= 10 and starts_with(number / 10, prefix))
}

// The arithmetic above agrees with how a person reads the digits.
pub proof fn starts_with_reads_as_written(number: Digits, prefix: Digits) {
  claim starts_with(number, prefix) == "{number}".starts_with("{prefix}")

  if number >= 10 { starts_with_reads_as_written(number / 10, prefix) }
}

// What the sheet charges for a number. It's none if the number can't be called.
pub spec fn price(sheet: Sheet, number: Digits) -> Rate? {
  claim if sheet.is_empty() { result is none }

  if sheet.has(number) {
    sheet[number]
  } else if number >= 10 {
    price(sheet, number / 10)
  } else {
    none
  }
}

pub fn longest_match(sheet: Sheet, number: Digits) -> Digits? {
  claim terminates
  claim if result is some(prefix) { sheet.has(prefix) and starts_with(number, prefix) }
  claim every listed, _ in sheet {
    if starts_with(number, listed) { result is some(prefix) and listed <= prefix }
  }

  claim price(sheet, number) == if result is some(prefix) { sheet.get(prefix) } else { none }

  if sheet.has(number) { return number }

  // allow(deep-input): each call drops one of at most 15 digits
  if number >= 10 { longest_match(sheet, number / 10) } else { none }
}

pub fn rate_for(sheet: Sheet, number: Digits) -> Rate? {
  claim result == price(sheet, number)

  sheet[try longest_match(sheet, number)]
}

// Having no rate counts as the highest price, since the number can't be called at all.
pub fn costs_more(rate: Rate?, than: Rate?) -> Bool {
  // The claims about rises are written with this, so they need it to mean what it says.
  claim if rate is some(one) and than is some(other) { result == (one.units > other.units) }
  claim if rate is none or than is none { result == (than is not none) }

  match (rate, than) {
    (some(one), some(other)) => one > other
    (none, some(_)) => true
    (_, none) => false
  }
}

pub fn prefixes_of_either(one: Sheet, other: Sheet) -> Set<Digits> {
  claim every prefix: Digits { result.has(prefix) == (one.has(prefix) or other.has(prefix)) }

  var prefixes = Set.of(one.keys())
  prefixes.extend(other.keys())
  prefixes
}

// A prefix is redundant if its numbers would cost the same under a shorter one.
fn is_redundant(sheet: Sheet, prefix: Digits, rate: Rate) -> Bool {
  prefix >= 10 and rate_for(sheet, prefix / 10) == rate
}

pub fn without_redundant(sheet: Sheet) -> Sheet {
  claim every number: Digits { price(result, number) == price(sheet, number) }
  claim every prefix, rate in result { sheet.get(prefix) == rate }

  // Every prefix that's left is needed.
  claim every prefix, rate in result { prefix < 10 or price(result, prefix / 10) != rate }

  pruned = sheet.filter((prefix, rate) => not is_redundant(sheet, prefix, rate))
  prove every number: Digits { price(pruned, number) == price(sheet, number) } by {
    pruning_keeps_price(sheet, pruned, number)
  }

  pruned
}

proof fn pruning_keeps_price(sheet: Sheet, pruned: Sheet, number: Digits) {
  require every prefix, rate in pruned { sheet.get(prefix) == rate }
  require every prefix, rate in sheet {
    pruned.has(prefix) or (prefix >= 10 and price(sheet, prefix / 10) == rate)
  }

  claim price(pruned, number) == price(sheet, number)

  if number >= 10 { pruning_keeps_price(sheet, pruned, number / 10) }
}
