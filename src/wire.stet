// How prefixes, sheets, edits and price changes are written in requests and replies.
import error
import json { Json }
import ./edits { Edits }
import ./ranges { Cause, Kind, PriceChange }
import ./sheets { Digits, price, Rate, Sheet }

// A prefix or a number is sent as a string, since it's a name and not an amount.
pub type DigitsText = Text
  where parse_digits(it) is not none, "must be 1 to 15 digits, and not begin with 0"

fn parse_digits(text: Str) -> Digits? {
  if text.starts_with("0") { return none }
  Digits.of(Int.of(try text.to_u64()) else return none)
}

pub fn digits(text: DigitsText) -> Digits {
  claim text == "{result}"

  proof one_decimal(text.bytes)
  parse_digits(text) else panic("its type says that it parses")
}

// This orders prefixes as their text would, and is quicker to sort by. It's the digits padded to 15
// with zeros, and then how many there were.
fn dialing_key(prefix: Digits) -> Int {
  var padded: Int = prefix, length = 15
  while padded < 100_000_000_000_000 { (padded, length) = (padded * 10, length - 1) }
  padded * 100 + length
}

// Returns the prefixes in the order of a phone book, so that 44 comes just before 447.
pub fn in_dialing_order(prefixes: [Digits]) -> List<Digits> {
  claim is_permutation(result, prefixes)

  prefixes.sorted_by(dialing_key)
}

pub data Row is Json { prefix: DigitsText, rate: Rate }

spec fn has_row(rows: [Row], prefix: Digits, rate: Rate) -> Bool {
  any row in rows { row.prefix == "{prefix}" and row.rate == rate }
}

pub data SheetBody is Json { rates: List<Row> }

pub spec fn SheetBody.lists(self, sheet: Sheet) -> Bool {
  every prefix: Digits, rate: Rate { has_row(@rates, prefix, rate) == (sheet.get(prefix) == rate) }
}

pub fn SheetBody.of(sheet: Sheet) -> SheetBody {
  claim result.lists(sheet)

  SheetBody {
    rates: in_dialing_order(sheet.keys())
      .map(prefix => Row { prefix: "{prefix}", rate: sheet[prefix] }),
  }
}

pub fn SheetBody.sheet(self) -> Sheet {
  var sheet = Sheet()
  for row in @rates { put_once(edit sheet, digits(row.prefix), row.rate) }
  sheet
}

pub data EditsBody is Json { set: List<Row> = [], remove: List<DigitsText> = [] }

// Whether this sets just the rows that are new in `after`, and removes just the prefixes that are
// gone.
pub spec fn EditsBody.leads(self, before: Sheet, after: Sheet) -> Bool {
  (every prefix: Digits, rate: Rate {
    has_row(@set, prefix, rate) == (after.get(prefix) == rate and before.get(prefix) != rate)
  })
    and every prefix: Digits {
      (any removed in @remove { removed == "{prefix}" })
        == (before.has(prefix) and not after.has(prefix))
    }
}

pub fn EditsBody.between(before: Sheet, after: Sheet) -> EditsBody {
  claim result.leads(before, after)

  EditsBody.of(edits.between(before, after))
}

pub fn EditsBody.of(differences: Edits) -> EditsBody {
  claim every prefix: Digits, rate: Rate {
    has_row(result.set, prefix, rate) == (differences.has(prefix) and differences[prefix] == rate)
  }

  claim every prefix: Digits {
    (any removed in result.remove { removed == "{prefix}" })
      == (differences.has(prefix) and differences[prefix] is none)
  }

  prefixes = in_dialing_order(differences.keys())
  prove every prefix: Digits { prefixes.has(prefix) == differences.has(prefix) }
  var body = EditsBody {}
  for at, prefix in prefixes {
    invariant every done: Digits, rate: Rate {
      has_row(body.set, done, rate) == (prefixes[..at].has(done) and differences[done] == rate)
    }

    invariant every done: Digits {
      (any removed in body.remove { removed == "{done}" })
        == (prefixes[..at].has(done) and differences[done] is none)
    }

    match differences[prefix] {
      some(rate) => body.set.push(Row { prefix: "{prefix}", rate })
      none => body.remove.push("{prefix}")
    }
  }

  body
}

pub fn EditsBody.edits(self) -> Edits {
  var found = Edits()
  for row in @set { put_once(edit found, digits(row.prefix), some(row.rate)) }
  for prefix in @remove { put_once(edit found, digits(prefix), none) }
  found
}

// If a prefix came twice, either guess at which was meant could set a wrong price.
fn put_once<V>(edit rows: Map<Digits, V>, prefix: Digits, take value: V) {
  if rows.has(prefix) {
    fail error.bad_request("prefix {prefix} is given twice", code: "duplicate_prefix")
  }

  rows[prefix] = value
}

// A change in the price of the numbers that start with `prefix` and with none of `except`.
pub data ChangeView {
  prefix: Text,
  except: List<Text>,
  old_rate: Rate?,
  new_rate: Rate?,
  kind: Kind,
  cause: Cause,
  hidden: Bool,
}

pub ChangeView is Json { writes_null = true }

// Whether a reader would take this change to be about the number.
pub spec fn ChangeView.covers(self, number: Digits) -> Bool {
  "{number}".starts_with(@prefix) and every longer in @except { not "{number}".starts_with(longer) }
}

// Whether all that this change says is true of the number.
pub spec fn ChangeView.is_true_of(self, before: Sheet, after: Sheet, number: Digits) -> Bool {
  @old_rate == price(before, number)
    and @new_rate == price(after, number)
    and @kind.fits(@old_rate, @new_rate)
    and @hidden == (@kind is :increase and @cause is not :repriced)
    and ranges.nearest_listed(before, after, number) is some(prefix)
    and @prefix == "{prefix}"
    and @cause.fits(before.get(prefix), after.get(prefix))
}

// Each number whose price differs is covered by exactly one of the changes, and no other number is.
pub spec fn are_the_changes(
  changes: [ChangeView],
  before: Sheet,
  after: Sheet,
  number: Digits,
) -> Bool {
  (price(before, number) == price(after, number) or any change in changes { change.covers(number) })
    and (every change in changes {
      not change.covers(number) or change.is_true_of(before, after, number)
    })
    and every j in 0..changes.size {
      every i in 0..j {
        not (changes[i].covers(number) and changes[j].covers(number))
      }
    }
}

fn describe(prefix: Digits, except: [Digits], change: PriceChange) -> ChangeView {
  claim every number: Digits {
    result.covers(number)
      == (sheets.starts_with(number, prefix)
        and every longer in except { not sheets.starts_with(number, longer) })
  }

  claim result.prefix == "{prefix}"
    and result.old_rate == change.old_rate
    and result.new_rate == change.new_rate
    and result.kind == change.kind()
    and result.cause == change.cause
    and result.hidden == change.is_hidden_increase()

  prove every number: Digits, other: Digits {
    sheets.starts_with(number, other) == "{number}".starts_with("{other}")
  } by {
    sheets.starts_with_reads_as_written(number, other)
  }

  ChangeView {
    prefix: "{prefix}",
    except: in_dialing_order(except).map(longer => "{longer}"),
    old_rate: change.old_rate,
    new_rate: change.new_rate,
    kind: change.kind(),
    cause: change.cause,
    hidden: change.is_hidden_increase(),
  }
}

pub fn describe_changes(before: Sheet, after: Sheet) -> List<ChangeView> {
  claim every number: Digits { are_the_changes(result, before, after, number) }
  claim every view in result { view.kind.fits(view.old_rate, view.new_rate) }

  changes = ranges.compare(before, after)
  exceptions = ranges.exceptions(before, after)
  describe_ranges(before, after, changes, exceptions)
}

// The sheets are only here for the claims.
pub fn describe_ranges(
  before: Sheet,
  after: Sheet,
  changes: Map<Digits, PriceChange>,
  exceptions: Map<Digits, List<Digits>>,
) -> List<ChangeView> {
  proved require ranges.is_comparison(changes, before, after)
  proved require every prefix, _ in changes {
    every other: Digits {
      (exceptions.get(prefix) is some(others) and others.has(other))
        == ranges.is_exception(before, after, prefix, other)
    }
  }

  claim every number: Digits { are_the_changes(result, before, after, number) }
  claim every view in result { view.kind.fits(view.old_rate, view.new_rate) }

  prefixes = in_dialing_order(changes.keys())
  prove every prefix: Digits { prefixes.has(prefix) == changes.has(prefix) }
  prove every j in 0..prefixes.size {
    every i in 0..j { prefixes[i] != prefixes[j] }
  }

  views = prefixes.map(prefix => describe(prefix, exceptions.get(prefix) else [], changes[prefix]))
  prove every number: Digits {
    every i in 0..views.size {
      views[i].covers(number) == (ranges.nearest_listed(before, after, number) == prefixes[i])
    }
  } by {
    ranges.exceptions_bound_a_range(before, after, prefixes[i], number)
  }

  prove every number: Digits {
    if price(before, number) != price(after, number) {
      any view in views { view.covers(number) }
    }
  } by {
    prove ranges.nearest_listed(before, after, number) is some(prefix) and prefixes.has(prefix)
    if prefixes.find_where(prefix => ranges.nearest_listed(before, after, number) == prefix)
        is some(at) {
      prove views[at].covers(number)
    }
  }

  views
}
