// How prefixes, sheets, edits and price changes are written in requests and replies.
import error
import json { Json }
import server/http
import ./edits { Edits }
import ./ranges { Cause, Kind }
import ./sheets { Digits, Rate, Sheet }

// The limits for a route that reads, sends or compares whole sheets.
pub const whole_sheets = http.Options { max_body: 32 << 20, cpu: 10s, memory: 1 << 30 }

// A prefix or a number is sent as a string, since it's a name and not an amount.
pub type DigitsText = Text
  where parse_digits(it) is not none, "must be 1 to 15 digits, and not begin with 0"

fn parse_digits(text: Str) -> Digits? {
  if text.starts_with("0") { return none }
  Digits.of(Int.of(try text.to_u64()) else return none)
}

pub fn digits(text: DigitsText) -> Digits {
  parse_digits(text) else panic("its type says that it parses")
}

// Returns the prefixes in the order of a phone book, so that 44 comes just before 447.
pub fn in_dialing_order(prefixes: [Digits]) -> List<Digits> {
  prefixes.sorted_by(prefix => "{prefix}")
}

pub data Row is Json { prefix: DigitsText, rate: Rate }

pub data SheetBody is Json { rates: List<Row> }

pub fn SheetBody.of(sheet: Sheet) -> SheetBody {
  SheetBody {
    rates: in_dialing_order(sheet.keys())
      .map(prefix => Row { prefix: "{prefix}", rate: sheet[prefix] }),
  }
}

pub fn SheetBody.sheet(self) -> Sheet {
  var sheet = Sheet()
  for row in @rates { put_once(edit sheet, digits(row.prefix), row.rate) }
  sheet
}

pub data EditsBody is Json { set: List<Row> = [], remove: List<DigitsText> = [] }

pub fn EditsBody.of(edits: Edits) -> EditsBody {
  var body = EditsBody {}
  for prefix in in_dialing_order(edits.keys()) {
    match edits[prefix] {
      some(rate) => body.set.push(Row { prefix: "{prefix}", rate })
      none => body.remove.push("{prefix}")
    }
  }

  body
}

pub fn EditsBody.edits(self) -> Edits {
  var found = Edits()
  for row in @set { put_once(edit found, digits(row.prefix), some(row.rate)) }
  for prefix in @remove { put_once(edit found, digits(prefix), none) }
  found
}

// If a prefix came twice, either guess at which was meant could set a wrong price.
fn put_once<V>(edit rows: Map<Digits, V>, prefix: Digits, take value: V) {
  if rows.has(prefix) {
    fail error.bad_request("prefix {prefix} is given twice", code: "duplicate_prefix")
  }

  rows[prefix] = value
}

// A change in the price of the numbers that start with `prefix` and with none of `except`.
pub data ChangeView {
  prefix: Text,
  except: List<Text>,
  old_rate: Rate?,
  new_rate: Rate?,
  kind: Kind,
  cause: Cause,
  hidden: Bool,
}

pub ChangeView is Json { writes_null = true }

pub fn describe_changes(before: Sheet, after: Sheet) -> List<ChangeView> {
  changes = ranges.compare(before, after)
  exceptions = ranges.exceptions(before, after)
  in_dialing_order(changes.keys()).map(prefix => {
    change = changes[prefix]
    ChangeView {
      prefix: "{prefix}",
      except: in_dialing_order(exceptions.get(prefix) else []).map(longer => "{longer}"),
      old_rate: change.old_rate,
      new_rate: change.new_rate,
      kind: change.kind(),
      cause: change.cause,
      hidden: change.is_hidden_increase(),
    }
  })
}
