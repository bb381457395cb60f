// How prefixes, sheets and edits are written in requests and replies.
import error
import json { Json }
import server/http
import ./edits { Edits }
import ./sheets { Digits, Rate, Sheet }

// The limits for a route that reads, sends or compares whole sheets.
pub const whole_sheets = http.Options { max_body: 32 << 20, cpu: 10s, memory: 1 << 30 }

// A prefix or a number is sent as a string, since it's a name and not an amount.
pub type DigitsText = Text
  where parse_digits(it) is not none, "must be 1 to 15 digits, and not begin with 0"

fn parse_digits(text: Str) -> Digits? {
  if text.starts_with("0") { return none }
  Digits.of(Int.of(try text.to_u64()) else return none)
}

pub fn digits(text: DigitsText) -> Digits {
  parse_digits(text) else panic("its type says that it parses")
}

// Returns the prefixes in the order of a phone book, so that 44 comes just before 447.
pub fn in_dialing_order(prefixes: [Digits]) -> List<Digits> {
  prefixes.sorted_by(prefix => "{prefix}")
}

pub data Row is Json { prefix: DigitsText, rate: Rate }

pub data SheetBody is Json { rates: List<Row> }

pub fn SheetBody.of(sheet: Sheet) -> SheetBody {
  SheetBody {
    rates: in_dialing_order(sheet.keys())
      .map(prefix => Row { prefix: "{prefix}", rate: sheet[prefix] }),
  }
}

pub fn SheetBody.sheet(self) -> Sheet {
  var sheet = Sheet()
  for row in @rates { put_once(edit sheet, digits(row.prefix), row.rate) }
  sheet
}

pub data EditsBody is Json { set: List<Row> = [], remove: List<DigitsText> = [] }

pub fn EditsBody.edits(self) -> Edits {
  var found = Edits()
  for row in @set { put_once(edit found, digits(row.prefix), some(row.rate)) }
  for prefix in @remove { put_once(edit found, digits(prefix), none) }
  found
}

// If a prefix came twice, either guess at which was meant could set a wrong price.
fn put_once<V>(edit rows: Map<Digits, V>, prefix: Digits, take value: V) {
  if rows.has(prefix) {
    fail error.bad_request("prefix {prefix} is given twice", code: "duplicate_prefix")
  }

  rows[prefix] = value
}
