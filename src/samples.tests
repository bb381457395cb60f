// Small sheets whose prefixes often overlap, and a plain model of pricing that works on text. The
// functions whose names begin with `model_` call none of the server's code.
import ./sheets { Digits, Rate, Sheet }
import ./staging { Day, Notice, NoticeDays, Offer, Terms }
import ./wire { EditsBody }

const prefixes: List<Digits> = [1, 4, 41, 44, 441, 447, 4471, 4479, 44790]

// Each prefix, a number under it, and a number that no sample sheet can price.
pub const numbers: List<Digits> = prefixes + prefixes.map(prefix => prefix * 1_000 + 555) + [9]

type PrefixIndex = Int where 0 <= it < 9
type Cents = Int where 0 <= it <= 3

pub data SampleSheet { rows: List<(PrefixIndex, Cents)> }

pub fn SampleSheet.sheet(self) -> Sheet {
  Map.of(@rows, ((index, cents)) => (prefixes[index], Rate.units(cents * 10_000)))
}

pub fn offer(day: Day, take sheet: Sheet, notice_days: NoticeDays = 7) -> Offer {
  Offer { sheet: Frozen.of(sheet), notice: Terms { notice_days }.notice(day) }
}

pub type DaysUpTo<n> = Int where 0 <= it <= n
type Wait = Int where 1 <= it <= 5

// Each sheet comes some days after the last, and has its own wait, as when a customer's terms
// change.
pub data SampleHistory { sheets: [(DaysUpTo<3>, Wait, SampleSheet); 7] }

// By this day, every sample history's notice periods have ended.
pub const last_day = 27

pub fn SampleHistory.history(self) -> List<Offer> {
  var history = List<Offer>(), issued_on = 0, increases_on = 0
  for (gap, wait, sample) in @sheets {
    issued_on += gap
    increases_on = max(increases_on, issued_on + wait)
    history.push(Offer {
      sheet: Frozen.of(sample.sheet()),
      notice: Notice { issued_on, increases_on },
    })
  }

  history
}

// A sheet, as a customer's own program would hold it.
pub fn model_rows(sheet: Sheet) -> Map<Text, Rate> {
  Map.of(sheet.keys(), prefix => ("{prefix}", sheet[prefix]))
}

// Applies a notice's or a step's edits as that program would.
pub fn model_apply(edit rows: Map<Text, Rate>, edits: EditsBody) {
  for prefix in edits.remove { expect rows.swap_remove(prefix) is not none }
  for row in edits.set { rows[row.prefix] = row.rate }
}

pub fn model_price(sheet: Sheet, number: Digits) -> Rate? {
  matches = sheet.keys().filter(prefix => "{number}".starts_with("{prefix}"))
  sheet[try matches.max_by(prefix => "{prefix}".size)]
}

// The lowest price of any sheet that was the latest on `day`, or in the `notice_days` before it.
// `published` has each sheet with its day, oldest first. A sheet that leaves the number with no
// rate is ignored if another has priced it by the day that its notice ends.
pub fn model_rate_on(
  published: [(Int, Sheet)],
  notice_days: Int,
  number: Digits,
  day: Int,
) -> Rate? {
  known = published
    .filter(((from, _)) => from <= day)
    .map(((from, sheet)) => (from, model_price(sheet, number)))

  var counted = List<(Int, Rate?)>()
  for at, (from, rate) in known {
    is_called_off = rate is none
      and known[at + 1..].any(((on, later)) => later is not none and on <= from + notice_days + 1)
    if not is_called_off { counted.push((from, rate)) }
  }

  var prices = List<Rate>()
  for at, (_, rate) in counted {
    is_long_gone = counted.get(at + 1) is some((replaced_on, _)) and replaced_on < day - notice_days
    if not is_long_gone and rate is some(listed) { prices.push(listed) }
  }

  prices.min()
}
