// The routes by which a customer keeps a switch in step with what they really pay.
import csv
import error
import format { Flat }
import json { Json }
import time { Date }
import server/http { Request, Response }
import server/verbs { Verbs }
import ./access { Reader }
import ./billing
import ./decks
import ./parameters { Only }
import ./schedules { Step }
import ./sheets { Digits, price, Sheet }
import ./staging { Day, Offer }
import ./state { State }
import ./turns
import ./wire { SheetBody }

const max_edited_rows = 250_000
const last_date = Date { year: 9999, month: 12, day: 31 }

pub fn add_routes(edit router: http.Router<Text>) {
  router.with(wire.whole_sheets, group => {
    group.read("GET /customers/:customer/deck", show_deck)
    group.read("GET /customers/:customer/schedule", show_schedule)
  })
}

type Format = json | csv

fn csv_response(take writer: csv.Writer) -> Response {
  http.bytes(200, "text/csv", writer.take_text().into_bytes())
}

data WantedDeck { date: Date?, format: Format = :json }
WantedDeck is http.Query { null_is_none = false }

pub data Deck is Json { date: Date, version: Int, sheet: Flat<SheetBody> }

fn Deck.send_as(self, form: Format) -> Response {
  if form is :json { return http.json_of(200, self) }
  var writer = csv.Writer.for_programs(',')
  writer.write_row(["prefix", "rate"])
  for row in @sheet.value.rates { writer.write_row([row.prefix, row.rate.text()]) }
  csv_response(writer)
}

fn show_deck(
  reader: Reader,
  request: Request,
  _: Only<WantedDeck>,
  wanted: WantedDeck,
) -> Response {
  claim before deck(_, customer, on) {
    customer == reader.customer and (wanted.date is none or wanted.date == on)
  }

  turns.read_today(request, (state, today) => {
    deck(state, reader.customer, wanted.date else today).send_as(wanted.format)
  })
}

// It prices every number as the lookup does, and lists no redundant prefix.
spec fn is_own_deck(sheet: Sheet, state: State, customer: Str, day: Day) -> Bool {
  decks.is_deck(sheet, billing.offers(state, customer, state.latest_version()), day)
    and (every number: Digits {
      price(sheet, number) == billing.charge(state, customer, number, day)
    })
    and every prefix, rate in sheet { prefix < 10 or price(sheet, prefix / 10) != rate }
}

pub fn deck(state: State, customer: Str, date: Date) -> Deck {
  claim succeeds == state.customers.has(customer)
  claim if succeeds {
    result.date == date and result.version == state.latest_version()
  }

  claim if succeeds {
    any listed: Sheet {
      result.sheet.value.lists(listed) and is_own_deck(listed, state, customer, date.day_number())
    }
  }

  if not state.customers.has(customer) { fail error.not_found() }
  sheet = decks.deck_on(state.history(customer), date.day_number())
  Deck { date, version: state.latest_version(), sheet: Flat(SheetBody.of(sheet)) }
}

data WantedSchedule { since: Date?, until: Date?, format: Format = :json }
WantedSchedule is http.Query { null_is_none = false }

// Both days are included.
pub data Period { since: Day, until: Day }

pub spec fn Period.is_as_given(self, since: Date?, until: Date?) -> Bool {
  (if since is some(first) { @since == first.day_number() })
    and @until == (until else last_date).day_number()
}

pub fn Period.of(since: Date?, until: Date?, today: Date) -> Period {
  period = Period {
    since: (since else today).day_number(),
    until: (until else last_date).day_number(),
  }

  if period.until < period.since { fail error.bad_request("until can't be before since") }
  period
}

pub data Schedule is Json { version: Int, steps: List<Step> }

pub fn Schedule.of(version: Int, history: [Offer], period: Period) -> Schedule {
  Schedule {
    version,
    steps: schedules.steps_of(history, period.since, period.until, max_edited_rows),
  }
}

fn Schedule.send_as(self, form: Format) -> Response {
  if form is :json { return http.json_of(200, self) }
  var writer = csv.Writer.for_programs(',')
  writer.write_row(["effective_on", "action", "prefix", "rate"])
  for Step { date, edits, .. } in @steps {
    var lines = List<[Text; 4]>()
    for row in edits.set { lines.push(["{date}", "set", row.prefix, row.rate.text()]) }
    for prefix in edits.remove { lines.push(["{date}", "remove", prefix, ""]) }

    // A deck's order is that of its prefixes as text.
    lines.sort_by(([_, _, prefix, _]) => prefix[..])
    for line in lines { writer.write_row(line) }
  }

  csv_response(writer)
}

fn show_schedule(
  reader: Reader,
  request: Request,
  _: Only<WantedSchedule>,
  wanted: WantedSchedule,
) -> Response {
  claim before schedule(_, customer, asked) {
    customer == reader.customer and asked.is_as_given(wanted.since, wanted.until)
  }

  turns.read_today(request, (state, today) => {
    period = Period.of(wanted.since, wanted.until, today)
    schedule(state, reader.customer, period).send_as(wanted.format)
  })
}

pub fn schedule(state: State, customer: Str, period: Period) -> Schedule {
  claim if succeeds {
    result.version == state.latest_version()
      and schedules.are_the_steps(
        result.steps,
        billing.offers(state, customer, result.version),
        period.since,
        period.until,
      )
  }

  if not state.customers.has(customer) { fail error.not_found() }
  Schedule.of(state.latest_version(), state.history(customer), period)
}
