// The routes by which a customer keeps a switch in step with what they really pay.
import csv
import error
import format { Flat }
import json { Json }
import time { Date }
import server/http { Request, Response }
import server/verbs { Verbs }
import ./access { Reader }
import ./billing
import ./deck_edits
import ./decks
import ./edits { Edits }
import ./parameters { Only }
import ./schedule_limits
import ./schedules { Step }
import ./sheets { Digits, price, Sheet }
import ./staging { Day, Offer }
import ./state { State }
import ./turns
import ./wire { SheetBody }
import ./route_limits

const last_date = Date { year: 9999, month: 12, day: 31 }

pub fn add_routes(edit router: http.Router<Text>) {
  router.with(route_limits.whole_sheets, group => {
    group.read("GET /customers/:customer/deck", show_deck)
    group.read("GET /customers/:customer/schedule", show_schedule)
  })
}

type Format = json | csv

fn csv_response(take writer: csv.Writer) -> Response {
  http.bytes(200, "text/csv", writer.take_text().into_bytes())
}

data WantedDeck { date: Date?, format: Format = :json }
WantedDeck is http.Query { null_is_none = false }

pub data Deck is Json { date: Date, version: Int, sheet: Flat<SheetBody> }

fn Deck.send_as(self, form: Format) -> Response {
  if form is :json { return http.json_of(200, self) }
  var writer = csv.Writer.for_programs(',')
  writer.write_row(["prefix", "rate"])
  for row in @sheet.value.rates { writer.write_row([row.prefix, row.rate.text()]) }
  csv_response(writer)
}

fn show_deck(
  reader: Reader,
  request: Request,
  _: Only<WantedDeck>,
  wanted: WantedDeck,
) -> Response {
  claim before deck(_, customer, on) {
    customer == reader.customer and (wanted.date is none or wanted.date == on)
  }

  turns.read_today(request, (state, today) => {
    deck(state, reader.customer, wanted.date else today).send_as(wanted.format)
  })
}

// It prices every number as the lookup does, and lists no redundant prefix.
spec fn is_own_deck(sheet: Sheet, state: State, customer: Str, day: Day) -> Bool {
  decks.is_deck(sheet, billing.offers(state, customer, state.latest_version()), day)
    and (every number: Digits {
      price(sheet, number) == billing.charge(state, customer, number, day)
    })
    and every prefix, rate in sheet { prefix < 10 or price(sheet, prefix / 10) != rate }
}

pub fn deck(state: State, customer: Str, date: Date) -> Deck {
  claim succeeds == state.customers.has(customer)
  claim if succeeds {
    result.date == date and result.version == state.latest_version()
  }

  claim if succeeds {
    any listed: Sheet {
      result.sheet.value.lists(listed) and is_own_deck(listed, state, customer, date.day_number())
    }
  }

  if not state.customers.has(customer) { fail error.not_found() }
  sheet = decks.deck_on(state.history(customer), date.day_number())
  Deck { date, version: state.latest_version(), sheet: Flat(SheetBody.of(sheet)) }
}

data WantedSchedule { since: Date?, until: Date?, format: Format = :json }
WantedSchedule is http.Query { null_is_none = false }

// Both days are included.
pub data Period { since: Day, until: Day }

pub spec fn Period.is_as_given(self, since: Date?, until: Date?) -> Bool {
  (if since is some(first) { @since == first.day_number() })
    and @until == (until else last_date).day_number()
}

pub fn Period.of(since: Date?, until: Date?, today: Date) -> Period {
  period = Period {
    since: (since else today).day_number(),
    until: (until else last_date).day_number(),
  }

  if period.until < period.since { fail error.bad_request("until can't be before since") }
  period
}

pub data Schedule is Json { version: Int, steps: List<Step> }

pub fn Schedule.of(version: Int, history: [Offer], period: Period) -> Schedule {
  Schedule {
    version,
    steps: schedules.steps_of(history, period.since, period.until, schedule_limits.for_routes),
  }
}

fn edits_as_csv(by_day: Map<Day, Edits>) -> Response {
  var writer = csv.Writer.for_programs(',')
  writer.write_row(["effective_on", "action", "prefix", "rate"])
  for day in by_day.keys().sorted() {
    (date, edits) = ("{Date.from_day_number(day)}", by_day[day])
    for prefix in wire.in_dialing_order(edits.keys()) {
      match edits[prefix] {
        some(rate) => writer.write_row([date, "set", "{prefix}", rate.text()])
        none => writer.write_row([date, "remove", "{prefix}", ""])
      }
    }
  }

  csv_response(writer)
}

fn show_schedule(
  reader: Reader,
  request: Request,
  _: Only<WantedSchedule>,
  wanted: WantedSchedule,
) -> Response {
  claim before schedule(_, customer, asked) {
    customer == reader.customer and asked.is_as_given(wanted.since, wanted.until)
  }

  claim before schedule_edits(_, customer, asked) {
    customer == reader.customer and asked.is_as_given(wanted.since, wanted.until)
  }

  turns.read_today(request, (state, today) => {
    period = Period.of(wanted.since, wanted.until, today)
    match wanted.format {
      :json => http.json_of(200, schedule(state, reader.customer, period))
      :csv => edits_as_csv(schedule_edits(state, reader.customer, period))
    }
  })
}

pub fn schedule(state: State, customer: Str, period: Period) -> Schedule {
  claim if succeeds {
    result.version == state.latest_version()
      and schedules.are_the_steps(
        result.steps,
        billing.offers(state, customer, result.version),
        period.since,
        period.until,
      )
  }

  if not state.customers.has(customer) { fail error.not_found() }
  Schedule.of(state.latest_version(), state.history(customer), period)
}

// CSV has only the edits, so it isn't held to the limit on exceptions.
pub fn schedule_edits(state: State, customer: Str, period: Period) -> Map<Day, Edits> {
  claim if succeeds {
    deck_edits.are_the_edits(
      result,
      billing.offers(state, customer, state.latest_version()),
      period.since,
      period.until,
    )
  }

  if not state.customers.has(customer) { fail error.not_found() }
  schedules.edits_of(
    state.history(customer),
    period.since,
    period.until,
    schedule_limits.for_routes,
  )
}
