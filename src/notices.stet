// The routes by which a customer fetches their change notices.
import error
import format { Flat }
import json { Json }
import time { Date }
import server/http { Request }
import server/verbs { Verbs }
import ./access { Reader }
import ./billing { Announced, sheet_at }
import ./paging { Page, Wanted }
import ./parameters { NoQuery, Only }
import ./records
import ./sheets { costs_more, Digits }
import ./staging { Day, Notice }
import ./state { State }
import ./turns
import ./wire { ChangeView, EditsBody, SheetBody }
import ./route_limits

pub fn add_routes(edit router: http.Router<Text>) {
  router.read("GET /customers/:customer/notices", list)
  router.with(route_limits.whole_sheets, group => {
    group.read("GET /customers/:customer/notices/:version", show)
    group.read("GET /customers/:customer/notices/:version/sheet", show_sheet)
  })
}

pub data Heading is Json { version: Int, issued_on: Date, increases_on: Date }
pub data DatedChange is Json { change: Flat<ChangeView>, effective_on: Date }

pub data NoticeView is Json {
  heading: Flat<Heading>,
  previous_version: Int,
  edits: EditsBody,
  changes: List<DatedChange>,
}

spec fn Heading.shows(self, notice: Notice) -> Bool {
  @issued_on.day_number() == notice.issued_on and @increases_on.day_number() == notice.increases_on
}

fn heading(version: Int, notice: Notice) -> Heading {
  claim result.version == version and result.shows(notice)

  Heading {
    version,
    issued_on: Date.from_day_number(notice.issued_on),
    increases_on: Date.from_day_number(notice.increases_on),
  }
}

fn Heading.date(self, change: ChangeView) -> DatedChange {
  waits = costs_more(change.new_rate, than: change.old_rate)
  DatedChange { change: Flat(change), effective_on: if waits { @increases_on } else { @issued_on } }
}

spec fn DatedChange.announced(self, number: Digits) -> Announced {
  ChangeView { old_rate, new_rate, .. } = @change.value
  Announced { number, old_rate, new_rate, effective_on: @effective_on.day_number() }
}

fn list(reader: Reader, request: Request, _: Only<Wanted>, wanted: Wanted) -> Page<Heading> {
  claim before headings(_, customer, _) { customer == reader.customer }

  records.read(request, state => headings(state, reader.customer, wanted))
}

pub fn headings(state: State, customer: Str, wanted: Wanted) -> Page<Heading> {
  claim succeeds == state.customers.has(customer)
  claim if succeeds {
    every item in result.items {
      state.notices.row((customer, item.version)) is some(own) and item.shows(own)
    }
  }

  if not state.customers.has(customer) { fail error.not_found() }
  rows = state.notices.all().under(customer)
  page = rows.page(wanted.from, wanted.limit, ((_, version), notice) => (version, notice))
  Page { items: headings_of(page.items), next: page.next }
}

// This isn't a `map`, since a proof of one needs `heading` to take dates after the year 9999.
fn headings_of(rows: [(Int, Notice)]) -> List<Heading> {
  claim result.size == rows.size
  claim every at, item in result { item.version == rows[at].0 and item.shows(rows[at].1) }

  var items = List<Heading>()
  for (version, notice) in rows { items.push(heading(version, notice)) }
  items
}

fn show(reader: Reader, request: Request, version: Int, _: NoQuery) -> NoticeView {
  claim before notice_view(_, customer, shown) { customer == reader.customer and shown == version }

  turns.read(request, state => notice_view(state, reader.customer, version))
}

pub fn notice_view(state: State, customer: Str, version: Int) -> NoticeView {
  claim succeeds == state.notices.has((customer, version))
  claim if succeeds and state.notices.row((customer, version)) is some(stored) {
    result.heading.value.version == version
      and result.heading.value.shows(stored)
      and result.previous_version == billing.version_before(state, customer, version)
  }

  claim if succeeds {
    result.edits.leads(sheet_at(state, result.previous_version), sheet_at(state, version))
  }

  claim if succeeds {
    every number: Digits {
      wire.are_the_changes(
        result.changes.map(dated => dated.change.value),
        sheet_at(state, result.previous_version),
        sheet_at(state, version),
        number,
      )
    }
  }

  claim if succeeds {
    every dated in result.changes {
      dated.effective_on == match dated.change.value.kind {
        :increase | :withdrawn => result.heading.value.increases_on
        :decrease | :new_destination => result.heading.value.issued_on
      }
    }
  }

  // The lookup agrees with the rates and the date that each change gives.
  claim if succeeds and state.is_valid() {
    every dated in result.changes {
      every number: Digits, day: Day {
        if dated.change.value.covers(number) {
          billing.is_borne_out(state, customer, version, dated.announced(number), day)
        }
      }
    }
  }

  head = heading(version, error.found(state.notices.get((customer, version))))

  // A customer's first notice starts from the empty sheet, whenever they joined.
  previous_version = if state.notices.has((customer, version - 1)) { version - 1 } else { 0 }
  (before, after) = (state.sheet(previous_version), state.sheet(version))
  changes = wire.describe_changes(before, after)
  dated_changes = changes.map(change => head.date(change))
  prove identical(dated_changes.map(dated => dated.change.value), changes)
  prove every dated in dated_changes {
    every number: Digits, day: Day {
      if state.is_valid() and dated.change.value.covers(number) {
        billing.is_borne_out(state, customer, version, dated.announced(number), day)
      }
    }
  } by {
    billing.notices_are_borne_out(state, customer, version, dated.announced(number), day)
  }

  NoticeView {
    heading: Flat(head),
    previous_version,
    edits: EditsBody.between(before, after),
    changes: dated_changes,
  }
}

fn show_sheet(reader: Reader, request: Request, version: Int, _: NoQuery) -> SheetBody {
  claim before sheet_body(_, customer, shown) { customer == reader.customer and shown == version }

  turns.read(request, state => sheet_body(state, reader.customer, version))
}

pub fn sheet_body(state: State, customer: Str, version: Int) -> SheetBody {
  claim succeeds == state.notices.has((customer, version))
  claim if succeeds { result.lists(sheet_at(state, version)) }

  if not state.notices.has((customer, version)) { fail error.not_found() }
  SheetBody.of(state.sheet(version))
}
