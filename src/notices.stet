// The routes by which a customer fetches their change notices.
import error
import format { Flat }
import json { Json }
import time { Date }
import server/http { Request }
import server/verbs { Verbs }
import ./access { Reader }
import ./paging { Page, Wanted }
import ./staging { Notice }
import ./state { database }
import ./wire { ChangeView, EditsBody, SheetBody }

pub fn add_routes(edit router: http.Router<Text>) {
  router.read("GET /customers/:customer/notices", list)
  router.with(wire.whole_sheets, group => {
    group.read("GET /customers/:customer/notices/:version", show)
    group.read("GET /customers/:customer/notices/:version/sheet", show_sheet)
  })
}

data Heading is Json { version: Int, issued_on: Date, increases_on: Date }
data DatedChange is Json { change: Flat<ChangeView>, effective_on: Date }

data NoticeView is Json {
  heading: Flat<Heading>,
  previous_version: Int,
  edits: EditsBody,
  changes: List<DatedChange>,
}

fn heading(version: Int, notice: Notice) -> Heading {
  Heading {
    version,
    issued_on: Date.from_day_number(notice.issued_on),
    increases_on: Date.from_day_number(notice.increases_on),
  }
}

fn list(reader: Reader, request: Request, wanted: Wanted) -> Page<Heading> {
  database.read(request, state => {
    if not state.customers.has(reader.customer) { fail error.not_found() }
    rows = state.notices.all().under(reader.customer)
    page = rows.page(wanted.from, wanted.limit, ((_, version), notice) => heading(version, notice))
    Page { items: page.items, next: page.next }
  })
}

fn show(reader: Reader, request: Request, version: Int) -> NoticeView {
  database.read(request, state => {
    notice = error.found(state.notices.get((reader.customer, version)))

    // A customer's first notice starts from the empty sheet, whenever they joined.
    previous_version = if state.notices.has((reader.customer, version - 1)) {
      version - 1
    } else {
      0
    }

    (before, after) = (state.sheet(previous_version), state.sheet(version))
    changes = wire.describe_changes(before, after).map(change => {
      day = notice.effective_on(change.old_rate, change.new_rate)
      DatedChange { change: Flat(change), effective_on: Date.from_day_number(day) }
    })

    NoticeView {
      heading: Flat(heading(version, notice)),
      previous_version,
      edits: EditsBody.between(before, after),
      changes,
    }
  })
}

fn show_sheet(reader: Reader, request: Request, version: Int) -> SheetBody {
  database.read(request, state => {
    if not state.notices.has((reader.customer, version)) { fail error.not_found() }
    SheetBody.of(state.sheet(version))
  })
}
