// The route that shows staff what publishing a draft would do to one customer's schedule.
import error
import format { Flat }
import json { Json }
import time { Date }
import server/http { Request }
import server/verbs { Verbs }
import ./access { Analyst }
import ./publishing
import ./staging { Day, Offer }
import ./state { State }
import ./switches { Period, Schedule }
import ./turns
import ./wire

pub fn add_routes(edit router: http.Router<Text>) {
  router.with(wire.whole_sheets, group => group.read("GET /drafts/:id/preview", show))
}

type Named = Text where not it.is_empty(), "is needed"
type OnlyJson = Text where it == "json", "must be json"

data Wanted { customer: Named, since: Date?, until: Date?, format: OnlyJson = "json" }
Wanted is http.Query { null_is_none = false }

data Preview is Json { revision: Int, schedule: Flat<Schedule> }

fn show(_: Analyst, request: Request, id: Str, wanted: Wanted) -> Preview {
  turns.read_today(request, (state, today) => {
    period = Period.of(wanted.since, wanted.until, today)
    preview(state, id, wanted.customer, period, today.day_number())
  })
}

fn preview(state: State, id: Str, customer: Str, period: Period, today: Day) -> Preview {
  draft = error.found(state.drafts.get(id))
  terms = error.found(state.customers.get(customer))
  publishing.check_publishable(state, draft, today)

  history = state.history(customer) + [Offer { sheet: draft.sheet, notice: terms.notice(today) }]
  schedule = Schedule.of(state.latest_version() + 1, history, period)
  Preview { revision: draft.revision, schedule: Flat(schedule) }
}
