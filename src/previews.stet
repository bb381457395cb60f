// The route that shows staff what publishing a draft would do to one customer's schedule.
import error
import format { Flat }
import json { Json }
import time { Date }
import server/http { Request, Response }
import server/saved_state { Tx }
import server/verbs { Verbs }
import ./access { Analyst }
import ./billing
import ./parameters { Only }
import ./publishing
import ./staging { Day, Offer }
import ./state { State }
import ./switches { Period, Schedule }
import ./turns
import ./route_limits

pub fn add_routes(edit router: http.Router<Text>) {
  router.with(route_limits.whole_sheets, group => group.read("GET /drafts/:id/preview", show))
}

type Named = Text where not it.is_empty(), "is needed"
type OnlyJson = Text where it == "json", "must be json"

data Wanted {
  customer: Named,
  since: Date?,
  until: Date?,
  increases_on: Date?,
  format: OnlyJson = "json",
}

Wanted is http.Query { null_is_none = false }

pub data Preview is Json { revision: Int, schedule: Flat<Schedule> }

fn show(_: Analyst, request: Request, id: Str, _: Only<Wanted>, wanted: Wanted) -> Response {
  claim before preview(_, draft_id, customer, asked, named, _) {
    draft_id == id
      and customer == wanted.customer
      and asked.is_as_given(wanted.since, wanted.until)
      and named == wanted.increases_on
  }

  turns.read_today(request, (state, today) => {
    period = Period.of(wanted.since, wanted.until, today)
    shown = preview(state, id, wanted.customer, period, wanted.increases_on, today.day_number())

    // Returning the steps from the read would copy them, which doubles the memory that they take.
    http.json_of(200, shown)
  })
}

pub fn preview(
  state: State,
  id: Str,
  customer: Str,
  period: Period,
  increases_on: Date?,
  today: Day,
) -> Preview {
  claim if succeeds { state.drafts.row(id)?.revision == result.revision }

  named = publishing.named_day(increases_on, today)
  draft = error.found(state.drafts.get(id))
  terms = error.found(state.customers.get(customer)).held_until(named)
  publishing.check_publishable(state, draft, today)

  history = state.history(customer) + [Offer { sheet: draft.sheet, notice: terms.notice(today) }]
  schedule = Schedule.of(state.latest_version() + 1, history, period)
  Preview { revision: draft.revision, schedule: Flat(schedule) }
}

// Nothing calls this. It proves that a preview is the schedule that publishing at that moment
// gives, with the same date or none, and that it's refused just when either of those would be.
pub fn a_preview_comes_true(
  state: State,
  tx: Tx,
  id: Str,
  revision: Int,
  customer: Str,
  period: Period,
  increases_on: Date?,
) -> ProofOnly<Bool> fails nothing {
  proved require state.is_valid() and state.drafts.row(id)?.revision == revision
  claim result

  today = staging.day_of(tx.now)
  shown: Preview? = preview(state, id, customer, period, increases_on, today) catch _ { none }
  var after = copy state

  // allow(lost-edit): this only asks what publishing would do
  _ = publishing.publish_revision(edit after, tx, id, revision, increases_on) catch _ {
    return proof_only(shown is none)
  }

  proof earlier_offers_stay(state, after, customer, state.latest_version())
  given = switches.schedule(after, customer, period) catch _ { return proof_only(shown is none) }
  proof_only(shown is some(foretold) and identical(foretold.schedule.value, given))
}

proof fn earlier_offers_stay(before: State, after: State, customer: Str, last: Int) {
  require every version in 1..=last {
    identical(after.publications.row(version), before.publications.row(version))
      and after.notices.row((customer, version)) == before.notices.row((customer, version))
  }

  claim identical(billing.offers(after, customer, last), billing.offers(before, customer, last))

  if last > 0 { earlier_offers_stay(before, after, customer, last - 1) }
}
