// The routes by which a manager publishes a draft, and staff read what was published.
import error
import json { Json }
import time { Date }
import server/http { Created, Reply, Request, Response }
import server/saved_state { Tx }
import server/verbs { Verbs }
import ./access { Analyst, Manager }
import ./billing
import ./paging { Page, Wanted }
import ./parameters { NoQuery, Only }
import ./records
import ./sheets { costs_more, Digits }
import ./staging { Day }
import ./state { Approved, Draft, Publication, State }
import ./turns
import ./wire { SheetBody }
import ./route_limits

const max_days_ahead = 120

pub fn add_routes(edit router: http.Router<Text>) {
  router.read("GET /sheets", list)
  router.with(route_limits.whole_sheets, group => {
    group.write("POST /drafts/:id/publish", publish_draft)
    group.read("GET /sheets/:version", show_rates)
  })
}

data Approval is Json { revision: Int, increases_on: Date? }

pub data PublicationView {
  version: Int,
  title: Text,
  author: Text,
  published_by: Text,
  published_on: Date,
  increases_on: Date?,
  prefixes: Int,
}

pub PublicationView is Json { writes_null = true }

fn view(version: Int, publication: Publication) -> PublicationView {
  PublicationView {
    version,
    title: publication.title,
    author: publication.author,
    published_by: publication.published_by,
    published_on: Date.from_day_number(publication.published_on),
    increases_on: publication.increases_on.map(day => Date.from_day_number(day)),
    prefixes: publication.sheet.size,
  }
}

fn publish_draft(
  manager: Manager,
  request: Request,
  id: Str,
  _: NoQuery,
  approval: Approval,
) -> Response {
  claim before publish_revision(_, _, draft_id, reviewed, named) {
    draft_id == id and reviewed == approval.revision and named == approval.increases_on
  }

  records.write(request, manager.caller, (state, tx) => {
    Created(publish_revision(edit state, tx, id, approval.revision, approval.increases_on))
      .respond()
  })
}

pub fn named_day(increases_on: Date?, today: Day) -> Day? {
  day = (try increases_on).day_number()
  if day <= today or day > today + max_days_ahead {
    fail error.bad_request("increases_on must be 1 to {max_days_ahead} days after today")
  }

  day
}

pub fn check_publishable(state: State, draft: Draft, today: Day) {
  // It would silently undo whatever was published after it was begun.
  if draft.base_version != state.latest_version() {
    fail error.conflict(
      "another sheet was published after this draft was begun",
      code: "stale_draft",
    )
  }

  if draft.sheet == state.sheet(draft.base_version) {
    fail error.conflict("the draft has no edits", code: "no_edits")
  }

  state.check_clock(today)
}

pub fn publish_revision(
  edit state: State,
  tx: Tx,
  id: Str,
  reviewed: Int,
  increases_on: Date?,
) -> PublicationView {
  spec was = old state
  spec next = was.latest_version() + 1
  spec day = staging.day_of(tx.now)
  spec asked = increases_on.map(date => date.day_number())

  // A draft is refused for these reasons, and for no other.
  claim succeeds
    == (was.drafts.row(id) is some(stored)
      and stored.revision == reviewed
      and stored.base_version == next - 1
      and stored.sheet.value != billing.sheet_at(was, next - 1)
      and was.latest_day <= day
      and if asked is some(wanted) { 1 <= wanted - day <= 120 })

  claim if succeeds and was.drafts.row(id) is some(stored) {
    state.latest_version() == next and identical(billing.sheet_at(state, next), stored.sheet.value)
  }

  claim if succeeds {
    result.increases_on.map(date => date.day_number()) == asked
      and state.publications.row(next)?.increases_on == asked
  }

  // Each customer's notice is as long as their terms and the named date say, and no longer.
  claim if succeeds {
    every name: Text {
      if was.customers.row(name) is some(terms) {
        state.notices.row((name, next)) == terms.held_until(asked).notice(day)
          and state.customers.row(name) == terms.held_until(asked)
      }
    }
  }

  today = staging.day_of(tx.now)
  named = named_day(increases_on, today)
  draft = error.found(state.drafts.get(id))
  if draft.revision != reviewed {
    fail error.conflict(
      "that isn't the draft's revision, so review it again",
      code: "draft_changed",
    )
  }

  check_publishable(state, draft, today)
  version = state.latest_version() + 1
  publication = Publication {
    title: draft.title,
    author: draft.author,
    published_by: tx.user_id,
    published_on: today,
    sheet: draft.sheet,
    approved: Approved { draft_id: id, revision: reviewed },
    increases_on: named,
  }

  state.publications.insert(version, publication)
  if named is some(until) { state.hold_increases(until) }
  state.notify_all(today)
  state.drafts.remove(id)
  view(version, publication)
}

// Nothing calls this. It proves that a sheet with a named date charges no more, on any day, than it
// would without one.
pub fn naming_a_date_delays_no_decrease(
  state: State,
  tx: Tx,
  id: Str,
  reviewed: Int,
  increases_on: Date,
  customer: Text,
  number: Digits,
  day: Day,
) -> ProofOnly<Bool> fails nothing {
  proved require state.is_valid()
  claim result

  var plain = copy state, held = copy state

  // allow(lost-edit): this only asks what publishing would do
  _ = publish_revision(edit held, tx, id, reviewed, increases_on) catch _ {
    return proof_only(true)
  }

  // allow(lost-edit): this only asks what publishing would do
  _ = publish_revision(edit plain, tx, id, reviewed, none) catch _ { return proof_only(false) }

  proof billing.waiting_never_costs_more(
    plain,
    held,
    customer,
    plain.latest_version(),
    number,
    day,
    day,
  )
  proof_only(
    not costs_more(
      billing.charge(held, customer, number, day),
      than: billing.charge(plain, customer, number, day),
    )
  )
}

fn list(_: Analyst, request: Request, _: Only<Wanted>, wanted: Wanted) -> Page<PublicationView> {
  records.read(request, state => {
    page = state.publications.all()
      .page(wanted.from, wanted.limit, (version, publication) => view(version, publication))
    Page { items: page.items, next: page.next }
  })
}

fn show_rates(_: Analyst, request: Request, version: Int, _: NoQuery) -> SheetBody {
  turns.read(request, state => SheetBody.of(error.found(state.publications.get(version)).sheet))
}
