// The routes for customers and their notice periods.
import error
import json { Json }
import time { Date }
import server/http { Created, Reply, Request, Response }
import server/verbs { Verbs }
import ./access { Analyst, Manager, Reader }
import ./paging { Page, Wanted }
import ./parameters { NoQuery, Only }
import ./records
import ./staging { Day, NoticeDays, Terms }
import ./state { Name, State }

pub fn add_routes(edit router: http.Router<Text>) {
  router.write("POST /customers", create)
  router.read("GET /customers", list)
  router.read("GET /customers/:customer", show)
  router.write("PATCH /customers/:customer", change_terms)
}

data NewCustomer is Json { name: Name, notice_days: NoticeDays }
data NewTerms is Json { notice_days: NoticeDays }

// `earliest_increase_on` is when a sheet that's published today could raise their prices.
pub data CustomerView is Json { name: Text, notice_days: Int, earliest_increase_on: Date }

fn view(name: Str, terms: Terms, today: Day) -> CustomerView {
  CustomerView {
    name,
    notice_days: terms.notice_days,
    earliest_increase_on: Date.from_day_number(terms.notice(today).increases_on),
  }
}

fn create(manager: Manager, request: Request, _: NoQuery, new: NewCustomer) -> Response {
  records.write(request, manager.caller, (state, tx) => {
    if state.customers.has(new.name) { fail error.conflict("that name is taken", code: "taken") }
    today = state.date_change(tx)
    terms = Terms { notice_days: new.notice_days }
    state.customers.insert(new.name, terms)
    if state.latest_version() > 0 { state.notify(new.name, terms, today) }
    Created(view(new.name, terms, today)).respond()
  })
}

fn list(_: Analyst, request: Request, _: Only<Wanted>, wanted: Wanted) -> Page<CustomerView> {
  records.read_today(request, (state, today) => {
    page = state.customers.all()
      .page(wanted.from, wanted.limit, (name, terms) => view(name, terms, today.day_number()))
    Page { items: page.items, next: page.next }
  })
}

fn show(reader: Reader, request: Request, _: NoQuery) -> CustomerView {
  claim before terms_view(_, customer, _) { customer == reader.customer }

  records.read_today(
    request,
    (state, today) => terms_view(state, reader.customer, today.day_number()),
  )
}

pub fn terms_view(state: State, customer: Str, today: Day) -> CustomerView {
  claim succeeds == state.customers.has(customer)

  // `billing.no_change_raises_a_price_early` covers each day before the date that's shown.
  claim if succeeds and state.customers.row(customer) is some(terms) {
    result.notice_days == terms.notice_days
      and result.earliest_increase_on.day_number()
        == max(today + terms.notice_days + 1, terms.no_increase_before)
  }

  view(customer, error.found(state.customers.get(customer)), today)
}

fn change_terms(
  manager: Manager,
  request: Request,
  customer: Str,
  _: NoQuery,
  new: NewTerms,
) -> Response {
  records.write(request, manager.caller, (state, tx) => {
    old_terms = error.found(state.customers.get(customer))
    today = state.date_change(tx)
    terms = old_terms.with_notice_days(new.notice_days, today)
    state.customers.put(customer, terms)
    http.json_of(200, view(customer, terms, today))
  })
}
