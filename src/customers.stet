// The routes for customers and their notice periods.
import error
import json { Json }
import server/http { Created, Reply, Request, Response }
import server/verbs { Verbs }
import ./access { Analyst, Manager, Reader }
import ./paging { Page, Wanted }
import ./staging { NoticeDays }
import ./state { Customer, database, Name }

pub fn add_routes(edit router: http.Router<Text>) {
  router.write("POST /customers", create)
  router.read("GET /customers", list)
  router.read("GET /customers/:customer", show)
}

data NewCustomer is Json { name: Name, notice_days: NoticeDays }
data CustomerView is Json { name: Text, notice_days: Int }

fn view(name: Str, customer: Customer) -> CustomerView {
  CustomerView { name, notice_days: customer.notice_days }
}

fn create(manager: Manager, request: Request, new: NewCustomer) -> Response {
  database.write(request, manager.caller, (state, tx) => {
    if state.customers.has(new.name) { fail error.conflict("that name is taken", code: "taken") }
    customer = Customer { notice_days: new.notice_days }
    state.customers.insert(new.name, customer)
    today = state.date_change(tx)
    if state.latest_version() > 0 { state.notify(new.name, customer, today) }
    Created(view(new.name, customer)).respond()
  })
}

fn list(_: Analyst, request: Request, wanted: Wanted) -> Page<CustomerView> {
  database.read(request, state => {
    page = state.customers.all()
      .page(wanted.from, wanted.limit, (name, customer) => view(name, customer))
    Page { items: page.items, next: page.next }
  })
}

fn show(reader: Reader) -> CustomerView {
  view(reader.customer, error.found(database.state().customers.get(reader.customer)))
}
