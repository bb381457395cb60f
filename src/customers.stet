// The routes for customers and their notice periods.
import error
import json { Json }
import server/http { Created, Reply, Request, Response }
import server/verbs { Verbs }
import ./access { Manager }
import ./staging { NoticeDays }
import ./state { Customer, database, Name }

pub fn add_routes(edit router: http.Router<Text>) { router.write("POST /customers", create) }

data NewCustomer is Json { name: Name, notice_days: NoticeDays }
data CustomerView is Json { name: Text, notice_days: Int }

fn create(manager: Manager, request: Request, new: NewCustomer) -> Response {
  database.write(request, manager.caller, (state, _) => {
    if state.customers.has(new.name) { fail error.conflict("that name is taken", code: "taken") }
    state.customers.insert(new.name, Customer { notice_days: new.notice_days })
    Created(CustomerView { name: new.name, notice_days: new.notice_days }).respond()
  })
}
