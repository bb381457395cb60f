// The routes by which a manager issues and revokes the keys of analysts and customers.
import codec
import error
import json { Json }
import server/auth
import server/http { Request, Response }
import server/verbs { Verbs }
import ./access { KeyRole, Manager }
import ./paging { Page, Wanted }
import ./parameters { NoQuery, Only }
import ./records
import ./state { ApiKey, Name }

pub fn add_routes(edit router: http.Router<Text>) {
  router.write("POST /keys", issue)
  router.read("GET /keys", list)
  router.write("DELETE /keys/:id", revoke)
}

data NewKey is Json { role: KeyRole, name: Name }
data KeyView is Json { id: Text, role: KeyRole, name: Text }

fn issue(manager: Manager, request: Request, _: NoQuery, new: NewKey) -> Response {
  token = auth.new_token()
  records.write(request, manager.caller, (state, tx) => {
    if new.role is :customer and not state.customers.has(new.name) {
      fail error.conflict("there is no customer of that name", code: "unknown_customer")
    }

    id = tx.new_id()
    state.keys.insert(id, ApiKey { hash: codec.hex(token.hash), role: new.role, name: new.name })
    http.json_of(201, KeyView { id, role: new.role, name: new.name }).with_token("key", token)
  })
}

fn list(_: Manager, request: Request, _: Only<Wanted>, wanted: Wanted) -> Page<KeyView> {
  records.read(request, state => {
    page = state.keys.all()
      .page(wanted.from, wanted.limit, (id, key) => KeyView { id, role: key.role, name: key.name })
    Page { items: page.items, next: page.next }
  })
}

fn revoke(manager: Manager, request: Request, id: Str, _: NoQuery) -> Response {
  records.write(request, manager.caller, (state, _) => {
    if not state.keys.has(id) { fail error.not_found() }
    state.keys.remove(id)
    http.empty(204)
  })
}
