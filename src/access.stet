// Who a caller is, and what they may do. A handler names one of the callers below as its first
// parameter, and doesn't test roles itself.
import codec
import error
import json { Json }
import server/auth
import server/config
import server/http { SignedIn }
import server/verbs
import ./state { database }

// A higher role includes the lower ones.
pub const customer_role = 0
pub const analyst_role = 1
pub const manager_role = 2

// Who a key can be issued to. Managers are named in a setting, so no request can make one.
pub table KeyRole | rank: Int {
  customer        | customer_role
  analyst         | analyst_role
}

pub KeyRole is Json

// The prefix keeps an analyst and a customer of the same name apart.
fn caller_id(role: KeyRole, name: Str) -> Text { "{role.name}:{name}" }

pub fn sign_in(managers: config.Tokens, request: http.SignInRequest) -> auth.SignIn<Text> {
  if auth.verify_token(request.bearer(), managers) is some(proof) {
    return auth.by_proof(proof, manager_role)
  }

  auth.by_hash(request.bearer(), hash => {
    (_, key) = database.state().keys.find(it => it.hash, codec.hex(hash)) else return :unknown
    :found(caller_id(key.role, key.name), key.role.rank)
  })
}

pub type Analyst = http.Staff<Text>
pub type Manager = verbs.HasRole<Text, manager_role>

// Someone who may read about the customer in the path: that customer, or any of the staff.
pub check Reader { pub readonly customer: Text }

data OfCustomer { customer: Text }

pub Reader is verbs.Caller<Text> {
  checks = ["that customer or staff"]
  may_write = false

  fn admit(take by: SignedIn<Text>, given: OfCustomer, edit _tx: verbs.NoDatabase) -> Reader {
    claim succeeds == (by.role >= analyst_role or by.id == "customer:{given.customer}")
    claim if succeeds { result.customer == given.customer }

    // Another customer gets 404, so they can't tell which names are in use.
    if by.role < analyst_role and by.id != caller_id(:customer, given.customer) {
      fail error.not_found()
    }

    Reader { customer: given.customer }
  }
}
