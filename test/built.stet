// Helpers for the scripts that run the built server. `api` is always a manager's client.
import exec
import io
import json { Json }
import settings
import time { Date }
import web

const manager_token: Literal = "the-token-of-the-manager"
pub const max_prefixes = 250_000
pub const max_customers = 10_000

// The longest prefixes that there are, since they take the most room and the most lookups.
pub const first_prefix = 441_000_000_000_000

// What's sent and received

pub type Rate = Decimal(6)

pub data Row is Json { prefix: Text, rate: Rate }
pub data Sheet is Json { rates: List<Row> }
pub data Edits is Json { set: List<Row>, remove: List<Text> }
pub data Step is Json { date: Date, edits: Edits }
pub data Schedule is Json { steps: List<Step> }
pub data Key is Json { id: Text, key: Text }
pub data Draft is Json { id: Text, revision: Int, prefixes: Int }
data Approval is Json { revision: Int, increases_on: Date? }

pub fn rows(from: Int, count: Int, rate: Rate) -> List<Row> {
  List.filled_by(count, i => Row { prefix: "{from + i}", rate })
}

// The prefix 1, above as many others as there can be.
pub fn one_above_the_rest(rate: Rate) -> List<Row> {
  rows(1, 1, rate) + rows(1_000_000, max_prefixes - 1, 0.01)
}

pub fn set(take set: List<Row>) -> Edits { Edits { set, remove: [] } }

// This goes by the real clock, as the server does, so its answer changes at UTC midnight.
pub fn in_days(days: Int) -> Date { time.date(Clock.now() + 24h * days) }

// Running the server

// Runs a case on an empty server, with a manager's client.
pub fn with_server<E>(memory: Setting, case: fn(web.Client, edit exec.Child) fails E) {
  var server = start(memory)
  case(client(manager_token), edit server)
  stop(server)
  io.remove_tree("data")
}

pub fn restart(edit server: exec.Child, memory: Setting) {
  stop(server)
  server = start(memory)
}

pub fn kill_and_restart(edit server: exec.Child, memory: Setting) {
  _ = exec.stop(server, :kill, 0s)
  server = start(memory)
}

// Starts the server, and waits until it says that it's ready.
fn start(memory: Setting) -> exec.Child {
  program = settings.program("PROGRAM") else panic("PROGRAM isn't set")
  options = exec.Start {
    output: :pipe,
    error: :inherit,
    overrides: exec.any_environment(),
    settings: [
      exec.EnvVar { name: "MANAGER_TOKENS", value: "mia:{manager_token}" },
      exec.EnvVar { name: "STET_MEMORY", value: memory },
    ],
  }

  :started(server) = exec.start(program, options) else panic("the server didn't start")
  if Exec.stream(server, :output)?.next() is none { panic("the server didn't start") }
  server
}

fn stop(server: exec.Child) {
  if exec.stop(server, :term, 10s) is not :exited(0) { panic("the server didn't stop cleanly") }
}

// Requests

pub fn client(take token: Text) -> web.Client {
  url = settings.url("URL") else panic("URL isn't set")
  web.Client { site: web.site(url), auth: web.bearer_from_secret(token, url), timeout: 3m }
}

// Returns the reply whatever its status is, and doesn't retry.
pub fn send(caller: web.Client, method: Literal, path: Url, body: Str = "") -> web.Response {
  var call = web.Request { method, max_body: 512 << 20, effect: :once }
  if not body.is_empty() { call.body = :json(body) }
  :response(response) = caller.send(path, call) else panic("{method} {path} got no answer")
  response
}

pub fn expect_status(api: web.Client, method: Literal, path: Url, expected: Int) {
  status = send(api, method, path).status
  if status != expected { panic("{method} {path} got {status}, and not {expected}") }
}

pub fn get_large<T: Json + Owned>(api: web.Client, path: Url) -> T {
  json.decode<T>(api.request(path, web.Request { max_body: 256 << 20 }).body)
}

// Returns the reply, or none if it's refused as too large, with this advice.
pub fn get_unless_too_large(api: web.Client, path: Url, advice: Str) -> List<u8>? {
  response = send(api, "GET", path)
  if response.status == 200 { return response.body }
  if response.status != 409
      or not response.body.contains("schedule_too_large")
      or not response.body.contains(advice) {
    panic("GET {path} got {response.status}")
  }

  none
}

// Returns the reply, or none if the server is full.
pub fn post_if_room(api: web.Client, path: Url, body: Str) -> web.Response? {
  response = send(api, "POST", path, body)
  if response.status == 507 { return none }
  if not response.ok() { panic("POST {path} got {response.status}") }
  response
}

// Customers

pub fn add_customer(api: web.Client, name: Str, notice_days: Int) {
  wanted = json.object().put("name", name).put("notice_days", notice_days).finish()
  _ = api.post("/customers", :json(wanted))
}

pub fn issue_key(api: web.Client, customer: Str) -> Key {
  api.post_json<Key>("/keys", json.object().put("role", "customer").put("name", customer).finish())
}

// Drafting and publishing. Each function that makes a draft returns its id.

pub fn draft_if_room(api: web.Client) -> Text? {
  json.decode<Draft>((try post_if_room(api, "/drafts", `{"title":"Large"}`)).body).id
}

pub fn new_draft(api: web.Client) -> Text {
  draft_if_room(api) else panic("there's no room for a draft")
}

// Returns the reply's status.
pub fn upload(api: web.Client, draft: Str, take rates: List<Row>) -> Int {
  send(api, "PUT", "/drafts/{draft}/rates", json.encode(Sheet { rates })).status
}

pub fn draft_of(api: web.Client, take rates: List<Row>) -> Text {
  draft = new_draft(api)
  if upload(api, draft, rates) != 200 { panic("a sheet was refused") }
  draft
}

pub fn edited_draft(api: web.Client, edits: Edits) -> Text {
  draft = new_draft(api)
  _ = api.post("/drafts/{draft}/edits", :json(json.encode(edits)))
  draft
}

pub fn publish(api: web.Client, draft: Str, increases_on: Date? = none) {
  revision = api.get_json<Draft>("/drafts/{draft}").revision
  _ = api.post("/drafts/{draft}/publish", :json(json.encode(Approval { revision, increases_on })))
}

// Publishes sheets that each reprice this prefix, until there's no room. Returns how many fitted.
pub fn fill_with_sheets(api: web.Client, prefix: Int) -> Int {
  var published = 0
  while draft_if_room(api) is some(draft) {
    edits = json.encode(set(rows(prefix, 1, Rate.units(published + 1))))
    if post_if_room(api, "/drafts/{draft}/edits", edits) is none { break }
    if post_if_room(api, "/drafts/{draft}/publish", `{"revision":2}`) is none { break }
    published += 1
  }

  published
}
