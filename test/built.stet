// Helpers for the scripts that run the built server.
import exec
import json { Json }
import settings
import web

pub const manager_token: Literal = "the-token-of-the-manager"
pub const max_prefixes = 250_000
pub const max_customers = 10_000

// The longest prefixes that there are, since they take the most room and the most lookups.
pub const first_prefix = 441_000_000_000_000

pub type Rate = Decimal(6)

pub data Row is Json { prefix: Text, rate: Rate }
pub data Sheet is Json { rates: List<Row> }
pub data Edits is Json { set: List<Row>, remove: List<Text> }
pub data Draft is Json { id: Text, revision: Int, prefixes: Int }

// Starts the server, and waits until it says that it's ready.
pub fn start(memory: Setting) -> exec.Child {
  program = settings.program("PROGRAM") else panic("PROGRAM isn't set")
  options = exec.Start {
    output: :pipe,
    error: :inherit,
    overrides: exec.any_environment(),
    settings: [
      exec.EnvVar { name: "MANAGER_TOKENS", value: "mia:{manager_token}" },
      exec.EnvVar { name: "STET_MEMORY", value: memory },
    ],
  }

  :started(server) = exec.start(program, options) else panic("the server didn't start")
  if Exec.stream(server, :output)?.next() is none { panic("the server didn't start") }
  server
}

pub fn client(take token: Text) -> web.Client {
  url = settings.url("URL") else panic("URL isn't set")
  web.Client { site: web.site(url), auth: web.bearer_from_secret(token, url), timeout: 3m }
}

pub fn rows(from: Int, count: Int, rate: Rate) -> List<Row> {
  List.filled_by(count, i => Row { prefix: "{from + i}", rate })
}

pub fn get_large<T: Json + Owned>(api: web.Client, path: Url) -> T {
  json.decode<T>(api.request(path, web.Request { max_body: 256 << 20 }).body)
}

pub fn add_customer(api: web.Client, name: Str, notice_days: Int) {
  wanted = json.object().put("name", name).put("notice_days", notice_days).finish()
  _ = api.post("/customers", :json(wanted))
}

pub fn new_draft(api: web.Client) -> Text {
  api.post_json<Draft>("/drafts", `{"title":"Large"}`).id
}

pub fn upload(api: web.Client, id: Str, sheet: Sheet) -> Int {
  call = web.Request { method: "PUT", body: :json(json.encode(sheet)) }
  :response(response) = api.send("/drafts/{id}/rates", call) else panic("the upload got no answer")
  response.status
}

pub fn edited_draft(api: web.Client, edits: Edits) -> Text {
  draft = new_draft(api)
  _ = api.post("/drafts/{draft}/edits", :json(json.encode(edits)))
  draft
}

pub fn publish_edits(api: web.Client, edits: Edits) {
  _ = api.post("/drafts/{edited_draft(api, edits)}/publish", :json(`{"revision":2}`))
}
