// Sends the largest sheets through each route of the built server, and checks that they're still
// there after a kill, and that a crowd of customers can fetch them.
import exec
import json { Json }
import settings
import tasks
import time
import web

const manager_token: Literal = "the-token-of-the-manager"
const max_prefixes = 250_000

// The longest prefixes that there are, since they take the most room and the most lookups.
const first_prefix = 441_000_000_000_000

type Rate = Decimal(6)

data Row is Json { prefix: Text, rate: Rate }
data Sheet is Json { rates: List<Row> }
data Edits is Json { set: List<Row>, remove: List<Text> }
data Draft is Json { id: Text, revision: Int, prefixes: Int }
data Summary is Json { hidden_increases: Int }
data Review is Json { summary: Summary }
data Notice is Json { increases_on: time.Date, edits: Edits }
data Answer is Json { rate: Rate? }
data Issued is Json { key: Text }

// Starts the server, and waits until it says that it's ready.
fn start() -> exec.Child {
  program = settings.program("PROGRAM") else panic("PROGRAM isn't set")
  options = exec.Start {
    output: :pipe,
    error: :inherit,
    overrides: exec.any_environment(),
    settings: [
      exec.EnvVar { name: "MANAGER_TOKENS", value: "mia:{manager_token}" },
      exec.EnvVar { name: "STET_MEMORY", value: "2G" },
    ],
  }

  :started(server) = exec.start(program, options) else panic("the server didn't start")
  if Exec.stream(server, :output)?.next() is none { panic("the server didn't start") }
  server
}

fn rows(from: Int, count: Int, rate: Rate) -> List<Row> {
  List.filled_by(count, i => Row { prefix: "{from + i}", rate })
}

fn get_large<T: Json + Owned>(api: web.Client, path: Url) -> T {
  json.decode<T>(api.request(path, web.Request { max_body: 256 << 20 }).body)
}

fn new_draft(api: web.Client) -> Text { api.post_json<Draft>("/drafts", `{"title":"Large"}`).id }

fn upload(api: web.Client, id: Str, sheet: Sheet) -> Int {
  call = web.Request { method: "PUT", body: :json(json.encode(sheet)) }
  :response(response) = api.send("/drafts/{id}/rates", call) else panic("the upload got no answer")
  response.status
}

fn client(take token: Text) -> web.Client {
  url = settings.url("URL") else panic("URL isn't set")
  web.Client { site: web.site(url), auth: web.bearer_from_secret(token, url), timeout: 3m }
}

// A sheet is published to every customer at once, so that's how they come for their notices.
fn fetch_in_a_crowd(api: web.Client) {
  crowd = List.filled_by(30, i => {
    name = "customer-{i}"
    _ = api.post(
      "/customers",
      :json(json.object().put("name", name).put("notice_days", 7).finish()),
    )
    wanted = json.object().put("role", "customer").put("name", name).finish()
    (name, api.post_json<Issued>("/keys", wanted).key)
  })

  draft = new_draft(api)
  _ = upload(api, draft, Sheet { rates: rows(first_prefix, max_prefixes, 1) })
  _ = api.post("/drafts/{draft}/publish", :json(`{"revision":2}`))

  were_served = tasks.map(crowd, ((name, key)) => {
    reply = client(key)
      .send("/customers/{name}/notices/3", web.Request { max_body: 256 << 20, effect: :once })
    reply is :response(response) and response.status == 200
  })

  refused = were_served.count(was_served => not was_served)
  if refused > 0 {
    panic("{refused} of {crowd.size} customers didn't get their notice")
  }
}

fn main() {
  var server = start()
  api = client(manager_token)
  _ = api.post("/customers", :json(`{"name":"acme","notice_days":7}`))

  first = new_draft(api)
  cheap = Sheet { rates: rows(first_prefix, max_prefixes, 1) }
  too_many = Sheet { rates: rows(first_prefix, max_prefixes + 1, 1) }
  if upload(api, first, too_many) != 409 { panic("a sheet over the limit wasn't refused") }
  if upload(api, first, cheap) != 200 { panic("the largest sheet was refused") }
  if get_large<Sheet>(api, "/drafts/{first}/rates") != cheap { panic("the draft differs") }
  _ = api.post("/drafts/{first}/publish", :json(`{"revision":2}`))

  // This replaces every row, and the old prefixes all fall back to a dearer 44.
  second = new_draft(api)
  dear = Sheet { rates: rows(44, 1, 2) + rows(first_prefix * 2, max_prefixes - 1, 3) }
  edits = Edits { set: dear.rates, remove: cheap.rates.map(row => row.prefix) }
  _ = api.post("/drafts/{second}/edits", :json(json.encode(edits)))
  if api.post_json<Draft>("/drafts/{second}/prune", "\{}").prefixes != max_prefixes {
    panic("a needed prefix was pruned")
  }

  summary = get_large<Review>(api, "/drafts/{second}/review").summary
  if summary.hidden_increases != max_prefixes { panic("the review missed some increases") }
  _ = api.post("/drafts/{second}/publish", :json(`{"revision":3}`))

  _ = exec.stop(server, :kill, 0s)
  server = start()
  if get_large<Sheet>(api, "/sheets/1") != cheap { panic("the first sheet differs") }
  if get_large<Sheet>(api, "/customers/acme/notices/2/sheet") != dear {
    panic("the second sheet differs")
  }

  notice = get_large<Notice>(api, "/customers/acme/notices/2")
  if notice.edits != edits { panic("the notice's edits differ") }

  today = api.get_json<Answer>("/customers/acme/rate?number={first_prefix}")
  later =
    api.get_json<Answer>("/customers/acme/rate?number={first_prefix}&date={notice.increases_on}")
  if today.rate != 1 or later.rate != 2 { panic("the increase wasn't staged") }

  fetch_in_a_crowd(api)

  if exec.stop(server, :term, 10s) is not :exited(0) { panic("the server didn't stop cleanly") }
}
