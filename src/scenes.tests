// Helpers for the tests that run the real server on a simulated network, disk and clock. Each
// scene starts on 2027-03-01, just after 09:00 UTC.
import json
import server/scenarios { Reply, TestClient, as_user, day, move_clock }
import ./main
import ./sheets { Rate, Sheet }
import ./switches { Schedule }
import ./wire { SheetBody }

const manager_token = "the-token-of-the-manager"

// The edits for a first sheet, in which 447 is cheaper than the prefixes above and below it.
pub const uk_rates =
  `{"set":[{"prefix":"44","rate":0.02},{"prefix":"447","rate":0.01},{"prefix":"4479","rate":0.09}]}`

pub fn with_server(scene: fn()) {
  scenarios.run(main.main, settings: ["MANAGER_TOKENS=mia:{manager_token}"], scene)
}

// This only reaches the end of March.
pub fn date_of(days_from_start: Int) -> Text { "2027-03-{(1 + days_from_start).zero_pad(2)}" }

pub fn manager() -> TestClient {
  as_user("mia").with_header("authorization", "Bearer {manager_token}")
}

pub fn add_customer(name: Str, notice_days: Int) -> Reply {
  manager()
    .post("/customers", json.object().put("name", name).put("notice_days", notice_days).finish())
}

pub fn issue_key(role: Str, name: Str) -> Reply {
  manager().post("/keys", json.object().put("role", role).put("name", name).finish())
}

pub fn holder_of(key: Reply) -> TestClient {
  as_user(key.text_at("name")).with_header("authorization", "Bearer {key.text_at("key")}")
}

pub fn new_analyst(name: Str) -> TestClient { holder_of(issue_key("analyst", name)) }

pub fn new_customer(name: Str, notice_days: Int) -> TestClient {
  expect add_customer(name, notice_days).status() == 201
  holder_of(issue_key("customer", name))
}

// Returns the new draft's path.
pub fn new_draft(analyst: TestClient) -> Text {
  id = analyst.post("/drafts", `{"title":"Spring rates"}`).text_at("id")
  "/drafts/{id}"
}

// Returns the JSON for an edit that sets one rate.
pub fn set(prefix: Str, rate: Str) -> Text {
  `{"set":[{"prefix":"` + prefix + `","rate":` + rate + "}]}"
}

pub fn edited_draft(analyst: TestClient, edits: Str) -> Text {
  draft = new_draft(analyst)
  expect analyst.post("{draft}/edits", edits).status() == 200
  draft
}

pub fn draft_of(sheet: Sheet) -> Text {
  draft = new_draft(manager())
  expect manager().put("{draft}/rates", json.encode(SheetBody.of(sheet))).status() == 200
  draft
}

pub fn publish(draft: Str, increases_on: Str? = none) -> Reply {
  var approval = json.object().put("revision", manager().get(draft).int_at("revision"))
  if increases_on is some(date) { approval = approval.put("increases_on", date) }
  manager().post("{draft}/publish", approval.finish())
}

pub fn publish_edits(edits: Str, increases_on: Str? = none) {
  expect publish(edited_draft(manager(), edits), increases_on).status() == 201
}

// On March 1, acme is added on 7 days' notice and zen on 0, and a sheet is published. On March 2,
// a draft lowers 44, removes the cheaper 447, and withdraws 5. The scene gets acme, zen and that.
pub fn with_a_mixed_draft(scene: fn(TestClient, TestClient, Str)) {
  with_server(() => {
    (acme, zen) = (new_customer("acme", 7), new_customer("zen", 0))
    publish_edits(
      `{"set":[{"prefix":"44","rate":0.05},{"prefix":"447","rate":0.01},{"prefix":"5","rate":0.02}]}`
    )
    move_clock(day)
    edits = `{"set":[{"prefix":"44","rate":0.03}],"remove":["447","5"]}`
    scene(acme, zen, edited_draft(manager(), edits))
  })
}

// Gets what's under the customer's own path, such as "deck" or "notices/2".
pub fn own(customer: TestClient, rest: Str) -> Reply {
  customer.get("/customers/{customer.name}/{rest}")
}

pub fn earliest_increase(customer: TestClient) -> Text {
  customer.get("/customers/{customer.name}").text_at("earliest_increase_on")
}

// Returns the customer's rate as JSON, which is null if there's none.
pub fn rate(customer: TestClient, number: Str, date: Str) -> Text {
  own(customer, "rate?number={number}&date={date}").json_at("rate")
}

fn shown(rate: Rate?) -> Text {
  rate.map(it => it.text().without_trailing_zeros()) else "none"
}

// Returns a line for each step of a schedule, which has its date and its changes.
pub fn outline(reply: Reply) -> List<Text> {
  json.decode<Schedule>(reply.body).steps.map(step => {
    changes = step.changes.map(change => {
      "{change.prefix} {change.kind.name} {shown(change.old_rate)} to {shown(change.new_rate)}"
    })

    "{step.date}: {changes.join(", ")}"
  })
}

// Returns a refusal's status, its code, and the field that it blames.
pub fn fault(refusal: Reply) -> (Int, Text, Text) {
  (refusal.status(), refusal.text_at("error"), refusal.text_at("field"))
}
