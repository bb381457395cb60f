// Sends the largest sheets through each route of the built server, and checks that they're still
// there after a kill, and that a crowd of customers can fetch them. Then it times a month of them,
// and names a date for as many customers as there can be.
import exec
import json { Json }
import tasks
import time
import web
import ./built {
  add_customer, client, Draft, edited_draft, Edits, first_prefix, get_large, manager_token,
  max_customers, max_prefixes, new_draft, publish_edits, publish_with_date, Rate, rows, Schedule,
  Sheet, start, upload,
}

data Summary is Json { hidden_increases: Int }
data Review is Json { summary: Summary }
data Notice is Json { issued_on: time.Date, increases_on: time.Date, edits: Edits }
data Answer is Json { rate: Rate? }
data Customer is Json { earliest_increase_on: time.Date }
data Issued is Json { key: Text }

// A sheet is published to every customer at once, so that's how they come for their notices.
fn fetch_in_a_crowd(api: web.Client) {
  crowd = List.filled_by(30, i => {
    name = "customer-{i}"
    add_customer(api, name, 7)
    wanted = json.object().put("role", "customer").put("name", name).finish()
    (name, api.post_json<Issued>("/keys", wanted).key)
  })

  draft = new_draft(api)
  _ = upload(api, draft, Sheet { rates: rows(first_prefix, max_prefixes, 1) })
  _ = api.post("/drafts/{draft}/publish", :json(`{"revision":2}`))

  were_served = tasks.map(crowd, ((name, key)) => {
    reply = client(key)
      .send("/customers/{name}/notices/3", web.Request { max_body: 256 << 20, effect: :once })
    reply is :response(response) and response.status == 200
  })

  refused = were_served.count(was_served => not was_served)
  if refused > 0 {
    panic("{refused} of {crowd.size} customers didn't get their notice")
  }
}

fn is_too_large(api: web.Client, path: Url) -> Bool {
  api.send(path, web.Request {}) is :response(response)
    and response.status == 409
    and response.body.contains("schedule_too_large")
}

// A new customer's first step sets 249,999 rows, so a second may edit one more, but not two.
fn reach_the_limit_on_edits(api: web.Client) {
  publish_edits(api, Edits { set: [], remove: ["{first_prefix}"] })
  add_customer(api, "edge", 7)
  for raised in 1..=2 {
    draft = edited_draft(api, Edits { set: rows(first_prefix + 1, raised, 2), remove: [] })
    if is_too_large(api, "/drafts/{draft}/preview?customer=edge&since=2000-01-01")
        != (raised == 2) {
      panic("the limit on a schedule's edits is wrong")
    }
  }

  publish_edits(api, Edits { set: rows(first_prefix, 1, 1), remove: [] })
}

// Of 1% of the rows, this raises half, and replaces the rest with new prefixes.
fn daily_edits(day: Int) -> Edits {
  (from, half) = (first_prefix + day * 2_500, 1_250)
  Edits {
    set: rows(from, half, 2) + rows(from + max_prefixes, half, 2),
    remove: rows(from + half, half, 1).map(row => row.prefix),
  }
}

fn get_in_time<T: Json + Owned>(api: web.Client, path: Url) -> T {
  began = Clock.monotonic()
  reply = get_large<T>(api, path)
  took = Clock.monotonic() - began
  if took > 10s { panic("a reply about a month of sheets took {took}") }
  reply
}

// The real clock can't be moved. A notice period that grows by a day with each sheet gives their
// increases the dates that daily sheets would.
fn time_a_month(api: web.Client) {
  add_customer(api, "month", 30)
  for day in 0..30 {
    publish_edits(api, daily_edits(day))
    terms = json.object().put("notice_days", 31 + day).finish()
    _ = api.request("/customers/month", web.Request { method: "PATCH", body: :json(terms) })
  }

  draft = edited_draft(api, daily_edits(30))
  since = time.date(Clock.now() + 48h)
  deck = get_in_time<Sheet>(api, "/customers/month/deck")
  schedule = get_in_time<Schedule>(api, "/customers/month/schedule?since={since}")
  preview = get_in_time<Schedule>(api, "/drafts/{draft}/preview?customer=month&since={since}")
  if deck.rates.size != max_prefixes + 30 * 1_250 { panic("the month's deck lacks some rows") }
  if schedule.steps.size != 30 or preview.steps.size != 31 { panic("a sheet has no step") }
}

// Publishing with a date writes each customer's terms as well as their notice.
fn name_a_date_for_everyone(api: web.Client) {
  added_so_far = 33
  _ = tasks.map_index(
    max_customers - added_so_far,
    max_tasks: 16,
    i => add_customer(api, "many-{i}", 7),
  )

  draft = edited_draft(api, daily_edits(30))
  named = time.date(Clock.now() + 24h * 120)
  preview = get_in_time<Schedule>(
    api,
    "/drafts/{draft}/preview?customer=month&since={named}&increases_on={named}",
  )
  if preview.steps.map(step => step.date) != [named] { panic("the preview ignored the date") }

  publish_with_date(api, draft, named)
  for name in ["acme", "many-999", "month"] {
    if api.get_json<Customer>("/customers/{name}").earliest_increase_on != named {
      panic("{name} isn't held to the named date")
    }
  }
}

fn main() {
  var server = start("2G")
  api = client(manager_token)
  _ = api.post("/customers", :json(`{"name":"acme","notice_days":7}`))

  first = new_draft(api)
  cheap = Sheet { rates: rows(first_prefix, max_prefixes, 1) }
  too_many = Sheet { rates: rows(first_prefix, max_prefixes + 1, 1) }
  if upload(api, first, too_many) != 409 { panic("a sheet over the limit wasn't refused") }
  if upload(api, first, cheap) != 200 { panic("the largest sheet was refused") }
  if get_large<Sheet>(api, "/drafts/{first}/rates") != cheap { panic("the draft differs") }
  _ = api.post("/drafts/{first}/publish", :json(`{"revision":2}`))

  // This replaces every row, and the old prefixes all fall back to a dearer 44.
  second = new_draft(api)
  dear = Sheet { rates: rows(44, 1, 2) + rows(first_prefix * 2, max_prefixes - 1, 3) }
  edits = Edits { set: dear.rates, remove: cheap.rates.map(row => row.prefix) }
  _ = api.post("/drafts/{second}/edits", :json(json.encode(edits)))
  if api.post_json<Draft>("/drafts/{second}/prune", "\{}").prefixes != max_prefixes {
    panic("a needed prefix was pruned")
  }

  summary = get_large<Review>(api, "/drafts/{second}/review").summary
  if summary.hidden_increases != max_prefixes { panic("the review missed some increases") }
  _ = api.post("/drafts/{second}/publish", :json(`{"revision":3}`))

  _ = exec.stop(server, :kill, 0s)
  server = start("2G")
  if get_large<Sheet>(api, "/sheets/1") != cheap { panic("the first sheet differs") }
  if get_large<Sheet>(api, "/customers/acme/notices/2/sheet") != dear {
    panic("the second sheet differs")
  }

  notice = get_large<Notice>(api, "/customers/acme/notices/2")
  if notice.edits != edits { panic("the notice's edits differ") }

  today = api.get_json<Answer>("/customers/acme/rate?number={first_prefix}")
  later =
    api.get_json<Answer>("/customers/acme/rate?number={first_prefix}&date={notice.increases_on}")
  if today.rate != 1 or later.rate != 2 { panic("the increase wasn't staged") }

  // Until the notice period ends, the deck has the rows of both sheets.
  if get_large<Sheet>(api, "/customers/acme/deck").rates.size != 2 * max_prefixes {
    panic("the deck lacks some rows")
  }

  day = notice.issued_on
  if get_large<Schedule>(api, "/customers/acme/schedule?since={day}&until={day}").steps.size != 1 {
    panic("the step that sets those rows is missing")
  }

  if not is_too_large(api, "/customers/acme/schedule?since=2000-01-01") {
    panic("a schedule over the limit wasn't refused")
  }

  fetch_in_a_crowd(api)
  reach_the_limit_on_edits(api)
  time_a_month(api)
  name_a_date_for_everyone(api)

  if exec.stop(server, :term, 10s) is not :exited(0) { panic("the server didn't stop cleanly") }
}
