// Sends the largest sheets through each route of the built server. Each case that `main` lists
// starts on an empty server.
import json { Json }
import tasks
import time { Date }
import web
import ./built {
  add_customer, client, Draft, draft_of, edited_draft, Edits, first_prefix, get_large,
  get_unless_too_large, in_days, issue_key, kill_and_restart, max_customers, max_prefixes,
  new_draft, publish, Rate, Row, rows, Schedule, send, set, Sheet, upload, with_server,
}

data Summary is Json { hidden_increases: Int }
data Review is Json { summary: Summary }
data Notice is Json { issued_on: Date, increases_on: Date, edits: Edits }
data Answer is Json { rate: Rate? }
data Customer is Json { earliest_increase_on: Date }

fn cheap_rows() -> List<Row> { rows(first_prefix, max_prefixes, 1) }

// These replace all the cheap rows, whose prefixes fall back to a dearer 44.
fn dear_rows() -> List<Row> { rows(44, 1, 2) + rows(first_prefix * 2, max_prefixes - 1, 3) }

fn cheap_to_dear() -> Edits {
  Edits { set: dear_rows(), remove: cheap_rows().map(row => row.prefix) }
}

fn upload_the_largest_sheet() {
  with_server("2G", (api, _) => {
    draft = new_draft(api)
    too_many = rows(first_prefix, max_prefixes + 1, 1)
    if upload(api, draft, too_many) != 409 { panic("a sheet over the limit wasn't refused") }
    if upload(api, draft, cheap_rows()) != 200 { panic("the largest sheet was refused") }
    if get_large<Sheet>(api, "/drafts/{draft}/rates").rates != cheap_rows() {
      panic("the draft differs")
    }
  })
}

fn replace_every_row_and_kill() {
  with_server("2G", (api, server) => {
    add_customer(api, "acme", 7)
    publish(api, draft_of(api, cheap_rows()))

    draft = edited_draft(api, cheap_to_dear())
    if api.post_json<Draft>("/drafts/{draft}/prune", "\{}").prefixes != max_prefixes {
      panic("a needed prefix was pruned")
    }

    summary = get_large<Review>(api, "/drafts/{draft}/review").summary
    if summary.hidden_increases != max_prefixes { panic("the review missed some increases") }
    publish(api, draft)

    kill_and_restart(edit server, "2G")
    if get_large<Sheet>(api, "/sheets/1").rates != cheap_rows() { panic("the first sheet differs") }
    if get_large<Sheet>(api, "/customers/acme/notices/2/sheet").rates != dear_rows() {
      panic("the second sheet differs")
    }

    notice = get_large<Notice>(api, "/customers/acme/notices/2")
    if notice.edits != cheap_to_dear() { panic("the notice's edits differ") }
    check_dear_rows_are_pending(api, "acme", notice)
  })
}

fn check_dear_rows_are_pending(api: web.Client, name: Str, notice: Notice) {
  today = api.get_json<Answer>("/customers/{name}/rate?number={first_prefix}")
  later =
    api.get_json<Answer>("/customers/{name}/rate?number={first_prefix}&date={notice.increases_on}")
  if today.rate != 1 or later.rate != 2 { panic("the increase wasn't staged") }

  // Until the notice period ends, the deck has the rows of both sheets.
  if get_large<Sheet>(api, "/customers/{name}/deck").rates.size != 2 * max_prefixes {
    panic("the deck lacks some rows")
  }

  day = notice.issued_on
  one_day = get_large<Schedule>(api, "/customers/{name}/schedule?since={day}&until={day}")
  if one_day.steps.size != 1 { panic("the step that sets those rows is missing") }

  all_days = get_unless_too_large(api, "/customers/{name}/schedule?since=2000-01-01", "fewer days")
  if all_days is not none { panic("a schedule over the limit wasn't refused") }
}

// A sheet is published to every customer at once, so that's how they come for their notices. They
// read as fast as the server sends, so none has to retry.
fn fetch_in_a_crowd() {
  with_server("2G", (api, _) => {
    crowd = List.filled_by(30, i => {
      name = "customer-{i}"
      add_customer(api, name, 7)
      (name, issue_key(api, name).key)
    })

    sheets = [cheap_rows(), dear_rows(), cheap_rows()]
    for rates in sheets { publish(api, draft_of(api, rates)) }
    statuses = tasks.map(crowd, ((name, key)) => {
      send(client(key), "GET", "/customers/{name}/notices/{sheets.size}").status
    })

    refused = statuses.count(status => status != 200)
    if refused > 0 {
      panic("{refused} of {crowd.size} customers didn't get their notice")
    }
  })
}

// The customer's first step sets 249,999 rows, so a second may edit one more, but not two.
fn reach_the_limit_on_edits() {
  with_server("2G", (api, _) => {
    publish(api, draft_of(api, rows(first_prefix, max_prefixes - 1, 1)))
    add_customer(api, "edge", 7)
    for raised in 1..=2 {
      draft = edited_draft(api, set(rows(first_prefix, raised, 2)))
      preview: Url = "/drafts/{draft}/preview?customer=edge&since=2000-01-01"
      is_refused = get_unless_too_large(api, preview, "fewer days") is none
      if is_refused != (raised == 2) { panic("the limit on a schedule's edits is wrong") }
    }
  })
}

// Of 1% of the cheap rows, this raises half, and replaces the rest with new prefixes.
fn daily_edits(day: Int) -> Edits {
  (from, half) = (first_prefix + day * 2_500, 1_250)
  Edits {
    set: rows(from, half, 2) + rows(from + max_prefixes, half, 2),
    remove: rows(from + half, half, 1).map(row => row.prefix),
  }
}

// Adds the customer, leaves them with 30 sheets pending, and returns the draft of one more.
//
// The real clock can't be moved. A notice period that grows by a day with each sheet gives their
// increases the dates that daily sheets would.
fn publish_a_month_to(api: web.Client, name: Str) -> Text {
  publish(api, draft_of(api, cheap_rows()))
  add_customer(api, name, 30)
  for day in 0..30 {
    publish(api, edited_draft(api, daily_edits(day)))
    terms = json.object().put("notice_days", 31 + day).finish()
    _ = api.request("/customers/{name}", web.Request { method: "PATCH", body: :json(terms) })
  }

  edited_draft(api, daily_edits(30))
}

fn get_in_time<T: Json + Owned>(api: web.Client, path: Url) -> T {
  began = Clock.monotonic()
  reply = get_large<T>(api, path)
  took = Clock.monotonic() - began
  if took > 10s { panic("a reply about a month of sheets took {took}") }
  reply
}

fn time_a_month() {
  with_server("2G", (api, _) => {
    draft = publish_a_month_to(api, "month")
    since = in_days(2)
    deck = get_in_time<Sheet>(api, "/customers/month/deck")
    schedule = get_in_time<Schedule>(api, "/customers/month/schedule?since={since}")
    preview = get_in_time<Schedule>(api, "/drafts/{draft}/preview?customer=month&since={since}")
    if deck.rates.size != max_prefixes + 30 * 1_250 { panic("the month's deck lacks some rows") }
    if schedule.steps.size != 30 or preview.steps.size != 31 { panic("a sheet has no step") }
  })
}

// Publishing with a date writes each customer's terms as well as their notice.
fn name_a_date_for_everyone() {
  with_server("2G", (api, _) => {
    add_customer(api, "acme", 7)
    draft = publish_a_month_to(api, "month")
    early: List<Text> = ["acme", "month"]
    late = List.filled_by(max_customers - early.size, i => "many-{i}")
    tasks.each_index(late.size, max_tasks: 16, i => add_customer(api, late[i], 7))

    named = in_days(120)
    preview = get_in_time<Schedule>(
      api,
      "/drafts/{draft}/preview?customer=month&since={named}&increases_on={named}",
    )
    if preview.steps.map(step => step.date) != [named] { panic("the preview ignored the date") }

    publish(api, draft, named)
    for name in early + ["many-999"] {
      if api.get_json<Customer>("/customers/{name}").earliest_increase_on != named {
        panic("{name} isn't held to the named date")
      }
    }
  })
}

fn main() {
  upload_the_largest_sheet()
  replace_every_row_and_kill()
  fetch_in_a_crowd()
  reach_the_limit_on_edits()
  time_a_month()
  name_a_date_for_everyone()
}
