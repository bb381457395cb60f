// A prefix above all the others rises on many days, so each step has one edit and a whole deck of
// exceptions. The dates go by the real clock, so don't run this across UTC midnight.
import json
import web
import ../test/built {
  add_customer, draft_if_room, draft_of, edited_draft, expect_status, first_prefix, get_large,
  get_unless_too_large, in_days, max_prefixes, one_above_the_rest, publish, Rate, restart, rows,
  Schedule, send, set, Step, with_server,
}

fn whole(rate: Int) -> Rate { Rate.units(rate * 1_000_000) }

fn rises(days: Int) -> List<Step> {
  List.filled_by(days, i => Step { date: in_days(i + 1), edits: set(rows(1, 1, whole(i + 2))) })
}

fn check_rises(api: web.Client, days: Int) {
  since = in_days(1)
  lines = rises(days).map(step => "{step.date},set,1,{step.edits.set[0].rate}\r\n")
  if send(api, "GET", "/customers/acme/schedule?since={since}&format=csv").text()
      != "effective_on,action,prefix,rate\r\n" + lines.join("") {
    panic("the CSV of {days} steps is wrong")
  }

  if get_unless_too_large(api, "/customers/acme/schedule?since={since}", "fewer days") is some(body)
      and json.decode<Schedule>(body).steps != rises(days) {
    panic("the JSON of {days} steps is wrong")
  }

  draft = edited_draft(api, set(rows(1, 1, 500)))
  if get_unless_too_large(api, "/drafts/{draft}/preview?customer=acme&since={since}", "fewer days")
        is some(body)
      and json.decode<Schedule>(body).steps.last()?.edits != set(rows(1, 1, 500)) {
    panic("the preview of {days} steps is wrong")
  }

  month = get_large<Schedule>(api, "/customers/acme/schedule?since={since}&until={in_days(30)}")
  if month.steps != rises(30) { panic("the first 30 steps are wrong") }
}

fn raise_one_prefix_daily() {
  with_server("4G", (api, _) => {
    add_customer(api, "acme", 0)
    publish(api, draft_of(api, one_above_the_rest(1)))
    for n in 1..=120 {
      publish(api, edited_draft(api, set(rows(1, 1, whole(n + 1)))), in_days(n))
      if n == 90 or n == 120 { check_rises(api, n) }
    }
  })
}

fn ask_for_days(api: web.Client, draft: Str, days: Int) {
  (since, until) = (in_days(1), in_days(days))
  csv: Url = "/customers/acme/schedule?since={since}&until={until}&format=csv"
  expect_status(api, "GET", csv, 200)

  schedule: Url = "/customers/acme/schedule?since={since}&until={until}"
  if get_unless_too_large(api, schedule, "fewer days") is none and days == 30 {
    panic("30 steps were refused")
  }

  preview: Url = "/drafts/{draft}/preview?customer=acme&since={since}&until={until}"
  _ = get_unless_too_large(api, preview, "fewer days")
}

// The longest prefixes and rates, nearly as many edits as there can be, and a server that's full.
// Wherever the limit falls, each period has to be given or refused as too large, and CSV given.
fn ask_for_every_length() {
  with_server("2G", (api, server) => {
    add_customer(api, "acme", 0)
    publish(
      api,
      draft_of(api, rows(44, 1, 1) + rows(first_prefix, max_prefixes - 1, 999_999.999998)),
    )
    for n in 1..=60 {
      edits = set(rows(44, 1, whole(n + 1)) + rows(first_prefix + n * 4_000, 4_000, 999_999.999999))
      publish(api, edited_draft(api, edits), in_days(n))
    }

    draft = edited_draft(api, set(rows(44, 1, 500)))
    while draft_if_room(api) is not none {}

    // Sheets take the most memory when they've been read from disk.
    restart(edit server, "2G")
    for days in 30..=60 by 2 { ask_for_days(api, draft, days) }
  })
}

fn main() {
  raise_one_prefix_daily()
  ask_for_every_length()
}
