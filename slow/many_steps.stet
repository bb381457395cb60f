// A prefix above all the others rises on many days, so each step has one edit and a whole deck of
// exceptions. The dates go by the real clock, so don't run this across UTC midnight.
import json
import time
import web
import ../test/built {
  add_customer, edited_draft, get_large, get_unless_too_large, one_above_the_rest, publish_sheet,
  publish_with_date, Rate, rows, Schedule, send, set, Step, with_server,
}

fn in_days(days: Int) -> time.Date { time.date(Clock.now() + 24h * days) }

fn whole(rate: Int) -> Rate { Rate.units(rate * 1_000_000) }

fn rises(days: Int) -> List<Step> {
  List.filled_by(days, i => Step { date: in_days(i + 1), edits: set(rows(1, 1, whole(i + 2))) })
}

fn check_rises(api: web.Client, days: Int) {
  since = in_days(1)
  lines = rises(days).map(step => "{step.date},set,1,{step.edits.set[0].rate}\r\n")
  if send(api, "GET", "/customers/acme/schedule?since={since}&format=csv").text()
      != "effective_on,action,prefix,rate\r\n" + lines.join("") {
    panic("the CSV of {days} steps is wrong")
  }

  if get_unless_too_large(api, "/customers/acme/schedule?since={since}", "fewer days") is some(body)
      and json.decode<Schedule>(body).steps != rises(days) {
    panic("the JSON of {days} steps is wrong")
  }

  draft = edited_draft(api, set(rows(1, 1, 500)))
  if get_unless_too_large(api, "/drafts/{draft}/preview?customer=acme&since={since}", "fewer days")
        is some(body)
      and json.decode<Schedule>(body).steps.last()?.edits != set(rows(1, 1, 500)) {
    panic("the preview of {days} steps is wrong")
  }

  month = get_large<Schedule>(api, "/customers/acme/schedule?since={since}&until={in_days(30)}")
  if month.steps != rises(30) { panic("the first 30 steps are wrong") }
}

fn raise_one_prefix_daily() {
  with_server("4G", (api, _) => {
    add_customer(api, "acme", 0)
    publish_sheet(api, one_above_the_rest(1))
    for n in 1..=120 {
      publish_with_date(api, edited_draft(api, set(rows(1, 1, whole(n + 1)))), in_days(n))
      if n == 90 or n == 120 { check_rises(api, n) }
    }
  })
}

fn main() { raise_one_prefix_daily() }
