// Sheets with no prefix in common all wait for one named date, so a single step has millions of
// edits.
import json
import time
import web
import ./built {
  add_customer, draft_of, get_large, get_unless_too_large, in_days, max_prefixes, publish, Row,
  rows, Schedule, Sheet, with_server,
}

fn nth_sheet(n: Int) -> List<Row> {
  rows(100_000_000_000_000 + max_prefixes * n, max_prefixes, 0.01)
}

// Returns whether the step was given. If it isn't, the refusal has to say what to do instead.
fn is_step_given(api: web.Client, date: time.Date, removed: Int) -> Bool {
  as_json: Url = "/customers/acme/schedule?since={date}&until={date}"
  as_csv: Url = "/customers/acme/schedule?since={date}&until={date}&format=csv"
  advice = "load that day's deck"
  match (get_unless_too_large(api, as_json, advice), get_unless_too_large(api, as_csv, advice)) {
    (none, none) => false
    (some(body), some(lines)) => {
      sizes = json.decode<Schedule>(body).steps.map(step => step.edits.remove.size)
      if sizes != [removed] or lines.count(byte => byte == '\n') != removed + 1 {
        panic("the step that removes {removed} rows is wrong")
      }

      true
    }
    else => panic("JSON and CSV have different limits for one step")
  }
}

fn main() {
  with_server("2G", (api, _) => {
    add_customer(api, "acme", 7)
    date = in_days(24)
    for n in 0..=9 {
      publish(api, draft_of(api, nth_sheet(n)), date)
      if n == 2 and not is_step_given(api, date, 500_000) {
        panic("a step of 500,000 rows was refused")
      }
    }

    _ = is_step_given(api, date, 2_250_000)
    if get_large<Sheet>(api, "/customers/acme/deck?date={date}").rates != nth_sheet(9) {
      panic("that day's deck is wrong")
    }
  })
}
