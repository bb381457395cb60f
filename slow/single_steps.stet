// Makes one step larger and larger, on a server that's kept full. Wherever the limit falls, the
// step and its preview have to be given, or else refused with advice that can be followed.
import time
import web
import ../test/built {
  add_customer, draft_if_room, draft_of, edited_draft, expect_status, first_prefix,
  get_unless_too_large, in_days, max_prefixes, publish, Rate, rows, set, with_server,
}

fn ask_when_full(api: web.Client, date: time.Date) {
  draft = edited_draft(api, set(rows(44, 1, 1_000_000)))
  var fillers: List<Text> = [draft]
  while draft_if_room(api) is some(id) { fillers.push(id) }

  paths: List<Url> = [
    "/customers/acme/schedule?since={date}&until={date}",
    "/customers/acme/schedule?since={date}&until={date}&format=csv",
    "/drafts/{draft}/preview?customer=acme&since={date}&until={date}",
  ]

  for path in paths { _ = get_unless_too_large(api, path, "load that day's deck") }
  expect_status(api, "GET", "/customers/acme/deck?date={date}", 200)
  for id in fillers { expect_status(api, "DELETE", "/drafts/{id}", 204) }
}

fn main() {
  with_server("2G", (api, _) => {
    // There can only be 100 drafts, which is too few to fill it.
    for rate in 1..=10 {
      publish(api, draft_of(api, rows(first_prefix, max_prefixes, Rate.units(rate))))
    }

    add_customer(api, "acme", 7)
    date = in_days(24)

    // Each sheet's rows fall back to a dearer 44, so every edit has a change with two long rates.
    for n in 0..20 {
      cheap = rows(first_prefix + max_prefixes * n, max_prefixes - 1, 999_999.999998)
      publish(api, draft_of(api, rows(44, 1, 999_999.999999) + cheap), date)
      if n is 1..=6 | 19 { ask_when_full(api, date) }
    }
  })
}
