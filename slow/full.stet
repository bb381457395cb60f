// Fills a server that has 2 GB with the largest sheets, and another with drafts. Each has to say
// that it's full while it can still send the largest notice and deck.
import web
import ../test/built {
  add_customer, draft_if_room, draft_of, edited_draft, expect_status, fill_with_sheets, in_days,
  issue_key, max_prefixes, one_above_the_rest, publish, Rate, restart, rows, set, with_server,
}

fn fetch_as_acme(api: web.Client) {
  expect_status(api, "GET", "/customers/acme/notices/2", 200)
  expect_status(api, "GET", "/customers/acme/deck?date={in_days(30)}", 200)
  expect_status(api, "GET", "/customers/acme/deck", 200)
}

fn fetch_when_full_of_sheets() {
  with_server("2G", (api, server) => {
    publish(api, draft_of(api, rows(100_000_000_000_000, max_prefixes, 0.01)))
    add_customer(api, "acme", 7)
    key = issue_key(api, "acme").id
    publish(api, draft_of(api, rows(200_000_000_000_000, max_prefixes, 0.02)))

    published = 2 + fill_with_sheets(api, 200_000_000_000_000)
    if published < 100 { panic("only {published} sheets were published") }
    fetch_as_acme(api)
    restart(edit server, "2G")
    fetch_as_acme(api)
    expect_status(api, "DELETE", "/keys/{key}", 204)

    restart(edit server, "4G")
    publish(api, edited_draft(api, set(rows(200_000_000_000_000, 1, 1))))
  })
}

fn fetch_when_full_of_drafts() {
  with_server("2G", (api, server) => {
    add_customer(api, "acme", 7)
    publish(api, draft_of(api, one_above_the_rest(1)))
    for n in 1..=99 {
      publish(api, edited_draft(api, set(rows(1, 1, Rate.units(1_000_000 - n)))))
    }

    var drafts = List<Text>()
    while drafts.size < 95 and draft_if_room(api) is some(id) { drafts.push(id) }
    fetch_as_acme(api)
    restart(edit server, "2G")
    fetch_as_acme(api)
    for id in drafts { expect_status(api, "DELETE", "/drafts/{id}", 204) }
  })
}

fn main() {
  fetch_when_full_of_sheets()
  fetch_when_full_of_drafts()
}
