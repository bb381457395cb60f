// Fills small servers with each kind of data, from several callers at once where that can be done.
// Whatever a server has accepted, it has to be able to send its largest notice.
import json
import tasks
import web
import ./built {
  add_customer, draft_if_room, draft_of, edited_draft, Edits, expect_status, fill_with_sheets,
  first_prefix, issue_key, max_prefixes, new_draft, post_if_room, publish, Rate, restart, rows,
  send, set, upload, with_server,
}

// A map takes the most memory for each row when it has just over a power of two of them.
type Filler = sheets(prefixes: Int) | drafts | notices | keys

fn shrink_sheet(api: web.Client, from: Int, to: Int) {
  dropped = rows(first_prefix * 2 + to, from - to, 0).map(row => row.prefix)
  publish(api, edited_draft(api, Edits { set: rows(first_prefix * 2, 1, 0), remove: dropped }))
}

fn fill(api: web.Client, filler: Filler, latest_size: Int) {
  longest_name = "n".repeat(59)
  match filler {
    :sheets(prefixes) => {
      shrink_sheet(api, latest_size, prefixes)
      _ = fill_with_sheets(api, first_prefix * 2)
    }
    :drafts => tasks.each_index(8, _ => while draft_if_room(api) is not none {})
    :notices => {
      shrink_sheet(api, latest_size, 1)
      tasks.each_index(1_000, max_tasks: 16, i => add_customer(api, "{longest_name}{i}", 7))
      _ = fill_with_sheets(api, first_prefix * 2)
    }
    :keys => {
      wanted = json.object().put("role", "analyst").put("name", longest_name).finish()
      tasks.each_index(32, _ => while post_if_room(api, "/keys", wanted) is not none {})
    }
  }
}

// The second sheet replaces every row of the first, which makes the largest notice for their size.
fn check(memory: Setting, prefixes: Int, filler: Filler) {
  with_server(memory, (api, server) => {
    add_customer(api, "acme", 7)
    publish(api, draft_of(api, rows(first_prefix, prefixes, 999_999.999998)))
    publish(api, draft_of(api, rows(first_prefix * 2, prefixes, 999_999.999999)))
    fill(api, filler, prefixes)
    for is_restarted in [false, true] {
      if is_restarted { restart(edit server, memory) }
      expect_status(api, "GET", "/customers/acme/notices/2", 200)
      expect_status(api, "GET", "/customers/acme/deck", 200)
    }
  })
}

// 512 MB admits eight of the largest sheets and drafts, and this starts with ten.
fn open_data_that_is_over_the_limit() {
  with_server("1G", (api, server) => {
    add_customer(api, "acme", 7)
    key = issue_key(api, "acme").id
    empty = new_draft(api)
    publish(api, draft_of(api, rows(first_prefix, max_prefixes, 1)))
    for rate in 2..=9 {
      publish(api, edited_draft(api, set(rows(first_prefix, 1, Rate.units(rate)))))
    }

    draft = new_draft(api)

    restart(edit server, "512M")
    expect_status(api, "GET", "/customers/acme/notices/1", 200)
    _ = api.post("/drafts/{draft}/edits", :json(json.encode(set(rows(first_prefix, 1, 2)))))
    refusal = send(api, "POST", "/drafts/{draft}/publish", `{"revision":2}`)
    if refusal.status != 507 or not refusal.body.contains("storage_full") {
      panic("a full server didn't refuse to publish")
    }

    expect_status(api, "GET", "/sheets/10", 404)
    if upload(api, empty, rows(1, 2, 1)) != 507 { panic("a draft grew") }
    expect_status(api, "DELETE", "/drafts/{draft}", 204)
    expect_status(api, "DELETE", "/keys/{key}", 204)
  })
}

fn main() {
  open_data_that_is_over_the_limit()
  check("512M", max_prefixes, :sheets(131_073))
  check("512M", max_prefixes, :sheets(8_193))
  check("512M", max_prefixes, :drafts)
  check("256M", 32_768, :notices)
  check("256M", 65_536, :keys)
}
