// Tests of the server as a whole. Each feature's own are beside its module.
import json { Json }
import sim
import tasks
import server/access_test { Customer }
import server/request_search
import server/scenarios { day, move_clock, power_loss, start }
import ./samples { DaysUpTo, model_apply, model_rows, numbers, SampleSheet }
import ./scenes {
  add_customer, date_of, draft_of, earliest_increase, edited_draft, holder_of, issue_key, manager,
  new_analyst, new_customer, new_draft, own, publish, publish_edits, rate, set, with_server,
}
import ./sheets { Rate, Sheet }
import ./wire { EditsBody }

with scenarios

// All customers share the published sheets, so this isn't part of any one's set-up.
fn with_a_sheet(scene: fn()) {
  with_server(() => {
    publish_edits(set("44", "1"))
    scene()
  })
}

fn set_up_customer(name: Str) -> Customer {
  (owner, spare_key) = (new_customer(name, 7), issue_key("customer", name))
  analyst = new_analyst("{name}-analyst")
  draft = new_draft(analyst)
  _ = analyst.put("{draft}/rates", `{"rates":[{"prefix":"33","rate":1},{"prefix":"44","rate":2}]}`)
  _ = analyst.post("{draft}/edits", `{"set":[{"prefix":"331","rate":2},{"prefix":"447","rate":3}]}`)
  _ = owner.get("/customers/{name}/rate?number=4420")
  _ = analyst.get("{draft}/preview?customer={name}")
  Customer {
    people: [owner],
    staff: [manager(), analyst],
    staff_only: [
      "GET POST /customers",
      "PATCH /customers/:customer",
      "/drafts/*",
      "/keys/*",
      "/sheets/*",
    ],
    refused: [(analyst, "/keys/*"), (analyst, "POST PATCH /customers/*")],
    leavers: [
      (
        holder_of(spare_key),
        manager().new_request("DELETE", "/keys/{spare_key.text_at("id")}", ""),
      ),
    ],
  }
}

test "each route keeps customers apart, and is only for its role" {
  set_time_limit(5m)

  // Publishing changes every customer's data, so publishing.tests says who may do it.
  access_test.run(with_a_sheet, set_up_customer, [:untested("POST /drafts/:id/publish")])
}

test "no sequence of requests breaks a rule" (seed: request_search.Seed) {
  request_search.run(with_a_sheet, seed, name => {
    customer = set_up_customer(name)
    _ = publish(edited_draft(manager(), set("447", "{name.size}")))
    customer
  })
}

test "whatever fails, a sheet is published with all of its notices or not at all" {
  names_a_date = each(false, true)
  approval = if names_a_date {
    `{"revision":2,"increases_on":"2027-05-01"}`
  } else {
    `{"revision":2}`
  }

  with_server(() => {
    clients = [new_customer("acme", 7), new_customer("zenith", 30)]
    draft = edited_draft(manager(), set("44", "1"))
    retried = manager().with_header("idempotency-key", "once")
    reply = simulate(() => retried.post("{draft}/publish", approval))

    published = manager().get("/sheets").int_at("items.size")
    if reply.end is :status(201) { expect published == 1 }
    for client in clients {
      expect own(client, "notices").int_at("items.size") == published
      expect (earliest_increase(client) == "2027-05-01") == (names_a_date and published == 1)
    }

    expect retried.post("{draft}/publish", approval).status() == 201
    expect manager().get("/sheets").int_at("items.size") == 1
  })
}

test "a customer who joins while a sheet is published ends up with its prices" {
  with_server(() => {
    publish_edits(set("44", "1"))
    draft = edited_draft(manager(), set("44", "2"))
    replies = simulate(only: [], () => tasks.map_index(2, i => if i == 0 {
      publish(draft)
    } else {
      add_customer("acme", 7)
    }))

    expect replies.all(reply => reply.status() == 201)

    // If they were in time for the first sheet, they have its price until the notice ends.
    acme = holder_of(issue_key("customer", "acme"))
    had_first_sheet = acme.get("/customers/acme/notices/1").status() == 200
    expect rate(acme, "4420", "2027-03-08") == if had_first_sheet { "1.000000" } else { "2.000000" }
    expect rate(acme, "4420", "2027-03-09") == "2.000000"
  })
}

test "a named date holds for just those who were customers first, whatever races with it" {
  with_server(() => {
    _ = new_customer("acme", 7)
    publish_edits(set("44", "1"))
    draft = edited_draft(manager(), set("44", "2"))
    calls = [
      manager()
        .new_request("POST", "{draft}/publish", `{"revision":2,"increases_on":"2027-04-01"}`),
      manager().new_request("POST", "/customers", `{"name":"late","notice_days":7}`),
      manager().new_request("PATCH", "/customers/acme", `{"notice_days":0}`),
    ]

    statuses = simulate(only: [], () => tasks.map_index(3, i => calls[i].send().status()))
    expect statuses == [201, 201, 200]

    was_in_time = manager().get("/customers/late/notices/1").status() == 200
    expect manager().get("/customers/late").text_at("earliest_increase_on")
      == if was_in_time { "2027-04-01" } else { "2027-03-09" }
    expect manager().get("/customers/acme").body
      == `{"name":"acme","notice_days":0,"earliest_increase_on":"2027-04-01"}`
  })
}

data NoticeEdits is Json { edits: EditsBody }

test "notices rebuild each sheet, and lookups agree with a model" (
  notice_days: DaysUpTo<2>,
  first: SampleSheet,
  later: [(DaysUpTo<2>, SampleSheet); 3],
) {
  with_server(() => {
    acme = new_customer("acme", notice_days)
    var published = List<(Int, Sheet)>(), rebuilt = Map<Text, Rate>(), today = 0
    for (gap, sample) in [(0, first), later[0], later[1], later[2]] {
      move_clock(day * gap)
      today += gap
      sheet = sample.sheet()
      is_new = sheet != (published.last()?.1 else Sheet())
      expect publish(draft_of(sheet)).status() == if is_new { 201 } else { 409 }
      if not is_new { continue }

      published.push((today, sheet))
      notice = json.decode<NoticeEdits>(own(acme, "notices/{published.size}").body)
      model_apply(edit rebuilt, notice.edits)
      expect rebuilt == model_rows(sheet)
    }

    power_loss()
    start([])
    for on in 0..=today + notice_days + 1 {
      number = sim.one_of(numbers)
      expected = samples.model_rate_on(published, notice_days, number, on)
      expect rate(acme, "{number}", date_of(on)) == json.encode(expected)
    }
  })
}
