import tasks
import server/scenarios {
  checkpoint, day, move_clock, served_routes, set_disk_fault, start, TestClient, wait,
}
import ./scenes { edited_draft, manager, new_customer, publish, publish_edits, rate, with_server }

with scenarios

// On March 1, zen is on 0 days' notice, and pays 0.05 for 44 and 0.02 for 5. The scene gets zen,
// and a draft that lowers the one and raises the other.
fn with_zen(scene: fn(TestClient, Str)) {
  with_server(() => {
    zen = new_customer("zen", 0)
    publish_edits(`{"set":[{"prefix":"44","rate":0.05},{"prefix":"5","rate":0.02}]}`)
    edits = `{"set":[{"prefix":"44","rate":0.03},{"prefix":"5","rate":0.09}]}`
    scene(zen, edited_draft(manager(), edits))
  })
}

fn move_to_last_second() {
  move_clock(day - 1s - Duration.from_ms(checkpoint().at % day.ms()))
}

fn both_rates(zen: TestClient) -> List<Text> {
  [rate(zen, "44", "2027-03-01"), rate(zen, "5", "2027-03-02")]
}

test "a sheet that's being saved at midnight doesn't change what a customer was told" {
  with_zen((zen, draft) => {
    move_to_last_second()
    set_disk_fault(:slow(2s))
    (published, told) = tasks.all(
      () => publish(draft),
      () => {
        wait(1.2s)
        expect zen.get("/customers/zen").text_at("earliest_increase_on") == "2027-03-03"
        expect zen.get("/customers/zen/deck").text_at("date") == "2027-03-02"
        both_rates(zen)
      },
    )

    expect published.status() == 201
    expect both_rates(zen) == told
    set_disk_fault(:ok)
    start([])
    expect both_rates(zen) == told
    expect told == ["0.030000", "0.090000"]
  })
}

// A path for each route that reads, so that one which is added later is asked too.
fn every_read(customer: Str, draft: Str) -> List<Text> {
  served_routes().filter(((method, _)) => method == "GET").map(((_, pattern)) => {
    pattern
      .replace("/drafts/:id", draft)
      .replace("/preview", "/preview?customer={customer}")
      .replace(":customer/rate", ":customer/rate?number=44&date=2027-03-01")
      .replace(":customer", customer)
      .replace(":version", "2")
  })
}

type Change = sheet | sheet_with_date | shorter_period | new_customer

test "whatever is being saved at midnight, what anyone is told afterwards stands" {
  (change, sync_time) = (each(Change.all), each(2s, 10m))
  sender = manager().with_timeout(each(500ms, 1h))  // The first hangs up before midnight.
  with_zen((_, draft) => {
    _ = new_customer("acme", 7)
    (call, customer) = match change {
      :sheet => (sender.new_request("POST", "{draft}/publish", `{"revision":2}`), "zen")
      :sheet_with_date => (
        sender.new_request("POST", "{draft}/publish", `{"revision":2,"increases_on":"2027-03-02"}`),
        "zen",
      )
      :shorter_period =>
        (sender.new_request("PATCH", "/customers/acme", `{"notice_days":0}`), "acme")
      :new_customer =>
        (sender.new_request("POST", "/customers", `{"name":"late","notice_days":0}`), "late")
    }

    paths = every_read(customer, draft)
    reader = manager().with_timeout(1h)
    move_to_last_second()
    set_disk_fault(:slow(sync_time))
    (_, told) = tasks.all(
      () => call.send(),
      () => {
        // They ask as the day begins, and again just before the disk is done.
        tasks.map([1.2s, sync_time - 200ms], delay => {
          _ = tasks.sleep(delay)
          tasks.map(paths, max_tasks: paths.size, path => (path, reader.get(path)))
        })
      },
    )

    set_disk_fault(:ok)
    wait(sync_time)
    for is_restarted in [false, true] {
      if is_restarted { start([]) }
      for (path, reply) in told[0] {
        // A caller who would have had to wait for minutes may be told to ask again.
        if sync_time > 1m and reply.status() == 503 { continue }
        expect reader.get(path).body == reply.body
      }

      for (path, reply) in told[1] { expect reader.get(path).body == reply.body }
    }
  })
}

test "at any other time, a lookup doesn't wait for a sheet that's being saved" {
  with_zen((zen, draft) => {
    // A change that was refused on an earlier day mustn't hold it up either.
    move_clock(day * -1)
    expect publish(draft).status() == 409
    move_clock(day + 3h)

    set_disk_fault(:slow(2s))
    (published, told) = tasks.all(
      () => publish(draft),
      () => {
        wait(1.2s)
        both_rates(zen)
      },
    )

    expect published.status() == 201 and told == ["0.050000", "0.020000"]
    expect both_rates(zen) == ["0.030000", "0.090000"]
  })
}
