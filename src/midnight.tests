import tasks
import server/scenarios { checkpoint, day, move_clock, set_disk_fault, start, TestClient, wait }
import ./scenes { edited_draft, manager, new_customer, publish, publish_edits, rate, with_server }

with scenarios

// On March 1, zen is on 0 days' notice, and pays 0.05 for 44 and 0.02 for 5. The scene gets zen,
// and a draft that lowers the one and raises the other.
fn with_zen(scene: fn(TestClient, Str)) {
  with_server(() => {
    zen = new_customer("zen", 0)
    publish_edits(`{"set":[{"prefix":"44","rate":0.05},{"prefix":"5","rate":0.02}]}`)
    edits = `{"set":[{"prefix":"44","rate":0.03},{"prefix":"5","rate":0.09}]}`
    scene(zen, edited_draft(manager(), edits))
  })
}

fn move_to_last_second() {
  move_clock(day - 1s - Duration.from_ms(checkpoint().at % day.ms()))
}

fn both_rates(zen: TestClient) -> List<Text> {
  [rate(zen, "44", "2027-03-01"), rate(zen, "5", "2027-03-02")]
}

test "a sheet that's being saved at midnight doesn't change what a customer was told" {
  with_zen((zen, draft) => {
    move_to_last_second()
    set_disk_fault(:slow(2s))
    (published, told) = tasks.all(
      () => publish(draft),
      () => {
        wait(1.2s)
        expect zen.get("/customers/zen").text_at("earliest_increase_on") == "2027-03-03"
        expect zen.get("/customers/zen/deck").text_at("date") == "2027-03-02"
        both_rates(zen)
      },
    )

    expect published.status() == 201
    expect both_rates(zen) == told
    set_disk_fault(:ok)
    start([])
    expect both_rates(zen) == told
    expect told == ["0.030000", "0.090000"]
  })
}
