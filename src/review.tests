import server/scenarios
import ./samples { model_price, SampleSheet }
import ./scenes { draft_of, edited_draft, manager, new_analyst, publish, uk_rates, with_server }

with scenarios

test "a review uncovers the increases that come from removing and adding a prefix" {
  with_server(() => {
    ann = new_analyst("ann")
    expect publish(edited_draft(ann, uk_rates)).status() == 201
    wanted = `{"set":[{"prefix":"4420","rate":0.030000}],"remove":["447"]}`
    shown = ann.get("{edited_draft(ann, wanted)}/review")

    expect shown.json_at("edits") == wanted
    expect shown.int_at("summary.hidden_increases") == 2 and shown.int_at("changes.size") == 2
    expect shown.json_at("changes.0")
      == `{"prefix":"4420","except":[],"old_rate":0.020000,"new_rate":0.030000,"kind":"increase","cause":"prefix_added","hidden":true}`
    expect shown.json_at("changes.1")
      == `{"prefix":"447","except":["4479"],"old_rate":0.010000,"new_rate":0.020000,"kind":"increase","cause":"prefix_removed","hidden":true}`
  })
}

test "a review counts each kind of change" {
  with_server(() => {
    expect publish(edited_draft(manager(), uk_rates)).status() == 201
    wanted = `{"set":[{"prefix":"447","rate":0.05},{"prefix":"4479","rate":0.05},{"prefix":"33","rate":1}],"remove":["44"]}`
    shown = manager().get("{edited_draft(manager(), wanted)}/review")
    expect shown.json_at("summary")
      == `{"increases":1,"hidden_increases":0,"decreases":1,"withdrawn":1,"new_destinations":1,"redundant_prefixes":1}`
    expect shown.json_at("changes.1.new_rate") == "null"
  })
}

test "a review's summary agrees with a model" (old_sample: SampleSheet, new_sample: SampleSheet) {
  (before, after) = (old_sample.sheet(), new_sample.sheet())
  var counts = Map<Text, Int>()
  for prefix in Set.of(before.keys() + after.keys()) {
    match (model_price(before, prefix), model_price(after, prefix)) {
      (none, _) => counts.increment("new_destinations")
      (_, none) => counts.increment("withdrawn")
      (some(was), some(now)) => {
        if now < was { counts.increment("decreases") }
        if now > was { counts.increment("increases") }
        if now > was and before.has(prefix) != after.has(prefix) {
          counts.increment("hidden_increases")
        }
      }
    }
  }

  counts["redundant_prefixes"] =
    after.count((prefix, rate) => prefix >= 10 and model_price(after, prefix / 10) == rate)

  with_server(() => {
    if not before.is_empty() { expect publish(draft_of(before)).status() == 201 }
    shown = manager().get("{draft_of(after)}/review")
    for name in [
      "increases", "hidden_increases", "decreases", "withdrawn", "new_destinations",
      "redundant_prefixes",
    ] {
      expect shown.int_at("summary.{name}") == (counts.get(name) else 0)
    }
  })
}
