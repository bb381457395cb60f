// These cover what the proofs leave out: signing in, the handlers, paging, and the staff's routes.
import server/scenarios { anonymous, TestClient }
import server/two_worlds
import ./scenes {
  add_customer, manager, new_analyst, new_customer, new_draft, publish_edits, set, uk_rates,
  with_server,
}

with scenarios

// The requests that can't be made up from the scene's ids.
fn reads_about(customer: Str) -> List<Text> {
  [
    "", "/notices?limit=1", "/notices/2", "/notices/2/sheet", "/rate?number=4470",
    "/rate?number=4470&date=2027-03-12", "/deck", "/deck?date=2027-03-12", "/schedule",
  ].map(rest => "/customers/{customer}{rest}")
}

fn try_writes_about(outsiders: [TestClient], id: Str) {
  for outsider in outsiders {
    _ = outsider.delete("/drafts/{id}")
    _ = outsider.delete("/keys/{id}")
    _ = outsider.post("/drafts/{id}/prune", "")
  }
}

// The other customer's rows come just before acme's, or just after.
test "a customer can't tell that there's another" {
  set_time_limit(120s)
  other = each("acm", "acme2")
  two_worlds.run(with_server, worlds => {
    acme = new_customer("acme", 7)
    publish_edits(uk_rates)
    _ = worlds.secretly(
      owner: manager(),
      outsiders: [acme, anonymous()],
      () => add_customer(other, 30),
    )
    publish_edits(`{"remove":["447"]}`)
    for outsider in [acme, anonymous()] {
      _ = outsider.put("/drafts/{other}/rates", `{"rates":[]}`)
    }

    worlds.also_get(reads_about("acme") + reads_about(other))
  })
}

test "a customer can't tell what another's notice period is" {
  set_time_limit(120s)
  two_worlds.run(with_server, worlds => {
    (acme, zenith) = (new_customer("acme", 7), new_customer("zenith", 7))
    publish_edits(uk_rates)
    _ = worlds.secretly(
      owner: zenith,
      outsiders: [acme, anonymous()],
      () => manager().patch("/customers/zenith", `{"notice_days":30}`),
    )
    publish_edits(`{"remove":["447"]}`)
    try_writes_about([acme, anonymous()], "zenith")
    worlds.also_get(reads_about("acme") + reads_about("zenith"))
  })
}

test "a customer can't tell that there's a draft, or what's in it" {
  set_time_limit(120s)
  is_whole_draft = each(true, false)
  two_worlds.run(with_server, worlds => {
    (acme, ann) = (new_customer("acme", 7), new_analyst("ann"))
    publish_edits(uk_rates)
    publish_edits(set("33", "1"))
    older = new_draft(ann)
    secret = worlds.secretly(owner: ann, outsiders: [acme, anonymous()], () => if is_whole_draft {
      ann.post("/drafts", `{"title":"Secret"}`)
    } else {
      ann.post("{older}/edits", set("447", "9"))
    })

    for outsider in [acme, anonymous()] {
      _ = outsider.put("/drafts/{secret.text_at("id")}/rates", `{"rates":[]}`)
    }

    try_writes_about([acme, anonymous()], secret.text_at("id"))
    worlds.also_get(reads_about("acme"))
  })
}
