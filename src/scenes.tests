// Helpers for the tests that run the real server on a simulated network, disk and clock. Each
// scene starts on 2027-03-01, just after 09:00 UTC.
import json
import server/scenarios { Reply, TestClient, as_user }
import ./main

const manager_token = "the-token-of-the-manager"

pub fn with_server(scene: fn()) {
  scenarios.run(main.main, settings: ["MANAGER_TOKENS=mia:{manager_token}"], scene)
}

pub fn manager() -> TestClient {
  as_user("mia").with_header("authorization", "Bearer {manager_token}")
}

pub fn add_customer(name: Str, notice_days: Int) -> Reply {
  manager()
    .post("/customers", json.object().put("name", name).put("notice_days", notice_days).finish())
}
