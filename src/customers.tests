import server/scenarios { anonymous, kill, start }
import ./scenes { add_customer, with_server }

with scenarios

test "a manager adds a customer, who outlasts a crash" {
  with_server(() => {
    expect anonymous().post("/customers", `{"name":"acme","notice_days":7}`).status() == 401
    expect add_customer("acme", 7).body == `{"name":"acme","notice_days":7}`

    kill()
    start([])
    expect add_customer("acme", 30).status() == 409
  })
}

test "a customer needs a plain name and a notice period in range" {
  with_server(() => {
    for name in ["", "Acme", "a/b", "a".repeat(65)] { expect add_customer(name, 7).status() == 400 }
    for days in [-1, 3_651] { expect add_customer("acme", days).status() == 400 }
  })
}
