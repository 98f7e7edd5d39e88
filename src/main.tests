// Tests that cover every route, including those that are added later.
import json
import server/access_test { Customer }
import server/request_search
import server/scenarios
import ./scene {
  admin, admit, grant, log_in, register, sign, sign_on_paper, sign_up, with_server, withdraw,
}

// Sends each route a request that works, for the generated tests to vary.
fn set_up(name: Str) -> Customer {
  manager = admit(admit(admin(), "{name}-admin", "admin"), "{name}-manager", "manager")
  same_password = json.object()
    .put("old_password", "{name} password")
    .put("new_password", "{name} password")
    .finish()
  expect admit(manager, name).put("/me/password", same_password).status() == 200
  (engineer, outsider) = (log_in(name), sign_up("{name}-outsider"))
  expect grant(manager, name, "stress").status() == 201
  expect register(manager, "{name}-1", authors: [manager.name, outsider.name]).status() == 201
  expect register(engineer, "{name}-2", cites: ["{name}-1"], authors: [name]).status() == 201
  expect sign(engineer, "{name}-1").status() == 201
  expect sign_on_paper(manager, name, "{name}-1").status() == 201
  as_of = withdraw(manager, name, "stress").text_at("recorded_at")
  for path in ["/people/{name}/authority", "/reports", "/reports/{name}-1", "/lookback"] {
    expect engineer.get("{path}?as_of={as_of}").status() == 200
  }

  Customer {
    people: [manager, engineer],
    refused: [
      (engineer, "POST PUT /people/*"),
      (engineer, "/reports/:number/paper-signatures"),
      (outsider, "/* except /join /login /logout /me/password /healthz"),
    ],
  }
}

// Everyone works for one supplier, so the records are shared and only roles restrict them.
test "each route refuses those who lack its role" with scenarios {
  set_time_limit(5m)
  access_test.run(with_server, set_up, [:shared("/*")])
}

test "no sequence of requests breaks a rule" (seed: request_search.Seed) with scenarios {
  request_search.run(with_server, seed, set_up)
}
