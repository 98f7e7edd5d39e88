// Tests that cover every route, including those that are added later.
import server/access_test { Customer }
import server/request_search
import server/scenarios
import ./scene { admin, grant, sign_up, with_server }

// Sends each route a request that works, for the generated tests to vary.
fn set_up(name: Str) -> Customer {
  (quinn, engineer) = (admin(), sign_up(name))
  expect grant(quinn, name, "stress").status() == 201
  Customer { people: [quinn, engineer], refused: [(engineer, "POST /people/*")] }
}

// Everyone works for one supplier, so the records are shared and only roles restrict them.
test "each route refuses those who lack its role" with scenarios {
  set_time_limit(5m)
  access_test.run(with_server, set_up, [:shared("/*")])
}

test "no sequence of requests breaks a rule" (seed: request_search.Seed) with scenarios {
  request_search.run(with_server, seed, set_up)
}
