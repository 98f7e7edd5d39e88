// Tests that cover every route, including those that are added later.
import json
import tasks
import server/access_test { Customer }
import server/request_search
import server/scenarios { Reply, TestClient, checkpoint, set_disk_fault, wait }
import ./scene {
  admin, admit, grant, log_in, register, sign, sign_on_paper, sign_up, with_server, withdraw,
}

// Sends each route a request that works, for the generated tests to vary.
fn set_up(name: Str) -> Customer {
  manager = admit(admit(admin(), "{name}-admin", "admin"), "{name}-manager", "manager")
  same_password = json.object()
    .put("old_password", "{name} password")
    .put("new_password", "{name} password")
    .finish()
  expect admit(manager, name).put("/me/password", same_password).status() == 200
  (engineer, outsider) = (log_in(name), sign_up("{name}-outsider"))
  expect grant(manager, name, "stress").status() == 201
  expect register(manager, "{name}-1", authors: [manager.name, outsider.name]).status() == 201
  expect register(engineer, "{name}-2", cites: ["{name}-1"], authors: [name]).status() == 201
  expect sign(engineer, "{name}-1").status() == 201
  expect sign_on_paper(manager, name, "{name}-1").status() == 201
  as_of = withdraw(manager, name, "stress").text_at("recorded_at")
  for path in ["/people/{name}/authority", "/reports", "/reports/{name}-1", "/lookback"] {
    expect engineer.get("{path}?as_of={as_of}").status() == 200
  }

  Customer {
    people: [manager, engineer],
    refused: [
      (engineer, "POST PUT /people/*"),
      (engineer, "/reports/:number/paper-signatures"),
      (outsider, "/* except /join /login /logout /me/password /healthz"),
    ],
  }
}

// Everyone works for one supplier, so the records are shared and only roles restrict them.
test "each route refuses those who lack its role" with scenarios {
  set_time_limit(5m)
  access_test.run(with_server, set_up, [:shared("/*")])
}

test "no sequence of requests breaks a rule" (seed: request_search.Seed) with scenarios {
  set_time_limit(120s)
  request_search.run(with_server, seed, set_up)
}

fn withdraw_once(manager: TestClient, attempt: Int) -> Reply {
  withdraw(manager.with_header("idempotency-key", "key-{attempt}"), "ann", "stress")
}

test "whatever fails, an acknowledged withdrawal is kept, and a past answer stands" with scenarios {
  with_server(() => {
    quinn = admin()
    _ = scene.qualified(quinn, "ann")
    question = "/people/ann/authority?as_of={Moment.from_ms(checkpoint().at)}"
    (withdrawals, believed) = simulate(() => {
      tasks.all(() => tasks.map_index(2, i => withdraw_once(quinn, i)), () => quinn.get(question))
    })

    acknowledged = withdrawals.count(reply => reply.end is :status(201))
    expect quinn.get("/people/ann/authority").int_at("decisions.size") >= 1 + acknowledged

    // A client that got no reply can't tell if its withdrawal was saved, so it tries again.
    for i in 0..2 { expect withdraw_once(quinn, i).status() == 201 }
    expect quinn.get("/people/ann/authority").int_at("decisions.size") == 3
    if believed.end is :status(200) { expect quinn.get(question).body == believed.body }
  })
}

test "no account has more than 32 requests under way, whatever their routes and sessions"
    with scenarios {
  with_server(() => {
    (quinn, again) = (admin(), admin())
    max = admit(quinn, "max", "manager")
    _ = sign_up("ann")

    // Each of these has to wait for the disk.
    set_disk_fault(:slow(2s))
    question = "/lookback?as_of={Moment.from_ms(checkpoint().at)}"
    (replies, other) = tasks.all(
      () => tasks.map_index(40, i => match i % 3 {
        0 => grant(quinn, "ann", "stress")
        1 => register(again, "TR-{i}", authors: ["ann"])
        else => quinn.get(question)
      }),
      () => {
        wait(1s)
        grant(max, "ann", "fatigue")
      },
    )

    set_disk_fault(:ok)
    expect replies.count(reply => reply.status() is 200 | 201) == 32
    expect replies.count(reply => reply.status() == 429) == 8
    expect other.status() == 201 and quinn.get(question).status() == 200
  })
}
