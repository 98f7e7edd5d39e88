// Tests that cover every route, including those that are added later.
import json
import tasks
import server/access_test { Customer }
import server/request_search
import server/scenarios {
  Reply, TestClient, anonymous, checkpoint, served_routes, set_disk_fault, stored_rows, wait,
}
import ./scene {
  admin, admit, grant, log_in, register, sign, sign_on_paper, sign_up, with_server, withdraw,
}

// Sends each route a request that works, for the generated tests to vary.
fn set_up(name: Str) -> Customer {
  own_admin = admit(admin(), "{name}-admin", "admin")
  manager = admit(own_admin, "{name}-manager", "manager")
  same_password = json.object()
    .put("old_password", "{name} password")
    .put("new_password", "{name} password")
    .finish()
  expect admit(manager, name).put("/me/password", same_password).status() == 200
  (engineer, outsider) = (log_in(name), sign_up("{name}-outsider"))
  expect grant(manager, name, "stress").status() == 201
  expect register(manager, "{name}-1", authors: [manager.name, outsider.name]).status() == 201
  expect register(engineer, "{name}-2", cites: ["{name}-1"], authors: [name]).status() == 201
  expect sign(engineer, "{name}-1").status() == 201
  expect sign_on_paper(own_admin, name, "{name}-1").status() == 201
  expect register(engineer, "{name}-3", authors: [name]).status() == 201
  expect sign_on_paper(manager, outsider.name, "{name}-3").status() == 201
  expect scene.void_paper(manager, outsider.name, "{name}-3").status() == 201

  // This leaves a signature for the generated tests to void.
  expect sign_on_paper(manager, outsider.name, "{name}-3").status() == 201
  details = `"title":"Fit test","part_family":"gear","disciplines":["fire"],"authors":["quinn"]`
  expect scene.correct(manager, "{name}-3", details).status() == 201
  expect scene.correct_citations(manager, "{name}-3", ["{name}-2"]).status() == 201
  as_of = withdraw(manager, name, "stress").text_at("recorded_at")
  for path in [
    "/people/{name}/authority",
    "/reports",
    "/reports/{name}-1",
    "/reports/{name}-3/corrections",
    "/lookback",
  ] {
    expect engineer.get("{path}?as_of={as_of}").status() == 200
  }

  Customer {
    people: [manager, engineer],
    refused: [
      (engineer, "POST PUT /people/*"),
      (engineer, "/reports/:number/paper-signatures"),
      (engineer, "/reports/:number/voids"),
      (engineer, "POST /reports/:number/corrections"),
      (outsider, "/* except /join /login /logout /me/password /healthz"),
    ],
  }
}

// Everyone works for one supplier, so the records are shared and only roles restrict them.
test "each route refuses those who lack its role" with scenarios {
  set_time_limit(5m)
  access_test.run(with_server, set_up, [:shared("/*")])
}

test "no sequence of requests breaks a rule" (seed: request_search.Seed) with scenarios {
  set_time_limit(120s)
  request_search.run(with_server, seed, set_up)
}

// The query parameters that README.md gives, each with its routes.
const documented: List<(Text, List<Text>)> = [
  (
    "as_of",
    [
      "GET /people/:name/authority",
      "GET /reports",
      "GET /reports/:number",
      "GET /reports/:number/corrections",
      "GET /lookback",
      "GET /plan",
    ],
  ),
  ("at", ["GET /people/:name/authority"]),
  ("cursor", ["GET /people", "GET /reports"]),
  ("limit", ["GET /reports"]),
]

test "no route ignores a query parameter, or saves anything when it refuses one" with scenarios {
  with_server(() => {
    quinn = admin()
    (ann, wes) = (scene.qualified(quinn, "ann"), sign_up("wes"))
    _ = register(quinn, "TR-1")
    rows = stored_rows()
    for (method, pattern) in served_routes().filter(route => route.1 != "/healthz") {
      path = pattern.replace(":name", "ann").replace(":number", "TR-1")
      for (name, routes) in documented + [("discipline", []), ("As_of", [])] {
        // A parameter that's sent twice is refused as such only if the route reads it.
        reply = quinn.call(method, "{path}?{name}=1&{name}=1", "")
        if routes.has("{method} {pattern}") {
          expect reply.text_at("message") == "{name}: it was sent more than once"
        } else {
          scene.expect_unknown(reply, name)
        }
      }

      for caller in [anonymous(), wes, ann] {
        reply = caller.call(method, "{path}?x=", "")
        is_public = pattern is "/join" | "/login"
        is_about_account = is_public or pattern is "/logout" | "/me/password"
        is_for_managers = method != "GET"
          and ["/people", "/paper", "/voids", "/corrections"].any(part => pattern.contains(part))
        match caller.name {
          "guest" if not is_public => expect reply.status() == 401
          "wes" if not is_about_account => expect reply.status() == 403
          "ann" if is_for_managers => expect reply.status() == 403
          else => scene.expect_unknown(reply, "x")
        }
      }
    }

    // This question would otherwise save a marker.
    scene.expect_unknown(quinn.get("/lookback?as_of={Moment.from_ms(checkpoint().at)}&x"), "x")
    expect stored_rows() == rows
  })
}

test "however a query is spelled, it's understood or refused" with scenarios {
  with_server(() => {
    quinn = admin()
    for query in ["as%5Fof=2026-06-01", "%61s%5fof=2026-06-01", "&as_of=2026-06-01&&"] {
      expect quinn.get("/lookback?{query}").text_at("as_of") == "2026-06-01T23:59:59.999Z"
    }

    for name in [
      "", "?as_of", ";as_of", "amp;as_of", "+as_of", "as_of%20", "as_of%00", "as_of%5B%5D",
      "as%255Fof", "as_of%3D", "%zz", "%ff",
    ] {
      expect scene.refusal(quinn.get("/lookback?{name}=2026-06-01")) == "400 unknown_name"
    }

    expect quinn.call("HEAD", "/people?cursor=", "").status() == 200
    expect quinn.call("HEAD", "/people?x=", "").status() == 400
    expect quinn.get("/nowhere?x=").status() == 404
    expect quinn.delete("/lookback?x=").status() == 405
    expect quinn.put("/people/quinn/role?x=1", `{"role":"admin"}`).body
      == quinn.put("/people/quinn/role", `{"role":"admin","x":1}`).body
  })
}

test "a repeat with an unknown parameter is refused, and doesn't spoil its key" with scenarios {
  with_server(() => {
    quinn = scene.set_up_staff()
    max = log_in("max").with_header("idempotency-key", "withdraw")
    (path, body) = ("/people/ann/withdrawals", scene.decision_body(none, "2026-03-01"))
    first = max.post(path, body)
    expect first.status() == 201
    scene.expect_unknown(max.post("{path}?x=1", body), "x")
    again = max.post(path, body)
    expect again.status() == 201 and again.body == first.body
    expect quinn.get("/people/ann/authority").int_at("decisions.size") == 2
  })
}

fn withdraw_once(manager: TestClient, attempt: Int) -> Reply {
  withdraw(manager.with_header("idempotency-key", "key-{attempt}"), "ann", "stress")
}

test "whatever fails, an acknowledged withdrawal is kept, and a past answer stands" with scenarios {
  with_server(() => {
    quinn = admin()
    _ = scene.qualified(quinn, "ann")
    question = "/people/ann/authority?as_of={Moment.from_ms(checkpoint().at)}"
    (withdrawals, believed) = simulate(() => {
      tasks.all(() => tasks.map_index(2, i => withdraw_once(quinn, i)), () => quinn.get(question))
    })

    acknowledged = withdrawals.count(reply => reply.end is :status(201))
    expect quinn.get("/people/ann/authority").int_at("decisions.size") >= 1 + acknowledged

    // A client that got no reply can't tell if its withdrawal was saved, so it tries again.
    for i in 0..2 { expect withdraw_once(quinn, i).status() == 201 }
    expect quinn.get("/people/ann/authority").int_at("decisions.size") == 3
    if believed.end is :status(200) { expect quinn.get(question).body == believed.body }
  })
}

test "no account has more than 32 requests under way, whatever their routes and sessions"
    with scenarios {
  with_server(() => {
    (quinn, again) = (admin(), admin())
    max = admit(quinn, "max", "manager")
    _ = sign_up("ann")

    // Each of these has to wait for the disk.
    set_disk_fault(:slow(2s))
    question = "/lookback?as_of={Moment.from_ms(checkpoint().at)}"
    (replies, other) = tasks.all(
      () => tasks.map_index(40, i => match i % 3 {
        0 => grant(quinn, "ann", "stress")
        1 => register(again, "TR-{i}", authors: ["ann"])
        else => quinn.get(question)
      }),
      () => {
        wait(1s)
        grant(max, "ann", "fatigue")
      },
    )

    set_disk_fault(:ok)
    expect replies.count(reply => reply.status() is 200 | 201) == 32
    expect replies.count(reply => reply.status() == 429) == 8
    expect other.status() == 201 and quinn.get(question).status() == 200
  })
}
