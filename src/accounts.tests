// Joining, and who may give which role. src/sessions.tests has the tests of tokens.
import tasks
import server/scenarios { TestClient, anonymous, start }
import server/two_worlds
import ./scene { admin, admit, refusal, set_role, sign_up, with_server }

with scenarios

test "someone sees the records only from being admitted until they leave" {
  with_server(() => {
    (quinn, ann) = (admin(), sign_up("ann"))
    expect ann.get("/people").status() == 403
    expect set_role(quinn, "ann", "engineer").status() == 200
    expect ann.get("/people").contains(`{"name":"ann","role":"engineer"}`)
    expect set_role(quinn, "ann", "outsider").status() == 200
    expect ann.get("/people").status() == 401
    expect scene.log_in("ann").get("/people").status() == 403
  })
}

test "nobody gives a role above their own, or changes a peer's" {
  with_server(() => {
    max = admit(admin(), "max", "manager")
    (ann, _) = (admit(max, "ann"), admit(max, "mia", "manager"))
    expect set_role(ann, "ann", "manager").status() == 403
    expect refusal(set_role(max, "ann", "admin")) == "403 outranked"
    expect refusal(set_role(max, "mia", "outsider")) == "403 outranked"
  })
}

test "ADMIN_NAME doesn't give a role back, but a new name adds an admin who can remove the rest" {
  with_server(() => {
    ada = admit(admin(), "ada", "admin")
    expect set_role(ada, "quinn", "engineer").status() == 200
    for name in ["quinn", "QUINN"] {
      start(["ADMIN_NAME={name}"])
      expect ada.get("/people").contains(`{"name":"quinn","role":"engineer"}`)
    }

    start(["ADMIN_NAME=rae", "ADMIN_PASSWORD=rae password"])
    rae = scene.log_in("rae")
    expect set_role(rae, "ada", "outsider").status() == 200
    start(["ADMIN_NAME=ada", "ADMIN_PASSWORD=ada password"])
    expect rae.get("/people").contains(`{"name":"ada","role":"outsider"}`)
  })
}

// Everyone's role, by their name.
fn roles(client: TestClient) -> Map<Text, Role> {
  Map.of(json.decode<People>(client.get("/people").body).people, it => (it.name, it.role))
}

// Whether a caller may move someone else from one role to another.
table may_change(caller: Role, from: Role, to: Role) -> Bool {
  :admin   | _                      | _      => true
  :manager | _                      | :admin => false
  :manager | :outsider or :engineer | _      => true
  _        | _                      | _      => false
}

test "each role can make just the changes of role that it should, and never its own" {
  caller_role = each(Role.all)
  with_server(() => {
    quinn = admin()
    _ = (admit(quinn, "cy", caller_role.name), sign_up("di"))
    cy = scene.log_in("cy")
    for from in Role.all {
      for to in Role.all {
        expect set_role(quinn, "di", from.name).status() == 200
        is_allowed = may_change(caller_role, from, to)
        expect set_role(cy, "di", to.name).status() == if is_allowed { 200 } else { 403 }
        expect set_role(cy, "CY", to.name).status() == 403
        after = roles(quinn)
        expect after.get("di") == if is_allowed { to } else { from }
        expect after.get("cy") == caller_role
      }
    }
  })
}

test "an admin can be removed whatever their name" {
  name = each("Ráe", "r a%e?", "rae@example.com")
  with_server(() => {
    start(["ADMIN_NAME={name}"])
    quinn = admin()
    expect roles(quinn).get(name) == :admin
    expect set_role(quinn, name, "outsider").status() == 200
    expect roles(quinn).get(name) == :outsider
  })
}

test "of two admins who remove each other at once, one succeeds and stays an admin" {
  role = each(Role.outsider, Role.manager)
  with_server(() => {
    quinn = admin()
    admins = [quinn, admit(quinn, "ada", "admin")]
    statuses = simulate(only: [], () => {
      tasks.map_index(2, i => set_role(admins[i], admins[1 - i].name, role.name).status())
    })

    expect statuses.sorted() == [200, if role is :outsider { 401 } else { 403 }]
    winner = statuses.find(200) else panic("neither succeeded")
    after = roles(admins[winner])
    expect after.get(admins[winner].name) == :admin and after.get(admins[1 - winner].name) == role
  })
}

test "an admin can't strike back while their removal is being saved" {
  with_server(() => {
    quinn = admin()
    ada = admit(quinn, "ada", "admin")
    struck = scene.while_saving(
      () => set_role(quinn, "ada", "manager"),
      () => set_role(ada, "quinn", "outsider"),
    )

    expect refusal(struck) == "403 right_ended"
    expect roles(quinn).get("quinn") == :admin
  })
}

test "whatever fails, admins who remove each other in a ring leave an admin" {
  with_server(() => {
    quinn = admin()
    admins = [quinn, admit(quinn, "ada", "admin"), admit(quinn, "rae", "admin")]
    ann = admit(quinn, "ann")
    replies = simulate(() => {
      tasks.map_index(3, i => set_role(admins[(i + 1) % 3], admins[i].name, "outsider"))
    })

    after = roles(ann)
    expect after.values().has(:admin)
    for i, reply in replies {
      if reply.end is :status(200) { expect after.get(admins[i].name) == :outsider }
    }
  })
}

test "an email address can't be a name, since nothing would confirm it" {
  with_server(() => {
    joined = anonymous().post("/join", `{"name":"ann@example.com","password":"ann password"}`)
    expect refusal(joined) == "400 bad_name"
  })
}

test "a name is taken whatever its case" {
  with_server(() => {
    _ = sign_up("ann")
    joined = anonymous().post("/join", `{"name":"ANN","password":"other password"}`)
    expect refusal(joined) == "409 taken"
  })
}

test "people are listed 200 at a time, each of them once" {
  with_server(() => {
    quinn = scene.set_up_staff()
    for i in 0..200 { _ = sign_up("person-{i}") }
    first = json.decode<People>(quinn.get("/people").body)
    cursor = first.next else panic("there's no second page")
    second = quinn.get("/people?cursor={cursor.percent_encode()}")
    rest = json.decode<People>(second.body).people
    expect first.people.size == 200 and rest.size == 6 and second.json_at("next") == "null"
    expect Set.of((first.people + rest).map(person => person.name)).size == 206
  })
}

test "nothing that an outsider is sent depends on the records, even their own" {
  two_worlds.run(with_server, worlds => {
    quinn = admin()
    _ = admit(quinn, "ann")
    expect set_role(quinn, "ann", "outsider").status() == 200
    (ann, wes) = (scene.log_in("ann"), sign_up("wes"))
    _ = worlds.secretly(owner: quinn, outsiders: [ann, wes, anonymous()], () => {
      expect scene.grant(quinn, "ann", "stress").status() == 201
      expect scene.register(quinn, "TR-1").status() == 201
      expect scene.sign_on_paper(quinn, "ann", "TR-1").status() == 201
      scene.withdraw(quinn, "ann", "stress")
    })

    for outsider in [ann, wes, anonymous()] { _ = scene.sign(outsider, "TR-1") }
    worlds.also_get(["/people/ann/authority", "/reports/TR-1"])
  })
}
