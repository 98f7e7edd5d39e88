// When a token works.
import server/scenarios { TestClient, anonymous, kill, power_loss, start }
import ./access { Role }
import ./scene { admin, admit, log_in, qualified, register, set_role, sign, sign_up, with_server }

with scenarios

fn reads(client: TestClient) -> Int { client.get("/reports").status() }

test "an outsider's tokens never work again, but their password does, and their signature stands" {
  with_server(() => {
    max = admit(admin(), "max", "manager")
    (tokens, bo) = ([qualified(max, "ann"), log_in("ann")], qualified(max, "bo"))
    _ = register(admit(max, "wes"), "A")
    expect sign(tokens[0], "A").status() == 201
    for role in ["outsider", "engineer"] {
      expect set_role(max, "ann", role).status() == 200
      expect tokens.map(reads) == [401, 401]
      expect bo.get("/reports/A").text_at("status") == "supported"
    }

    kill()
    start([])
    expect tokens.map(reads) == [401, 401]
    expect reads(log_in("ann")) == 200
    expect bo.get("/reports/A").text_at("status") == "supported"
  })
}

test "a new password ends the old one and its sessions" {
  with_server(() => {
    ann = admit(admin(), "ann")
    change = `{"old_password":"ann password","new_password":"something else"}`
    expect ann.put("/me/password", change).status() == 200
    expect ann.get("/people").status() == 401
    expect anonymous().post("/login", `{"name":"ann","password":"ann password"}`).status() == 401
    expect anonymous().post("/login", `{"name":"ann","password":"something else"}`).status() == 200
  })
}

test "logging out ends only that session" {
  with_server(() => {
    tokens = [admit(admin(), "ann"), log_in("ann")]
    expect tokens[0].post("/logout", "").status() == 204
    expect tokens.map(reads) == [401, 200]
  })
}

test "a removed admin's token stops working, and what they recorded stands" {
  with_server(() => {
    quinn = admin()
    (ada, _) = (admit(quinn, "ada", "admin"), admit(quinn, "ann"))
    granted_at = scene.grant(ada, "ann", "stress").text_at("recorded_at")
    question = "/people/ann/authority?as_of={granted_at}"
    believed = ada.get(question)

    expect set_role(quinn, "ada", "outsider").status() == 200
    for (client, status) in [(ada, 401), (log_in("ada"), 403)] {
      expect client.get("/lookback").status() == status
      expect scene.grant(client, "ann", "fire").status() == status
    }

    now = quinn.get("/people/ann/authority")
    expect now.json_at("holds") == `[{"discipline":"stress","part_family":"wing"}]`
    expect now.text_at("decisions.0.recorded_by") == "ada"
    expect quinn.get(question).body == believed.body
  })
}

test "someone who is already an outsider loses their tokens too" {
  with_server(() => {
    (max, eve) = (admit(admin(), "max", "manager"), sign_up("eve"))
    for role in ["outsider", "engineer"] { expect set_role(max, "eve", role).status() == 200 }
    expect reads(eve) == 401
  })
}

test "no other role ends a session, and nor does a refused request" {
  with_server(() => {
    (quinn, dee) = (admin(), sign_up("dee"))
    for role in ["engineer", "manager", "engineer"] {
      expect set_role(quinn, "dee", role).status() == 200
      expect reads(dee) == 200
    }

    expect set_role(admit(quinn, "max", "manager"), "quinn", "outsider").status() == 403
    expect reads(quinn) == 200
  })
}

test "a token can't be traded for a new one while its removal is being saved" {
  role = each("outsider", "engineer")
  with_server(() => {
    quinn = admin()
    _ = admit(quinn, "ann", role)
    ann = log_in("ann")
    traded = scene.while_saving(
      () => set_role(quinn, "ann", "outsider"),
      () => ann.put(
        "/me/password",
        `{"old_password":"ann password","new_password":"something else"}`,
      ),
    )

    expect scene.refusal(traded) == "401 bad_key"
    expect set_role(quinn, "ann", "engineer").status() == 200
    expect reads(ann) == 401 and reads(log_in("ann")) == 200
  })
}

type Person = ann | bo
type Event = logs_in(Person) | is_given(Person, Role) | power_fails
type Events = List<Event> where it.size <= 16

test "a token works until its account is next set to outsider, and never after" (events: Events) {
  with_server(() => {
    quinn = admin()
    var live = Person.all.map(person => sign_up(person.name)), ended = List<TestClient>()
    var insiders = Set<Text>()
    for event in events {
      match event {
        :logs_in(person) => live.push(log_in(person.name))
        :is_given(person, role) => {
          expect set_role(quinn, person.name, role.name).status() == 200
          if role is :outsider {
            ended.append(live.filter(token => token.name == person.name))
            live.retain(token => token.name != person.name)
            insiders.retain(name => name != person.name)
          } else {
            insiders.add(person.name)
          }
        }
        :power_fails => {
          power_loss()
          start([])
        }
      }

      for token in ended { expect reads(token) == 401 }
      for token in live {
        expect reads(token) == if insiders.has(token.name) { 200 } else { 403 }
      }
    }
  })
}
