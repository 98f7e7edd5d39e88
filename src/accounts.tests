import server/scenarios { anonymous, start }
import server/two_worlds
import ./scene { admin, admit, refusal, set_role, sign_up, with_server }

with scenarios

test "someone sees the records only from being admitted until they leave" {
  with_server(() => {
    (quinn, ann) = (admin(), sign_up("ann"))
    expect ann.get("/people").status() == 403
    expect set_role(quinn, "ann", "engineer").status() == 200
    expect ann.get("/people").contains(`{"name":"ann","role":"engineer"}`)
    expect set_role(quinn, "ann", "outsider").status() == 200
    expect ann.get("/people").status() == 403
  })
}

test "nobody gives a role above their own, or changes a peer's" {
  with_server(() => {
    max = admit(admin(), "max", "manager")
    (ann, _) = (admit(max, "ann"), admit(max, "mia", "manager"))
    expect set_role(ann, "ann", "manager").status() == 403
    expect refusal(set_role(max, "ann", "admin")) == "403 outranked"
    expect refusal(set_role(max, "mia", "outsider")) == "403 outranked"
  })
}

test "a removed admin's token stops working, and what they recorded stands" {
  with_server(() => {
    quinn = admin()
    (ada, _) = (admit(quinn, "ada", "admin"), admit(quinn, "ann"))
    granted_at = scene.grant(ada, "ann", "stress").text_at("recorded_at")
    question = "/people/ann/authority?as_of={granted_at}"
    believed = ada.get(question)

    expect set_role(quinn, "ada", "outsider").status() == 200
    expect ada.get("/lookback").status() == 403
    expect scene.grant(ada, "ann", "fire").status() == 403
    now = quinn.get("/people/ann/authority")
    expect now.json_at("holds") == `[{"discipline":"stress","part_family":"wing"}]`
    expect now.text_at("decisions.0.recorded_by") == "ada"
    expect quinn.get(question).body == believed.body
  })
}

test "ADMIN_NAME doesn't give a role back, but a new name adds an admin who can remove the rest" {
  with_server(() => {
    ada = admit(admin(), "ada", "admin")
    expect set_role(ada, "quinn", "engineer").status() == 200
    for name in ["quinn", "QUINN"] {
      start(["ADMIN_NAME={name}"])
      expect ada.get("/people").contains(`{"name":"quinn","role":"engineer"}`)
    }

    start(["ADMIN_NAME=rae", "ADMIN_PASSWORD=rae password"])
    rae = scene.log_in("rae")
    expect set_role(rae, "ada", "outsider").status() == 200
    start(["ADMIN_NAME=ada", "ADMIN_PASSWORD=ada password"])
    expect rae.get("/people").contains(`{"name":"ada","role":"outsider"}`)
  })
}

test "an email address can't be a name, since nothing would confirm it" {
  with_server(() => {
    joined = anonymous().post("/join", `{"name":"ann@example.com","password":"ann password"}`)
    expect refusal(joined) == "400 bad_name"
  })
}

test "a new password ends the old one and its sessions" {
  with_server(() => {
    ann = admit(admin(), "ann")
    change = `{"old_password":"ann password","new_password":"something else"}`
    expect ann.put("/me/password", change).status() == 200
    expect ann.get("/people").status() == 401
    expect anonymous().post("/login", `{"name":"ann","password":"ann password"}`).status() == 401
    expect anonymous().post("/login", `{"name":"ann","password":"something else"}`).status() == 200
  })
}

test "nothing that an outsider is sent depends on the records, even their own" {
  two_worlds.run(with_server, worlds => {
    quinn = admin()
    (ann, wes) = (admit(quinn, "ann"), sign_up("wes"))
    expect set_role(quinn, "ann", "outsider").status() == 200
    _ = worlds.secretly(owner: quinn, outsiders: [ann, wes, anonymous()], () => {
      expect scene.grant(quinn, "ann", "stress").status() == 201
      expect scene.register(quinn, "TR-1").status() == 201
      expect scene.sign_on_paper(quinn, "ann", "TR-1").status() == 201
      scene.withdraw(quinn, "ann", "stress")
    })

    for outsider in [ann, wes, anonymous()] { _ = scene.sign(outsider, "TR-1") }
    worlds.also_get(["/people/ann/authority", "/reports/TR-1"])
  })
}
