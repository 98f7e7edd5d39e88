import server/scenarios { anonymous }
import server/two_worlds
import ./scene { admin, admit, refusal, set_role, sign_up, with_server }

with scenarios

test "someone sees the records only from being admitted until they leave" {
  with_server(() => {
    (quinn, ann) = (admin(), sign_up("ann"))
    expect ann.get("/people").status() == 403
    expect set_role(quinn, "ann", "engineer").status() == 200
    expect ann.get("/people").contains(`{"name":"ann","role":"engineer"}`)
    expect set_role(quinn, "ann", "outsider").status() == 200
    expect ann.get("/people").status() == 403
  })
}

test "nobody gives a role above their own, or changes a peer's" {
  with_server(() => {
    max = admit(admin(), "max", "manager")
    (ann, _) = (admit(max, "ann"), admit(max, "mia", "manager"))
    expect set_role(ann, "ann", "manager").status() == 403
    expect refusal(set_role(max, "ann", "admin")) == "403 outranked"
    expect refusal(set_role(max, "mia", "outsider")) == "403 outranked"
  })
}

test "an email address can't be a name, since nothing would confirm it" {
  with_server(() => {
    joined = anonymous().post("/join", `{"name":"ann@example.com","password":"ann password"}`)
    expect refusal(joined) == "400 bad_name"
  })
}

test "a new password ends the old one and its sessions" {
  with_server(() => {
    ann = admit(admin(), "ann")
    change = `{"old_password":"ann password","new_password":"something else"}`
    expect ann.put("/me/password", change).status() == 200
    expect ann.get("/people").status() == 401
    expect anonymous().post("/login", `{"name":"ann","password":"ann password"}`).status() == 401
    expect anonymous().post("/login", `{"name":"ann","password":"something else"}`).status() == 200
  })
}

test "nothing that an outsider is sent depends on the records, even their own" {
  two_worlds.run(with_server, worlds => {
    quinn = admin()
    (ann, wes) = (admit(quinn, "ann"), sign_up("wes"))
    expect set_role(quinn, "ann", "outsider").status() == 200
    _ = worlds.secretly(owner: quinn, outsiders: [ann, wes, anonymous()], () => {
      expect scene.grant(quinn, "ann", "stress").status() == 201
      expect scene.register(quinn, "TR-1").status() == 201
      expect scene.sign_on_paper(quinn, "ann", "TR-1").status() == 201
      scene.withdraw(quinn, "ann", "stress")
    })

    for outsider in [ann, wes, anonymous()] { _ = scene.sign(outsider, "TR-1") }
    worlds.also_get(["/people/ann/authority", "/reports/TR-1"])
  })
}
