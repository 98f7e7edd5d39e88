import tasks
import server/scenarios { TestClient, anonymous, kill, move_clock, start }
import ./scene {
  admin, admit, findings, planned, qualified, register, sign, sign_on_paper, with_server, withdraw,
}

with scenarios

// src/costs.tests asks these two of a State that no server holds.
pub fn steps_of(state: State, insiders: [Text], now: Moment) -> List<Step> {
  make_plan(state, insiders, now).steps
}

pub fn findings_of(state: State) -> List<Finding> { look_back(state, none).findings }

// Ann signed COUPON and WING in September, and Bo signed PANEL and CERT. Each of those cites the
// one before it: COUPON, PANEL, WING, CERT. Both signed BOLT, which JOINT cites. Returns the admin.
fn set_up_archive() -> TestClient {
  (quinn, wes) = (scene.set_up_staff(["ann", "bo"]), scene.log_in("wes"))
  for number in ["COUPON", "BOLT"] { expect register(wes, number).status() == 201 }
  for (number, cited) in [
    ("PANEL", "COUPON"),
    ("WING", "PANEL"),
    ("CERT", "WING"),
    ("JOINT", "BOLT"),
  ] {
    expect register(wes, number, cites: [cited]).status() == 201
  }

  for number in ["COUPON", "WING", "BOLT"] { _ = sign_on_paper(quinn, "ann", number) }
  for number in ["PANEL", "CERT", "BOLT", "JOINT"] { _ = sign_on_paper(quinn, "bo", number) }
  quinn
}

test "a withdrawal is traced through every chain of citations, but not past a covered signature" {
  with_server(() => {
    quinn = set_up_archive()
    expect findings(quinn) == []
    _ = withdraw(quinn, "ann", "stress")
    expect findings(quinn) == [
      "BOLT supported [ann] []",
      "COUPON unsupported [ann] []",
      "PANEL supported [] [COUPON]",
      "WING unsupported [ann] [PANEL]",
      "CERT supported [] [WING]",
    ]
  })
}

test "signing again clears the reports that cite it, but not the lookback of an earlier date" {
  with_server(() => {
    quinn = set_up_archive()
    move_clock(24h)
    _ = withdraw(quinn, "ann", "stress")
    found = quinn.get("/lookback").json_at("findings")
    move_clock(24h)
    bo = scene.log_in("bo")
    for number in ["COUPON", "WING"] { _ = sign(bo, number) }

    expect findings(quinn)
      == ["BOLT supported [ann] []", "COUPON supported [ann] []", "WING supported [ann] []"]
    expect quinn.get("/lookback?as_of=2027-03-01").json_at("findings") == "[]"
    expect quinn.get("/lookback?as_of=2027-03-02").json_at("findings") == found
  })
}

test "the plan puts cited reports first, and shares the work" {
  with_server(() => {
    quinn = set_up_archive()
    _ = qualified(quinn, "cy")
    _ = register(quinn, "AIRFRAME", cites: ["CERT"])
    _ = sign_on_paper(quinn, "ann", "AIRFRAME")
    expect planned(quinn) == []
    _ = withdraw(quinn, "ann", "stress")
    expect planned(quinn) == ["COUPON 0 stress bo", "WING 2 stress cy", "AIRFRAME 4 stress bo"]
    expect quinn.get("/plan?as_of=2027-02-01").status() == 400
  })
}

test "nobody is proposed rather than an author, someone who has left or someone not yet qualified" {
  with_server(() => {
    quinn = admin()
    for name in ["ann", "bo", "wes"] { _ = qualified(quinn, name) }
    _ = admit(quinn, "cy")
    _ = scene.grant(quinn, "cy", "stress", from: "2027-03-02")
    _ = register(quinn, "TR-1", ["stress", "fatigue"])
    _ = sign_on_paper(quinn, "ann", "TR-1")
    _ = withdraw(quinn, "ann", "stress")
    _ = scene.set_role(quinn, "bo", "outsider")
    expect planned(quinn) == ["TR-1 0 stress nobody"]
    move_clock(24h)
    expect planned(quinn) == ["TR-1 0 stress cy"]
  })
}

test "a signature that races a withdrawal is either refused or found" {
  with_server(() => {
    quinn = admin()
    ann = qualified(quinn, "ann")
    _ = register(admit(quinn, "wes"), "TR-1")
    (signed, _) = simulate(only: [], () => {
      tasks.all(() => sign(ann, "TR-1"), () => withdraw(quinn, "ann", "stress"))
    })

    if signed.status() == 201 {
      expect findings(quinn) == ["TR-1 unsupported [ann] []"]
    } else {
      expect scene.refusal(signed) == "403 no_authority" and findings(quinn) == []
    }
  })
}

test "setting the clock back doesn't get someone proposed whose authority has ended" {
  with_server(() => {
    quinn = set_up_archive()
    _ = withdraw(quinn, "ann", "stress")
    move_clock(24h)
    _ = withdraw(quinn, "bo", "stress", "2027-03-02")
    kill()
    move_clock(-23h)
    start([])
    expect planned(quinn) == ["COUPON 0 stress nobody", "WING 2 stress nobody"]
    expect quinn.get("/people/bo/authority").json_at("holds") == "[]"
  })
}

test "a misspelled question is refused, and not answered as another" {
  with_server(() => {
    quinn = admin()
    _ = register(quinn, "TR-1", authors: ["quinn"])
    for (question, name) in [
      ("/lookback?asof=2026-06-01", "asof"),
      ("/lookback?AS_OF=2026-06-01", "AS_OF"),
      ("/lookback?as_of=2026-06-01&x=", "x"),
      ("/reports/TR-1?at=2026-06-01", "at"),
      ("/reports?status=supported", "status"),
      ("/people?as_of=2026-06-01", "as_of"),
    ] {
      scene.expect_unknown(quinn.get(question), name)
    }

    for question in ["/lookback?as_of=2026-06-01", "/lookback?", "/healthz?x=1"] {
      expect quinn.get(question).status() == 200
    }

    expect anonymous().get("/lookback?asof=1").status() == 401
    expect scene.sign_up("wes").get("/lookback?asof=1").status() == 403
    expect scene.refusal(quinn.get("/plan?as_of=2026-06-01")) == "400 bad_as_of"
  })
}
