import tasks
import server/scenarios { TestClient, anonymous, kill, move_clock, start }
import ./authority { Decision }
import ./samples { new_year, today }
import ./scene {
  admin, admit, findings, planned, qualified, register, sign, sign_on_paper, with_server, withdraw,
}
import ./support { Signature }

with scenarios

// Ann signed COUPON and WING in September, and Bo signed PANEL and CERT. Each of those cites the
// one before it: COUPON, PANEL, WING, CERT. Both signed BOLT, which JOINT cites. Returns the admin.
fn set_up_archive() -> TestClient {
  (quinn, wes) = (scene.set_up_staff(["ann", "bo"]), scene.log_in("wes"))
  for number in ["COUPON", "BOLT"] { expect register(wes, number).status() == 201 }
  for (number, cited) in [
    ("PANEL", "COUPON"),
    ("WING", "PANEL"),
    ("CERT", "WING"),
    ("JOINT", "BOLT"),
  ] {
    expect register(wes, number, cites: [cited]).status() == 201
  }

  for number in ["COUPON", "WING", "BOLT"] { _ = sign_on_paper(quinn, "ann", number) }
  for number in ["PANEL", "CERT", "BOLT", "JOINT"] { _ = sign_on_paper(quinn, "bo", number) }
  quinn
}

test "a withdrawal is traced through every chain of citations, but not past a covered signature" {
  with_server(() => {
    quinn = set_up_archive()
    expect findings(quinn) == []
    _ = withdraw(quinn, "ann", "stress")
    expect findings(quinn) == [
      "BOLT supported [ann] []",
      "COUPON unsupported [ann] []",
      "PANEL supported [] [COUPON]",
      "WING unsupported [ann] [PANEL]",
      "CERT supported [] [WING]",
    ]
  })
}

test "signing again clears the reports that cite it, but not the lookback of an earlier date" {
  with_server(() => {
    quinn = set_up_archive()
    move_clock(24h)
    _ = withdraw(quinn, "ann", "stress")
    found = quinn.get("/lookback").json_at("findings")
    move_clock(24h)
    bo = scene.log_in("bo")
    for number in ["COUPON", "WING"] { _ = sign(bo, number) }

    expect findings(quinn)
      == ["BOLT supported [ann] []", "COUPON supported [ann] []", "WING supported [ann] []"]
    expect quinn.get("/lookback?as_of=2027-03-01").json_at("findings") == "[]"
    expect quinn.get("/lookback?as_of=2027-03-02").json_at("findings") == found
  })
}

test "the plan puts cited reports first, and shares the work" {
  with_server(() => {
    quinn = set_up_archive()
    _ = qualified(quinn, "cy")
    _ = register(quinn, "AIRFRAME", cites: ["CERT"])
    _ = sign_on_paper(quinn, "ann", "AIRFRAME")
    expect planned(quinn) == []
    _ = withdraw(quinn, "ann", "stress")
    expect planned(quinn) == ["COUPON 0 stress bo", "WING 2 stress cy", "AIRFRAME 4 stress bo"]
    expect quinn.get("/plan?as_of=2027-02-01").status() == 400
  })
}

test "nobody is proposed rather than an author, someone who has left or someone not yet qualified" {
  with_server(() => {
    quinn = admin()
    for name in ["ann", "bo", "wes"] { _ = qualified(quinn, name) }
    _ = admit(quinn, "cy")
    _ = scene.grant(quinn, "cy", "stress", from: "2027-03-02")
    _ = register(quinn, "TR-1", ["stress", "fatigue"])
    _ = sign_on_paper(quinn, "ann", "TR-1")
    _ = withdraw(quinn, "ann", "stress")
    _ = scene.set_role(quinn, "bo", "outsider")
    expect planned(quinn) == ["TR-1 0 stress nobody"]
    move_clock(24h)
    expect planned(quinn) == ["TR-1 0 stress cy"]
  })
}

test "a signature that races a withdrawal is either refused or found" {
  with_server(() => {
    quinn = admin()
    ann = qualified(quinn, "ann")
    _ = register(admit(quinn, "wes"), "TR-1")
    (signed, _) = simulate(only: [], () => {
      tasks.all(() => sign(ann, "TR-1"), () => withdraw(quinn, "ann", "stress"))
    })

    if signed.status() == 201 {
      expect findings(quinn) == ["TR-1 unsupported [ann] []"]
    } else {
      expect scene.refusal(signed) == "403 no_authority" and findings(quinn) == []
    }
  })
}

test "setting the clock back doesn't get someone proposed whose authority has ended" {
  with_server(() => {
    quinn = set_up_archive()
    _ = withdraw(quinn, "ann", "stress")
    move_clock(24h)
    _ = withdraw(quinn, "bo", "stress", "2027-03-02")
    kill()
    move_clock(-23h)
    start([])
    expect planned(quinn) == ["COUPON 0 stress nobody", "WING 2 stress nobody"]
    expect quinn.get("/people/bo/authority").json_at("holds") == "[]"
  })
}

test "a misspelled question is refused, and not answered as another" {
  with_server(() => {
    quinn = admin()
    _ = register(quinn, "TR-1", authors: ["quinn"])
    for (question, name) in [
      ("/lookback?asof=2026-06-01", "asof"),
      ("/lookback?AS_OF=2026-06-01", "AS_OF"),
      ("/lookback?as_of=2026-06-01&x=", "x"),
      ("/reports/TR-1?at=2026-06-01", "at"),
      ("/reports?status=supported", "status"),
      ("/people?as_of=2026-06-01", "as_of"),
    ] {
      scene.expect_unknown(quinn.get(question), name)
    }

    for question in ["/lookback?as_of=2026-06-01", "/lookback?", "/healthz?x=1"] {
      expect quinn.get(question).status() == 200
    }

    expect anonymous().get("/lookback?asof=1").status() == 401
    expect scene.sign_up("wes").get("/lookback?asof=1").status() == 403
    expect scene.refusal(quinn.get("/plan?as_of=2026-06-01")) == "400 bad_as_of"
  })
}

// The tests below fill a State themselves, since it takes a minute to send a server so many grants.

fn yearly_grant(scope: Scope, year: Int) -> Decision {
  Decision {
    ..samples.decision(),
    discipline: scope.discipline,
    part_family: scope.part_family,
    from: new_year(year),
    until: new_year(year + 1),
  }
}

fn State.add_decision(edit self, engineer: Str, take decision: Decision) {
  @decisions.insert((engineer, @decisions.size().zero_pad(9)), decision)
}

// Adds a report that `signer` signed for each of its disciplines, before anyone had authority.
fn State.add_unsupported(edit self, number: Str, family: Code, needs: List<Code>, signer: Str) {
  @reports.insert(number, Report { ..samples.report(), part_family: family, disciplines: needs })
  for discipline in needs {
    signature = Signature { ..samples.signature(), signer, discipline, signed_at: new_year(1990) }
    @signatures.insert((number, discipline), signature)
  }
}

test "the plan is quick for 2,000 families, however often their grants have been renewed" {
  set_time_limit(5m)
  (block, first_year) = each((100, 2018), (300, 2021))
  needs: List<Code> = ["stress", "fatigue", "fire", "thermal"]
  engineers = List.filled_by(300, i => "e{i.zero_pad(3)}")
  var state = State()
  for i, engineer in engineers {
    for year in first_year..=2027 {
      for offset in 0..block {
        part_family: Code = "f{(i / 4 * 2_000 / 75 + offset) % 2_000}"
        scope = Scope { discipline: needs[i % 4], part_family }
        state.add_decision(engineer, yearly_grant(scope, year))
      }
    }
  }

  for family in 0..2_000 {
    state.add_unsupported("TR-{family}", "f{family}", needs, "cy")
  }

  limits = tasks.Limits { cpu: :total(10s), memory: 1 << 30 }
  steps = tasks.isolated(limits: limits, () => make_plan(state, engineers, today).steps)
  expect steps.size == 8_000 and steps.all(step => step.engineer is not none)
}

// Grants are never removed, so an answer that went through an engineer's whole history for each
// scope or signature, would one day be out of reach.
test "an answer's time grows with the records and not with their square, whatever they're about" {
  set_time_limit(5m)
  (is_by_family, is_withdrawn) = (each(true, false), each(false, true))
  count = 5_000
  var state = State()
  for i in 0..count {
    code: Code = "c{i}"
    scope = if is_by_family {
      Scope { discipline: "stress", part_family: code }
    } else {
      Scope { discipline: code, part_family: "wing" }
    }

    state.add_decision("ann", yearly_grant(scope, 2027))
    state.add_unsupported("TR-{i}", scope.part_family, [scope.discipline], "ann")
    if is_withdrawn {
      state.add_decision("ann", Decision {
        ..yearly_grant(scope, 2026),
        kind: :withdrawal,
        discipline: if is_by_family { none } else { code },
        part_family: if is_by_family { code } else { none },
      })
    }
  }

  question = each("plan", "lookback", "authority")
  found = tasks.isolated(limits: tasks.Limits { cpu: :total(200ms) }, () => match question {
    "plan" => make_plan(state, ["ann"], today).steps.count(step => step.engineer == "ann")
    "lookback" => look_back(state, none).findings.size
    else => authority.held_scopes(Knowledge(state).history("ann"), today).size
  })

  expect found == count
}

test "the plan and the lookback don't hold the reasons for everyone's grants" {
  engineers = List.filled_by(100, i => "e{i}")
  scope = Scope { discipline: "stress", part_family: "wing" }
  var state = State()
  for engineer in engineers {
    state.add_unsupported(engineer, "wing", ["stress"], engineer)
    for year in 1998..=2027 {
      state.add_decision(engineer, Decision {
        ..yearly_grant(scope, year),
        reason: "r".repeat(2_000),
      })
    }
  }

  // The reasons come to 6 MB.
  is_plan = each(true, false)
  found = tasks.isolated(limits: tasks.Limits { memory: 1 << 20 }, () => if is_plan {
    make_plan(state, engineers, today).steps.size
  } else {
    look_back(state, none).findings.size
  })

  expect found == engineers.size
}
