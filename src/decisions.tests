import server/scenarios { kill, move_clock, start }
import ./scene { admin, decision_body, refusal, sign_up, with_server }

with scenarios

test "a grant records when it applies, and when and by whom it was made" {
  with_server(() => {
    _ = sign_up("ann")
    granted = scene.grant(admin(), "ann", "stress", "2026-01-01")
    expect granted.status() == 201
    expect granted.text_at("from") == "2026-01-01T00:00:00.000Z"
    expect granted.text_at("recorded_at").starts_with("2027-03-01T09:")
    expect granted.text_at("recorded_by") == "quinn"
  })
}

test "only a manager grants authority, and only to someone else" {
  with_server(() => {
    (quinn, ann) = (admin(), sign_up("ann"))
    expect scene.grant(ann, "quinn", "stress").status() == 403
    expect refusal(scene.grant(quinn, "QUINN", "stress")) == "403 own_record"
    expect refusal(scene.grant(quinn, "nobody", "stress")) == "404 unknown_person"
  })
}

test "a grant needs a well-spelled scope and a period that isn't empty" {
  with_server(() => {
    (quinn, _) = (admin(), sign_up("ann"))
    expect scene.grant(quinn, "ann", "Stress").status() == 400
    expect scene.grant(quinn, "ann", "").status() == 400
    empty = scene.grant(quinn, "ann", "stress", from: "2026-01-01", until: "2026-01-01")
    expect refusal(empty) == "400 empty_period"
  })
}

test "a withdrawal narrows authority from a date in the past" {
  with_server(() => {
    (quinn, _) = (admin(), sign_up("ann"))
    for discipline in ["stress", "fatigue"] { _ = scene.grant(quinn, "ann", discipline) }
    expect scene.withdraw(quinn, "ANN", "stress", "2026-06-01").status() == 201

    expect quinn.get("/people/ann/authority?at=2026-05-31T23:59:59Z").int_at("holds.size") == 2
    now = quinn.get("/people/ann/authority")
    expect now.json_at("holds") == `[{"discipline":"fatigue","part_family":"wing"}]`
    expect now.text_at("decisions.2.kind") == "withdrawal"
  })
}

test "a withdrawal may cover everything, but a grant may not" {
  with_server(() => {
    (quinn, _) = (admin(), sign_up("ann"))
    for discipline in ["stress", "fatigue"] { _ = scene.grant(quinn, "ann", discipline) }
    everything = decision_body(none, "2026-06-01")
    expect quinn.post("/people/ann/grants", everything).status() == 400
    expect quinn.post("/people/ann/withdrawals", everything).status() == 201
    expect quinn.get("/people/ann/authority").json_at("holds") == "[]"
  })
}

test "a misspelled withdrawal is refused" {
  with_server(() => {
    (quinn, _) = (admin(), sign_up("ann"))
    _ = scene.grant(quinn, "ann", "stress")
    expect refusal(scene.withdraw(quinn, "ann", "stres")) == "409 never_granted"
  })
}

test "a discipline that's put in the query is refused, and doesn't withdraw everything" {
  with_server(() => {
    quinn = admin()
    _ = scene.qualified(quinn, "ann", ["stress", "fire"])
    body = decision_body(none, "2026-06-01")
    scene.expect_unknown(quinn.post("/people/ann/withdrawals?discipline=fire", body), "discipline")
    after = quinn.get("/people/ann/authority")
    expect after.int_at("decisions.size") == 2 and after.int_at("holds.size") == 2
  })
}

test "a manager can't slip in a grant while their demotion is being saved" {
  with_server(() => {
    quinn = admin()
    (max, _) = (scene.admit(quinn, "max", "manager"), sign_up("ann"))
    granted = scene.while_saving(
      () => scene.set_role(quinn, "max", "engineer"),
      () => scene.grant(max, "ann", "stress"),
    )

    expect refusal(granted) == "403 right_ended"
    expect refusal(quinn.get("/people/ann/authority")) == "404 no_decisions"
  })
}

test "of decisions with the same stamp, the last one wins, even across restarts" {
  with_server(() => {
    (quinn, _) = (admin(), sign_up("ann"))
    move_clock(24h)
    stamp = scene.grant(quinn, "ann", "stress").text_at("recorded_at")
    for is_grant in [false, true, false, true] {
      kill()
      move_clock(-1h)
      start([])
      decided = if is_grant {
        scene.grant(quinn, "ann", "stress")
      } else {
        scene.withdraw(quinn, "ann", "stress")
      }

      expect decided.text_at("recorded_at") == stamp
      expect quinn.get("/people/ann/authority").int_at("holds.size") == if is_grant { 1 } else { 0 }
    }
  })
}

test "a period keeps its exact ends over a restart, however far off they are" {
  with_server(() => {
    (quinn, _) = (admin(), sign_up("ann"))
    body =
      decision_body("stress", "0001-01-01").replace("\{", `{"until":"9999-12-31T23:59:59.9985Z",`)
    expect quinn.post("/people/ann/grants", body).text_at("until") == "9999-12-31T23:59:59.998500Z"
    for _ in 0..2 {
      for (at, held) in [
        ("0001-01-01T00:00:00Z", 1),
        ("9999-12-31T23:59:59.998499Z", 1),
        ("9999-12-31T23:59:59.9985Z", 0),
      ] {
        expect quinn.get("/people/ann/authority?at={at}").int_at("holds.size") == held
      }

      kill()
      start([])
    }
  })
}

test "no route takes a time that it couldn't send back as RFC 3339" {
  with_server(() => {
    (quinn, _) = (admin(), sign_up("ann"))
    _ = scene.grant(quinn, "ann", "stress")
    _ = scene.register(quinn, "TR-1", authors: ["quinn"])
    decision =
      json.object().put("discipline", "stress").put("part_family", "wing").put("reason", "audit")
    paper = json.object().put("signer", "ann").put("discipline", "stress")
    for (early, late) in [
      ("0000-01-01T00:00:00+01:00", "9999-12-31T23:59:59-05:00"),
      ("-000001-01-01T00:00:00Z", "+010000-01-01T00:00:00Z"),
    ] {
      open_ended = (copy decision).put("from", "2026-01-01T00:00:00Z")
      replies = [
        quinn.post("/people/ann/grants", open_ended.put("until", late).finish()),
        quinn.post("/people/ann/withdrawals", (copy decision).put("from", early).finish()),
        quinn.post("/reports/TR-1/paper-signatures", (copy paper).put("signed_at", early).finish()),
        quinn.get("/people/ann/authority?at={late.percent_encode()}"),
        quinn.get("/lookback?as_of={early.percent_encode()}"),
      ]

      expect replies.map(reply => reply.status()) == [400, 400, 400, 400, 400]
    }
  })
}

test "an empty time is never taken to mean now" {
  with_server(() => {
    (quinn, _) = (admin(), sign_up("ann"))
    _ = scene.grant(quinn, "ann", "stress")
    _ = scene.register(quinn, "TR-1", authors: ["quinn"])
    for path in ["/people/ann/authority", "/reports", "/reports/TR-1", "/lookback", "/plan"] {
      expect quinn.get("{path}?as_of=").status() == 400
    }

    expect quinn.get("/people/ann/authority?at=").status() == 400
  })
}

test "a second, shorter grant narrows nothing, but a withdrawal does" {
  with_server(() => {
    quinn = scene.set_up_staff()
    expect scene.grant(quinn, "ann", "stress", until: "2026-03-01").status() == 201
    _ = scene.register(quinn, "A")
    expect scene.sign_on_paper(quinn, "ann", "A", on: "2026-04-01").status() == 201
    expect quinn.get("/reports/A").text_at("status") == "supported"
    expect scene.withdraw(quinn, "ann", from: "2026-03-01").status() == 201
    expect quinn.get("/reports/A").text_at("status") == "unsupported"
  })
}

test "a manager's grant may restore their own report, but they can't withdraw their own authority" {
  with_server(() => {
    (quinn, max) = (scene.set_up_staff(), scene.log_in("max"))
    _ = scene.register(quinn, "A", authors: ["max"])
    _ = scene.sign_on_paper(quinn, "ann", "A", on: "2026-04-01")
    _ = scene.withdraw(quinn, "ann", from: "2026-03-01")
    expect quinn.get("/reports/A").text_at("status") == "unsupported"
    expect scene.grant(max, "ann", "stress", from: "2026-03-01").status() == 201
    expect quinn.get("/reports/A").text_at("status") == "supported"
    expect scene.findings(quinn) == []

    expect scene.grant(quinn, "max", "stress").status() == 201
    expect refusal(scene.withdraw(max, "max", "stress")) == "403 own_record"
  })
}

test "someone who has left keeps their authority, so their paper signature still counts" {
  with_server(() => {
    quinn = scene.set_up_staff()
    _ = scene.register(quinn, "A")
    expect scene.set_role(quinn, "ann", "outsider").status() == 200
    expect scene.sign_on_paper(quinn, "ann", "A", on: "2026-04-01").status() == 201
    expect quinn.get("/reports/A").text_at("status") == "supported"
    expect quinn.get("/people/ann/authority").json_at("holds")
      == `[{"discipline":"stress","part_family":"wing"}]`
  })
}
