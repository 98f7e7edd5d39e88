import tasks
import server/scenarios { checkpoint, kill, move_clock, start, stored_rows }
import ./scene {
  correct, correct_citations, findings, log_in, planned, refusal, register, set_up_staff, sign,
  sign_on_paper, void_paper, with_server, withdraw,
}
import ./stopped_clock { Dial, MachineTime, with_stopped_clock }

with scenarios, MachineTime = Dial {}

// Returns a moment that's after every record so far, and before any other.
fn note_moment() -> Moment {
  moment = Moment.from_ms(checkpoint().at)
  move_clock(1s)
  moment
}

// A report's status, its lost and unsigned disciplines, and whether each signature is valid.
fn standing(reply: scenarios.Reply) -> Text {
  verdicts = List.filled_by(reply.int_at("signatures.size"), i => {
    "{reply.text_at("signatures.{i}.signer")}={reply.json_at("signatures.{i}.is_valid")}"
  })

  "{reply.text_at("status")} {reply.json_at("lost")} {reply.json_at("unsigned")} [{verdicts.join(",")}]"
}

test "a signature with the wrong date is voided, and its approval is lost until it's signed again" {
  with_server(() => {
    quinn = set_up_staff()
    bo = log_in("bo")
    _ = register(quinn, "TR-1")
    _ = register(quinn, "TR-2", cites: ["TR-1"])
    _ = sign(bo, "TR-2")
    _ = sign_on_paper(quinn, "ann", "TR-1", on: "2026-03-07")
    _ = withdraw(quinn, "ann", "stress")
    expect findings(quinn) == []
    before = note_moment()

    voided = void_paper(quinn, "ann", "TR-1", on: "2026-03-07")
    expect voided.status() == 201 and voided.body == quinn.get("/reports/TR-1").body
    expect standing(voided) == `unsupported ["stress"] [] []`
    expect findings(quinn) == ["TR-1 unsupported [] []", "TR-2 supported [] [TR-1]"]
    expect planned(quinn) == ["TR-1 0 stress bo"]

    expect sign_on_paper(quinn, "ann", "TR-1", on: "2026-07-03").status() == 201
    expect sign(bo, "TR-1").status() == 201
    expect findings(quinn) == ["TR-1 supported [ann] []"]
    expect quinn.get("/lookback").text_at("findings.0.unsupported_signatures.0.signed_at")
      == "2026-07-03T00:00:00.000Z"

    for _ in 0..2 {
      believed = quinn.get("/reports/TR-1?as_of={before}")
      expect standing(believed) == "supported [] [] [ann=true]"
      expect believed.text_at("signatures.0.signed_at") == "2026-03-07T00:00:00.000Z"
      expect findings(quinn, before) == []
      expect quinn.get("/reports/TR-1/corrections?as_of={before}").body == `{"corrections":[]}`
      kill()
      start([])
    }
  })
}

// With the clock stopped, nothing tells Ann's two entries apart.
test "a voided signature blocks nothing, and only one on paper can be voided" {
  with_stopped_clock(() => {
    quinn = set_up_staff()
    _ = register(quinn, "TR-1")
    _ = sign_on_paper(quinn, "ann", "TR-1", on: "2026-03-07")
    expect void_paper(quinn, "ann", "TR-1", on: "2026-03-07").status() == 201
    expect refusal(void_paper(quinn, "ann", "TR-1", on: "2026-03-07")) == "404 no_such_signature"
    expect sign_on_paper(quinn, "ann", "TR-1", on: "2026-03-07").status() == 201
    expect standing(quinn.get("/reports/TR-1")) == "supported [] [] [ann=true]"
    expect findings(quinn) == []

    signed_at = sign(log_in("bo"), "TR-1").text_at("signed_at")
    expect refusal(scene.void_at(quinn, "bo", "TR-1", "stress", signed_at)) == "409 not_paper"
    voided = void_paper(quinn, "ann", "TR-1", on: "2026-03-07")
    expect voided.status() == 201 and standing(voided) == "supported [] [] [bo=true]"
    expect sign(log_in("ann"), "TR-1").status() == 201
  })
}

test "a void is listed with its signature as that was recorded" {
  with_server(() => {
    quinn = set_up_staff()
    before_report = note_moment()
    _ = register(quinn, "TR-1")
    entered = sign_on_paper(quinn, "ann", "TR-1")
    move_clock(1s)
    _ = void_paper(log_in("max"), "ann", "TR-1")
    move_clock(1s)
    _ = sign_on_paper(quinn, "ann", "TR-1")

    listed = log_in("ann").get("/reports/TR-1/corrections")
    expected = json.object()
      .put("kind", "void")
      .put("reason", "mistyped")
      .put("recorded_by", "max")
      .put("recorded_at", listed.text_at("corrections.0.recorded_at"))
      .put("signature", json.decode<Signature>(entered.body))
      .finish()
    expect listed.json_at("corrections") == "[{expected}]"
    expect quinn.get("/reports/TR-1/corrections?as_of={before_report}").status() == 404
    expect quinn.get("/reports/TR-2/corrections").status() == 404
    expect refusal(quinn.get("/reports/TR-1/corrections?as_of=9999-01-01")) == "400 not_past"
  })
}

test "a void has to name a signature exactly, but for the case of a name and the time zone" {
  with_server(() => {
    quinn = set_up_staff()
    for number in ["TR-1", "TR-10"] { _ = register(quinn, number, ["stress", "fire"]) }
    _ = sign_on_paper(quinn, "ann", "TR-1")
    rows = stored_rows()
    for reply in [
      void_paper(quinn, "bo", "TR-1"),
      void_paper(quinn, "zed", "TR-1"),
      void_paper(quinn, "ann", "TR-10"),
      void_paper(quinn, "ann", "TR-1", "fire"),
      scene.void_at(quinn, "ann", "TR-1", "stress", "2026-09-01T00:00:00.001Z"),
    ] {
      expect refusal(reply) == "404 no_such_signature"
    }

    expect refusal(void_paper(quinn, "ann", "TR-2")) == "404 not_found"
    details = `"signer":"ann","discipline":"stress","signed_at":"2026-09-01T00:00:00Z"`
    for reason in ["", `,"reason":" "`] {
      expect quinn.post("/reports/TR-1/voids", "\{{details}{reason}}").status() == 400
    }

    expect stored_rows() == rows
    voided = scene.void_at(quinn, "ANN", "TR-1", "stress", "2026-08-31T19:00:00-05:00")
    expect standing(voided) == `unsupported ["stress"] ["fire"] []`
  })
}

test "when two managers void a signature at once, only one succeeds" {
  with_server(() => {
    managers = [set_up_staff(), log_in("max")]
    _ = register(managers[0], "TR-1")
    _ = sign_on_paper(managers[0], "ann", "TR-1")
    statuses = simulate(only: [], () => {
      tasks.map_index(2, i => void_paper(managers[i], "ann", "TR-1").status())
    })

    expect statuses.sorted() == [201, 404]
  })
}

test "a manager can't correct a report that they wrote or signed" {
  with_server(() => {
    (quinn, max, ann) = (set_up_staff(), log_in("max"), log_in("ann"))
    _ = register(quinn, "TR-1", authors: ["max"])
    _ = register(quinn, "TR-2")
    _ = sign_on_paper(quinn, "ann", "TR-1")
    _ = sign_on_paper(quinn, "max", "TR-2")
    rows = stored_rows()
    for (signer, number) in [("ann", "TR-1"), ("max", "TR-2")] {
      expect refusal(void_paper(max, signer, number)) == "403 own_record"
      expect refusal(correct(max, number, `"authors":["wes"]`)) == "403 own_record"
      expect void_paper(ann, signer, number).status() == 403
      expect correct(ann, number, `"title":"Fit test"`).status() == 403
      expect ann.get("/reports/{number}/corrections").json_at("corrections") == "[]"
    }

    expect stored_rows() == rows
    expect void_paper(quinn, "max", "TR-2").status() == 201
    expect correct(max, "TR-2", `"title":"Fit test"`).text_at("title") == "Fit test"

    // It's the current authors who count.
    expect correct(quinn, "TR-1", `"authors":["wes"]`).status() == 201
    expect correct(max, "TR-1", `"authors":["wes","max"]`).status() == 201
    expect refusal(correct(max, "TR-1", `"authors":["wes"]`)) == "403 own_record"
  })
}

test "a signature doesn't count while its signer is an author" {
  with_server(() => {
    quinn = set_up_staff()
    _ = register(quinn, "TR-1")
    _ = sign(log_in("ann"), "TR-1")
    corrected = correct(quinn, "TR-1", `"authors":["wes","ann","bo"]`)
    expect corrected.status() == 201 and corrected.body == quinn.get("/reports/TR-1").body
    expect standing(corrected) == `unsupported ["stress"] [] [ann=false]`
    expect findings(quinn) == ["TR-1 unsupported [ann] []"]
    expect planned(quinn) == ["TR-1 0 stress cy"]
    expect refusal(sign(log_in("bo"), "TR-1")) == "403 own_report"
    expect refusal(sign_on_paper(quinn, "bo", "TR-1")) == "403 own_report"
    between = note_moment()

    expect standing(correct(quinn, "TR-1", `"authors":["wes"]`)) == "supported [] [] [ann=true]"
    expect findings(quinn) == []
    listed = quinn.get("/reports/TR-1/corrections")
    expect listed.int_at("corrections.size") == 2
    for i in 0..2 { expect listed.text_at("corrections.{i}.kind") == "details" }
    expect listed.json_at("corrections.0.before") == `{"authors":["wes"]}`
    expect listed.json_at("corrections.0.after") == `{"authors":["wes","ann","bo"]}`
    expect quinn.get("/reports/TR-1?as_of={between}").body == corrected.body
    expect quinn.get("/reports/TR-1/corrections?as_of={between}").int_at("corrections.size") == 1
  })
}

test "signatures are judged by the corrected disciplines and part family" {
  with_server(() => {
    quinn = set_up_staff()
    _ = register(quinn, "TR-1", ["stress", "fire"])
    _ = sign(log_in("ann"), "TR-1")
    _ = sign_on_paper(quinn, "bo", "TR-1", "fire", on: "2026-03-07")
    expect standing(quinn.get("/reports/TR-1")) == `unsupported ["fire"] [] [ann=true,bo=false]`

    expect standing(correct(quinn, "TR-1", `"disciplines":["stress"]`))
      == "supported [] [] [ann=true,bo=false]"
    expect planned(quinn) == [] and findings(quinn) == ["TR-1 supported [bo] []"]
    expect refusal(sign_on_paper(quinn, "cy", "TR-1", "fire")) == "409 not_required"

    expect standing(correct(quinn, "TR-1", `"part_family":"gear"`))
      == `unsupported ["stress"] [] [ann=false,bo=false]`
    expect planned(quinn) == ["TR-1 0 stress nobody"]
    expect refusal(sign(log_in("cy"), "TR-1")) == "403 no_authority"

    expect standing(correct(quinn, "TR-1", `"disciplines":["fatigue"]`))
      == `awaiting_signatures [] ["fatigue"] [ann=false,bo=false]`
    expect planned(quinn) == []
  })
}

test "a voided approval is lost again when its discipline is put back" {
  with_server(() => {
    quinn = set_up_staff()
    _ = register(quinn, "TR-1")
    _ = sign_on_paper(quinn, "ann", "TR-1")
    _ = correct(quinn, "TR-1", `"disciplines":["fire"]`)
    expect standing(void_paper(quinn, "ann", "TR-1")) == `awaiting_signatures [] ["fire"] []`
    expect findings(quinn) == []
    expect standing(correct(quinn, "TR-1", `"disciplines":["fire","stress"]`))
      == `unsupported ["stress"] ["fire"] []`
  })
}

test "a correction has the limits of registering, and saves nothing if it's refused" {
  with_server(() => {
    quinn = set_up_staff()
    _ = register(quinn, "TR-1")
    rows = stored_rows()
    for body in [`{"reason":"mistyped"}`, `{"title":"Fit"}`, `{"reason":" ","title":"Fit"}`] {
      expect quinn.post("/reports/TR-1/corrections", body).status() == 400
    }

    for fields in [
      `"title":"Fit","number":"TR-2"`,
      `"title":"Fit","authors":null`,
      `"title":" "`,
      `"part_family":"Wing"`,
      `"disciplines":[]`,
      `"authors":[]`,
      `"title":"Fit","cites":null`,
      "\"cites\":{json.encode(List.filled(501, Text("TR-1")))}",
      "\"disciplines\":{json.encode(List.filled(33, Text("fire")))}",
      "\"authors\":{json.encode(List.filled(101, Text("wes")))}",
    ] {
      expect correct(quinn, "TR-1", fields).status() == 400
    }

    expect refusal(correct(quinn, "TR-1", `"authors":["wes","zed"]`)) == "404 unknown_person"
    expect refusal(correct(quinn, "TR-1", `"title":"Fit","cites":["TR-1"]`)) == "409 citation_cycle"
    expect refusal(correct(quinn, "TR-2", `"title":"Fit"`)) == "404 not_found"
    expect stored_rows() == rows

    _ = correct(quinn, "TR-1", `"disciplines":["fire","fire"],"authors":["ANN","ann"]`)
    expect quinn.get("/reports/TR-1/corrections").json_at("corrections.0.after")
      == `{"disciplines":["fire"],"authors":["ann"]}`
  })
}

test "a correction that's wrong in several ways is refused for the first" {
  with_server(() => {
    (quinn, max) = (set_up_staff(), log_in("max"))
    _ = register(quinn, "A", ["stress", "fire"])
    expect sign_on_paper(quinn, "max", "A", "fire", on: "2026-04-01").status() == 201
    expect correct(quinn, "A", `"disciplines":["stress"]`).status() == 201

    // Max is still one of its signers, though his discipline was dropped.
    all_wrong = `"authors":["zed"],"cites":["A","Z"]`
    expect refusal(correct(max, "A", all_wrong)) == "403 own_record"
    expect refusal(correct(quinn, "A", all_wrong)) == "404 unknown_person"
    expect refusal(correct_citations(quinn, "A", ["A", "Z"])) == "404 unknown_citation"
    expect refusal(correct_citations(quinn, "A", ["A"])) == "409 citation_cycle"
    expect refusal(max.post("/reports/Z/corrections", `{"reason":"mistyped"}`))
      == "400 empty_correction"
    expect quinn.get("/reports/A/corrections").int_at("corrections.size") == 1
  })
}

test "report numbers keep their case, and a correction that changes nothing is listed" {
  with_server(() => {
    quinn = set_up_staff()
    for number in ["tr-1", "TR-1"] { expect register(quinn, number).status() == 201 }
    page = quinn.get("/reports")
    expect page.text_at("reports.0.number") == "TR-1" and page.text_at("reports.1.number") == "tr-1"

    expect correct(quinn, "tr-1", `"title":"Load test"`).status() == 201
    listed = quinn.get("/reports/tr-1/corrections")
    expect listed.int_at("corrections.size") == 1
    for side in ["before", "after"] {
      expect listed.json_at("corrections.0.{side}") == `{"title":"Load test"}`
    }

    expect quinn.get("/reports/TR-1/corrections").json_at("corrections") == "[]"
  })
}

test "nobody can slip in a signature or a correction while they're being made an author" {
  is_signing = each(false, true)
  with_server(() => {
    (quinn, ann, max) = (set_up_staff(), log_in("ann"), log_in("max"))
    _ = register(quinn, "TR-1")
    refused = scene.while_saving(
      () => correct(quinn, "TR-1", `"authors":["ann","max"]`),
      () => if is_signing { sign(ann, "TR-1") } else { correct(max, "TR-1", `"authors":["wes"]`) },
    )

    expect refusal(refused) == if is_signing { "403 own_report" } else { "403 own_record" }
  })
}

test "the lookback and the plan follow the corrected citations" {
  with_server(() => {
    (quinn, ann) = (set_up_staff(), log_in("ann"))
    _ = register(quinn, "A")
    _ = register(quinn, "B", cites: ["A"])
    _ = register(quinn, "C")
    for number in ["A", "B", "C"] { _ = sign(ann, number) }
    _ = withdraw(quinn, "ann", "stress")
    expect planned(quinn) == ["A 0 stress bo", "C 0 stress cy", "B 1 stress bo"]
    before = note_moment()

    expect correct_citations(quinn, "A", ["C", "C"]).json_at("cites") == `["C"]`
    expect planned(quinn) == ["C 0 stress bo", "A 1 stress cy", "B 2 stress bo"]
    expect findings(quinn)
      == ["C unsupported [ann] []", "A unsupported [ann] [C]", "B unsupported [ann] [A]"]
    expect findings(quinn, before)
      == ["A unsupported [ann] []", "C unsupported [ann] []", "B unsupported [ann] [A]"]

    for cited in ["B", "C"] {
      expect refusal(correct_citations(quinn, "C", [cited])) == "409 citation_cycle"
    }

    expect refusal(correct_citations(quinn, "C", ["Z"])) == "404 unknown_citation"
    expect correct_citations(quinn, "A", []).status() == 201
    expect correct_citations(quinn, "C", ["B"]).status() == 201
    expect planned(quinn) == ["A 0 stress bo", "B 1 stress cy", "C 2 stress bo"]

    // A new report goes by them too.
    _ = register(quinn, "D", cites: ["C"])
    _ = sign_on_paper(quinn, "ann", "D")
    expect planned(quinn).last() == "D 3 stress cy"
  })
}

test "of corrections at the same moment that would make a cycle, just one is refused" {
  count = each(2, 3)
  with_server(() => {
    managers = [set_up_staff(), log_in("max")]
    for i in 0..count { _ = register(managers[0], "TR-{i}") }
    replies = simulate(only: [], () => tasks.map_index(count, i => {
      correct_citations(managers[i % 2], "TR-{i}", ["TR-{(i + 1) % count}"])
    }))

    expect replies.filter(reply => reply.status() != 201).map(refusal) == ["409 citation_cycle"]
  })
}

test "whatever fails, a retried correction is saved once, and a past answer stands" {
  with_server(() => {
    quinn = set_up_staff()
    for number in ["A", "B"] { _ = register(quinn, number) }
    _ = sign_on_paper(quinn, "ann", "B")
    question = "/lookback?as_of={Moment.from_ms(checkpoint().at)}"
    citing = quinn.with_header("idempotency-key", "cite")
    voiding = quinn.with_header("idempotency-key", "void")
    (_, _, believed) = simulate(
      () => tasks.all(
        () => correct_citations(citing, "A", ["B"]),
        () => void_paper(voiding, "ann", "B"),
        () => quinn.get(question),
      )
    )

    expect correct_citations(citing, "A", ["B"]).status() == 201
    expect void_paper(voiding, "ann", "B").status() == 201
    for number in ["A", "B"] {
      expect quinn.get("/reports/{number}/corrections").int_at("corrections.size") == 1
    }

    expect findings(quinn) == ["B unsupported [] []", "A awaiting_signatures [] [B]"]
    if believed.end is :status(200) { expect quinn.get(question).body == believed.body }
  })
}
