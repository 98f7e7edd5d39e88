import tasks
import server/scenarios { TestClient, kill, move_clock, start, stored_rows }
import ./scene {
  admin, admit, correct, grant, log_in, paper_at, qualified, refusal, register, set_up_staff,
  sign_on_paper, with_server, withdraw,
}
import ./stopped_clock { Dial, MachineTime, march, with_stopped_clock }

with scenarios, MachineTime = Dial {}

test "an engineer signs as themselves, once, and only within their authority" {
  with_server(() => {
    quinn = admin()
    ann = qualified(quinn, "ann", ["stress", "thermal"])
    _ = register(admit(quinn, "wes"), "TR-1", ["stress", "fatigue"])
    expect scene.sign(ann, "TR-1", "stress").text_at("signer") == "ann"
    expect refusal(scene.sign(ann, "TR-1", "stress")) == "409 already_signed"
    expect refusal(scene.sign(ann, "TR-1", "fatigue")) == "403 no_authority"
    expect refusal(scene.sign(ann, "TR-1", "thermal")) == "409 not_required"
    expect scene.sign(ann, "TR-2", "stress").status() == 404
  })
}

test "no author's signature is accepted" {
  with_server(() => {
    quinn = admin()
    ann = qualified(quinn, "ann")
    _ = register(admit(quinn, "wes"), "TR-1", authors: ["wes", "Ann"])
    expect refusal(scene.sign(ann, "TR-1")) == "403 own_report"
    expect refusal(sign_on_paper(quinn, "ANN", "TR-1")) == "403 own_report"
  })
}

test "a paper signature is someone else's, from the past, and recorded once" {
  with_server(() => {
    quinn = admin()
    ann = admit(quinn, "ann")
    _ = register(admit(quinn, "wes"), "TR-1")
    expect sign_on_paper(ann, "quinn", "TR-1").status() == 403
    expect refusal(sign_on_paper(quinn, "quinn", "TR-1")) == "403 own_record"
    expect refusal(sign_on_paper(quinn, "ann", "TR-1", on: "2027-03-02")) == "400 not_past"
    expect sign_on_paper(quinn, "ann", "TR-1").text_at("recorded_by") == "quinn"
    expect refusal(sign_on_paper(quinn, "ann", "TR-1")) == "409 already_signed"
  })
}

test "no manager or admin records a paper signature on a report that they wrote" {
  with_server(() => {
    (quinn, max) = (set_up_staff(), log_in("max"))
    _ = register(quinn, "A", authors: ["wes", "Max"])
    _ = register(quinn, "B", authors: ["quinn"])
    rows = stored_rows()
    expect refusal(sign_on_paper(max, "ann", "A")) == "403 own_record"
    expect refusal(sign_on_paper(quinn, "ann", "B")) == "403 own_record"
    expect stored_rows() == rows
    unsigned = quinn.get("/reports/A")
    expect unsigned.text_at("status") == "awaiting_signatures"
    expect unsigned.json_at("signatures") == "[]"

    expect sign_on_paper(quinn, "ann", "A").status() == 201
    expect quinn.get("/reports/A").text_at("status") == "supported"
    expect sign_on_paper(max, "ann", "B").status() == 201
  })
}

test "an author's paper signature that's wrong anyway gets its usual refusal" {
  with_server(() => {
    (quinn, max) = (set_up_staff(), log_in("max"))
    _ = register(quinn, "A", authors: ["wes", "max"])
    _ = sign_on_paper(quinn, "ann", "A")
    expect refusal(sign_on_paper(max, "ann", "A", "fire")) == "409 not_required"
    expect refusal(sign_on_paper(max, "wes", "A")) == "403 own_report"
    expect refusal(sign_on_paper(max, "ann", "A")) == "409 already_signed"
    expect refusal(sign_on_paper(max, "ann", "A", on: "2027-03-02")) == "400 not_past"
    expect refusal(sign_on_paper(max, "nobody", "A")) == "404 unknown_person"
  })
}

test "it's the current authors who can't record a signature, and what they recorded before counts" {
  with_server(() => {
    (quinn, max) = (set_up_staff(), log_in("max"))
    _ = register(quinn, "A")
    expect sign_on_paper(max, "ann", "A").status() == 201
    expect correct(quinn, "A", `"authors":["wes","max"]`).text_at("status") == "supported"
    expect refusal(sign_on_paper(max, "bo", "A")) == "403 own_record"
    expect correct(quinn, "A", `"authors":["wes"]`).status() == 201
    expect sign_on_paper(max, "bo", "A").status() == 201
  })
}

test "a manager can't slip in a paper signature while they're being made an author" {
  with_server(() => {
    (quinn, max) = (set_up_staff(), log_in("max"))
    _ = register(quinn, "A")
    refused = scene.while_saving(
      () => correct(quinn, "A", `"authors":["max"]`),
      () => sign_on_paper(max, "ann", "A"),
    )

    expect refusal(refused) == "403 own_record"
  })
}

test "setting the clock back doesn't revive authority that was withdrawn" {
  with_server(() => {
    quinn = admin()
    ann = qualified(quinn, "ann")
    _ = register(admit(quinn, "wes"), "TR-1")
    move_clock(24h)
    _ = withdraw(quinn, "ann", "stress", "2027-03-02")
    kill()
    move_clock(-23h)
    start([])
    expect refusal(scene.sign(ann, "TR-1")) == "403 no_authority"
  })
}

test "two requests at once make one signature" {
  with_server(() => {
    quinn = admin()
    ann = qualified(quinn, "ann")
    _ = register(admit(quinn, "wes"), "TR-1")
    statuses = simulate(only: [], () => tasks.map_index(2, _ => scene.sign(ann, "TR-1").status()))
    expect statuses.sorted() == [201, 409]
  })
}

test "nobody can slip in a signature while their withdrawal or departure is being saved" {
  has_left = each(false, true)
  with_server(() => {
    quinn = admin()
    ann = qualified(quinn, "ann")
    _ = register(admit(quinn, "wes"), "TR-1")
    signed = scene.while_saving(
      () => if has_left {
        scene.set_role(quinn, "ann", "outsider")
      } else {
        withdraw(quinn, "ann", "stress")
      },
      () => scene.sign(ann, "TR-1"),
    )

    expect refusal(signed) == if has_left { "401 bad_key" } else { "403 no_authority" }
    expect quinn.get("/reports/TR-1").json_at("signatures") == "[]"
  })
}

// Registers TR-1 while the machine's clock is 20 days fast, and puts that back to noon on the 1st.
fn register_on_fast_clock(quinn: TestClient) {
  _ = admit(quinn, "wes")
  MachineTime.set(march("21T12:00:00"))
  expect register(quinn, "TR-1").text_at("recorded_at") == "2027-03-21T12:00:00.000Z"
  MachineTime.set(march("01T12:00:00"))
}

test "after the clock has run fast, signing waits until the records are five minutes ahead" {
  with_stopped_clock(() => {
    quinn = admin()
    (ann, bo) = (admit(quinn, "ann"), admit(quinn, "bo"))
    _ = grant(quinn, "ann", "stress", from: "2027-03-10")
    register_on_fast_clock(quinn)
    refused = scene.sign(ann, "TR-1")
    expect refused.status() == 503 and refused.text_at("error") == "clock_ahead"
    for shown in ["2027-03-21T12:00:00.000Z", "2027-03-01T12:00:00.000Z"] {
      expect refused.text_at("message").contains(shown)
    }

    start([])
    expect refusal(scene.sign(ann, "TR-1")) == "503 clock_ahead"
    expect quinn.get("/reports/TR-1").json_at("signatures") == "[]"
    expect refusal(scene.sign(bo, "TR-1")) == "403 no_authority"

    // The refusal isn't remembered, so a retry with the same key works.
    retrying = ann.with_header("idempotency-key", "sign-1")
    MachineTime.set(march("21T11:54:59.999"))
    expect refusal(scene.sign(retrying, "TR-1")) == "503 clock_ahead"
    MachineTime.set(march("21T11:55:00"))
    signed = scene.sign(retrying, "TR-1")
    expect signed.status() == 201 and signed.text_at("signed_at") == "2027-03-21T12:00:00.000Z"
  })
}

test "after the clock has run fast, work goes on by paper, and past answers stand" {
  with_stopped_clock(() => {
    quinn = admin()
    _ = qualified(quinn, "bo")
    register_on_fast_clock(quinn)
    believed = quinn.get("/lookback?as_of=2027-03-15")
    expect believed.json_at("findings") == "[]"

    expect refusal(sign_on_paper(quinn, "bo", "TR-1", on: "2027-03-15")) == "400 not_past"
    expect paper_at(quinn, "bo", "TR-1", "stress", "2027-03-01T11:00:00Z").status() == 201
    expect quinn.get("/reports/TR-1").text_at("status") == "supported"
    expect withdraw(quinn, "bo", "stress", from: "2027-02-01").status() == 201
    expect quinn.get("/reports/TR-1").text_at("status") == "unsupported"
    expect quinn.get("/lookback?as_of=2027-03-15").body == believed.body
  })
}

const gaps = [0s, 5m - 30s, 5m, 5m + 1ms, 5m + 30s, 480h]

test "however the clock is set back, a signature may be dated five minutes ahead and no more" {
  (is_question, first_gap, gap) = (each(false, true), each(gaps), each(gaps))
  with_stopped_clock(() => {
    quinn = admin()
    (ann, _) = (qualified(quinn, "ann"), admit(quinn, "bo"))
    _ = register(admit(quinn, "wes"), "TR-1")

    // Either of these takes the records' clock to `ahead`.
    ahead = march("21T12:00:00")
    if is_question {
      MachineTime.set(ahead - 1ms)
      expect quinn.get("/lookback?as_of=2027-03-20").status() == 200
    } else {
      MachineTime.set(ahead)
      expect grant(quinn, "bo", "stress").status() == 201
    }

    MachineTime.set(ahead - first_gap)
    expect grant(quinn, "bo", "fire").text_at("recorded_at") == "{ahead}"
    now = ahead - gap
    MachineTime.set(now)
    signed = scene.sign(ann, "TR-1")
    if gap <= 5m {
      expect signed.text_at("signed_at") == "{ahead}"
    } else {
      expect refusal(signed) == "503 clock_ahead" and signed.contains("{now}")
    }

    latest = min(ahead, now + 5m)
    expect refusal(paper_at(quinn, "bo", "TR-1", "stress", "{latest + 1us}")) == "400 not_past"
    expect paper_at(quinn, "bo", "TR-1", "stress", "{latest}").status() == 201
  })
}

test "a request to sign that's wrong anyway isn't told to wait for the clock" {
  with_stopped_clock(() => {
    quinn = admin()
    ann = qualified(quinn, "ann", ["stress", "fire"])
    _ = register(quinn, "OWN", authors: ["ann"])
    _ = register(quinn, "SIGNED", authors: ["quinn"])
    _ = scene.sign(ann, "SIGNED")
    register_on_fast_clock(quinn)
    expect refusal(scene.sign(ann, "OWN")) == "403 own_report"
    expect refusal(scene.sign(ann, "SIGNED")) == "409 already_signed"
    expect refusal(scene.sign(ann, "TR-1", "fire")) == "409 not_required"
    expect scene.sign(ann, "TR-2").status() == 404
  })
}
