import tasks
import server/scenarios { kill, move_clock, start }
import ./scene {
  admin, admit, grant, qualified, refusal, register, sign_on_paper, with_server, withdraw,
}

with scenarios

test "an engineer signs as themselves, once, and only within their authority" {
  with_server(() => {
    quinn = admin()
    ann = qualified(quinn, "ann", ["stress", "thermal"])
    _ = register(admit(quinn, "wes"), "TR-1", ["stress", "fatigue"])
    expect scene.sign(ann, "TR-1", "stress").text_at("signer") == "ann"
    expect refusal(scene.sign(ann, "TR-1", "stress")) == "409 already_signed"
    expect refusal(scene.sign(ann, "TR-1", "fatigue")) == "403 no_authority"
    expect refusal(scene.sign(ann, "TR-1", "thermal")) == "409 not_required"
    expect scene.sign(ann, "TR-2", "stress").status() == 404
  })
}

test "no author's signature is accepted" {
  with_server(() => {
    quinn = admin()
    ann = qualified(quinn, "ann")
    _ = register(admit(quinn, "wes"), "TR-1", authors: ["wes", "Ann"])
    expect refusal(scene.sign(ann, "TR-1")) == "403 own_report"
    expect refusal(sign_on_paper(quinn, "ANN", "TR-1")) == "403 own_report"
  })
}

test "a paper signature is someone else's, from the past, and recorded once" {
  with_server(() => {
    quinn = admin()
    ann = admit(quinn, "ann")
    _ = register(admit(quinn, "wes"), "TR-1")
    expect sign_on_paper(ann, "quinn", "TR-1").status() == 403
    expect refusal(sign_on_paper(quinn, "quinn", "TR-1")) == "403 own_record"
    expect refusal(sign_on_paper(quinn, "ann", "TR-1", on: "2027-03-02")) == "400 not_past"
    expect sign_on_paper(quinn, "ann", "TR-1").text_at("recorded_by") == "quinn"
    expect refusal(sign_on_paper(quinn, "ann", "TR-1")) == "409 already_signed"
  })
}

test "setting the clock back doesn't revive authority that was withdrawn" {
  with_server(() => {
    quinn = admin()
    ann = qualified(quinn, "ann")
    _ = register(admit(quinn, "wes"), "TR-1")
    move_clock(24h)
    _ = withdraw(quinn, "ann", "stress", "2027-03-02")
    kill()
    move_clock(-23h)
    start([])
    expect refusal(scene.sign(ann, "TR-1")) == "403 no_authority"
  })
}

test "two requests at once make one signature" {
  with_server(() => {
    quinn = admin()
    ann = qualified(quinn, "ann")
    _ = register(admit(quinn, "wes"), "TR-1")
    statuses = simulate(only: [], () => tasks.map_index(2, _ => scene.sign(ann, "TR-1").status()))
    expect statuses.sorted() == [201, 409]
  })
}

test "nobody can slip in a signature while their withdrawal or departure is being saved" {
  has_left = each(false, true)
  with_server(() => {
    quinn = admin()
    ann = qualified(quinn, "ann")
    _ = register(admit(quinn, "wes"), "TR-1")
    signed = scene.while_saving(
      () => if has_left {
        scene.set_role(quinn, "ann", "outsider")
      } else {
        withdraw(quinn, "ann", "stress")
      },
      () => scene.sign(ann, "TR-1"),
    )

    expect refusal(signed) == if has_left { "403 right_ended" } else { "403 no_authority" }
    expect quinn.get("/reports/TR-1").json_at("signatures") == "[]"
  })
}
