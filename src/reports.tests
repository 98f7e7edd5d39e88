import tasks
import server/scenarios { move_clock }
import ./scene {
  admin, admit, grant, qualified, refusal, sign, sign_on_paper, with_server, withdraw,
}

with scenarios

test "a report keeps each author, discipline and citation once" {
  with_server(() => {
    wes = admit(admin(), "wes")
    expect scene.register(wes, "TR-1").status() == 201
    _ = scene.register(wes, "TR-2", ["stress", "stress"], ["TR-1", "TR-1"], ["WES", "wes"])
    shown = wes.get("/reports/TR-2")
    expect shown.json_at("authors") == `["wes"]`
    expect shown.json_at("disciplines") == `["stress"]`
    expect shown.json_at("cites") == `["TR-1"]`
  })
}

test "a report needs a discipline, known authors and registered citations" {
  with_server(() => {
    wes = admit(admin(), "wes")
    expect scene.register(wes, "..").status() == 400
    expect scene.register(wes, "TR-1", disciplines: []).status() == 400
    expect scene.register(wes, "TR-1", authors: []).status() == 400
    expect refusal(scene.register(wes, "TR-1", authors: ["wes", "nobody"])) == "404 unknown_person"
    expect refusal(scene.register(wes, "TR-1", cites: ["TR-1"])) == "404 unknown_citation"
    expect wes.get("/reports/TR-1").status() == 404
  })
}

test "only a manager registers a report that others wrote" {
  with_server(() => {
    quinn = admin()
    (ann, _) = (admit(quinn, "ann"), admit(quinn, "wes"))
    expect refusal(scene.register(ann, "TR-1")) == "403 not_author"
    expect scene.register(quinn, "TR-1").status() == 201
  })
}

test "when two requests register the same number, only one succeeds" {
  with_server(() => {
    wes = admit(admin(), "wes")
    statuses =
      simulate(only: [], () => tasks.map_index(2, _ => scene.register(wes, "TR-1").status()))
    expect statuses.sorted() == [201, 409]
  })
}

test "pages of a past date leave out later reports" {
  with_server(() => {
    wes = admit(admin(), "wes")
    for number in ["TR-2", "TR-4"] { _ = scene.register(wes, number) }
    move_clock(24h)
    first_path = "/reports?as_of=2027-03-01&limit=1"
    first = wes.get(first_path)
    second_path = "{first_path}&cursor={first.text_at("next")}"
    second = wes.get(second_path)
    expect second.text_at("reports.0.number") == "TR-4" and second.json_at("next") == "null"

    for number in ["TR-1", "TR-3", "TR-5"] { _ = scene.register(wes, number) }
    expect wes.get(first_path).body == first.body and wes.get(second_path).body == second.body
    expect wes.get("/reports/TR-1?as_of=2027-03-01").status() == 404
    expect wes.get("/reports").int_at("reports.size") == 5
  })
}

test "a report stays supported while its remaining signatures cover every discipline" {
  with_server(() => {
    quinn = admin()
    (ann, bo) = (qualified(quinn, "ann", ["stress", "fatigue"]), qualified(quinn, "bo"))
    _ = scene.register(admit(quinn, "wes"), "TR-1", ["stress", "fatigue"])
    for engineer in [ann, bo] { _ = sign(engineer, "TR-1", "stress") }
    waiting = quinn.get("/reports/TR-1")
    expect waiting.text_at("status") == "awaiting_signatures"
    expect waiting.json_at("unsigned") == `["fatigue"]`

    _ = sign(ann, "TR-1", "fatigue")
    _ = withdraw(quinn, "ann", "stress")
    covered = quinn.get("/reports/TR-1")
    expect covered.text_at("status") == "supported"
    expect covered.json_at("signatures.0.is_valid") == "false"

    move_clock(24h)
    _ = withdraw(quinn, "ann", "fatigue")
    uncovered = quinn.get("/reports/TR-1")
    expect uncovered.text_at("status") == "unsupported"
      and uncovered.json_at("lost") == `["fatigue"]`
    expect quinn.get("/reports/TR-1?as_of=2027-03-01").body == covered.body
  })
}

test "a signature is judged by its signer's authority when it was made" {
  with_server(() => {
    quinn = admin()
    (_, wes) = (qualified(quinn, "ann"), admit(quinn, "wes"))
    for (number, on) in [("TR-1", "2026-05-31"), ("TR-2", "2026-06-01")] {
      _ = scene.register(wes, number)
      _ = sign_on_paper(quinn, "ann", number, on: on)
    }

    _ = withdraw(quinn, "ann", "stress", "2026-06-01")
    expect quinn.get("/reports/TR-1").text_at("status") == "supported"
    expect quinn.get("/reports/TR-2").text_at("status") == "unsupported"

    // Qualifying again doesn't mend an old signature, but reversing the withdrawal does.
    _ = grant(quinn, "ann", "stress", "2027-01-01")
    expect quinn.get("/reports/TR-2").text_at("status") == "unsupported"
    _ = grant(quinn, "ann", "stress", "2026-06-01")
    expect quinn.get("/reports/TR-2").text_at("status") == "supported"
  })
}

// The store ends a page by the memory that its items take, so a change to a type can move its end.
test "a page of large reports ends where it always has" {
  (citations, page_size) = each((123, 113), (124, 112))
  with_server(() => {
    wes = admit(admin(), "wes")
    sources = List.filled_by(citations, i => "TR-{i}".pad_end(64, '_'))
    for number in sources { _ = scene.register(wes, number) }
    _ = scene.register(wes, "A-0", cites: sources)
    for i in 1..120 { _ = scene.register(wes, "A-{i}", cites: sources[..100]) }
    expect wes.get("/reports?limit=200").int_at("reports.size") == page_size
  })
}
