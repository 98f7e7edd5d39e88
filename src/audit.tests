import server/scenarios { TestClient, move_clock }
import ./scene { admin, admit, qualified, register, sign, sign_on_paper, with_server, withdraw }

with scenarios

// Ann signed COUPON and WING in September, and Bo signed PANEL and CERT. Each of those cites the
// one before it: COUPON, PANEL, WING, CERT. Both signed BOLT, which JOINT cites.
fn set_up_archive(quinn: TestClient) {
  for name in ["ann", "bo"] { _ = qualified(quinn, name) }
  wes = admit(quinn, "wes")
  for number in ["COUPON", "BOLT"] { expect register(wes, number).status() == 201 }
  for (number, cited) in [
    ("PANEL", "COUPON"),
    ("WING", "PANEL"),
    ("CERT", "WING"),
    ("JOINT", "BOLT"),
  ] {
    expect register(wes, number, cites: [cited]).status() == 201
  }

  for number in ["COUPON", "WING", "BOLT"] { _ = sign_on_paper(quinn, "ann", number) }
  for number in ["PANEL", "CERT", "BOLT", "JOINT"] { _ = sign_on_paper(quinn, "bo", number) }
}

// Each finding's report, status, unsupported signers and affected citations.
fn summary(client: TestClient) -> List<Text> {
  json.decode<LookbackReply>(client.get("/lookback").body).findings.map(found => {
    signers = found.unsupported_signatures.map(signature => signature.signer).join(",")
    "{found.report} {found.status} [{signers}] [{found.affected_citations.join(",")}]"
  })
}

test "a withdrawal is traced through every chain of citations, but not past a covered signature" {
  with_server(() => {
    quinn = admin()
    set_up_archive(quinn)
    expect summary(quinn) == []
    _ = withdraw(quinn, "ann", "stress")
    expect summary(quinn) == [
      "BOLT supported [ann] []",
      "COUPON unsupported [ann] []",
      "PANEL supported [] [COUPON]",
      "WING unsupported [ann] [PANEL]",
      "CERT supported [] [WING]",
    ]
  })
}

test "signing again clears the reports that cite it, but not the lookback of an earlier date" {
  with_server(() => {
    quinn = admin()
    set_up_archive(quinn)
    move_clock(24h)
    _ = withdraw(quinn, "ann", "stress")
    found = quinn.get("/lookback").json_at("findings")
    move_clock(24h)
    bo = scene.log_in("bo")
    for number in ["COUPON", "WING"] { _ = sign(bo, number) }

    expect summary(quinn)
      == ["BOLT supported [ann] []", "COUPON supported [ann] []", "WING supported [ann] []"]
    expect quinn.get("/lookback?as_of=2027-03-01").json_at("findings") == "[]"
    expect quinn.get("/lookback?as_of=2027-03-02").json_at("findings") == found
  })
}
