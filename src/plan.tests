// Whom the plan asks. Dates are in 2026.
import server/scenarios { TestClient }
import ./scene {
  correct, correct_citations, grant, log_in, planned, register, set_role, set_up_staff, sign,
  sign_on_paper, void_paper, with_server, withdraw,
}

with scenarios

// Sets up the staff, and has Wes register reports that require these disciplines. Returns the
// admin.
fn set_up_reports(
  numbers: List<Text>,
  disciplines: List<Text> = ["stress"],
  engineers: List<Text> = ["ann", "bo", "cy"],
) -> TestClient {
  (quinn, wes) = (set_up_staff(engineers, disciplines), log_in("wes"))
  for number in numbers { expect register(wes, number, disciplines).status() == 201 }
  quinn
}

fn signed(
  manager: TestClient,
  signer: Str,
  numbers: List<Text>,
  discipline: Str = "stress",
  on: Str = "04-01",
) {
  for number in numbers {
    expect sign_on_paper(manager, signer, number, discipline, "2026-{on}").status() == 201
  }
}

// Withdraws all of their authority from 03-01, and leaves it in place from 06-01.
fn find_gap(manager: TestClient, name: Str) {
  expect withdraw(manager, name, from: "2026-03-01", until: "2026-06-01").status() == 201
}

// Each step's engineer.
fn asked(client: TestClient) -> List<Text> {
  planned(client).map(step => step.words().last() else panic("a step is blank"))
}

test "steps go back to a signer who had a gap, but anyone qualified may sign" {
  with_server(() => {
    quinn = set_up_reports(["A", "B", "C"])
    signed(quinn, "cy", ["A", "B", "C"])
    find_gap(quinn, "cy")
    expect planned(quinn) == ["A 0 stress cy", "B 0 stress cy", "C 0 stress cy"]
    expect sign(log_in("bo"), "A").status() == 201
    expect sign(log_in("cy"), "B").status() == 201
    expect planned(quinn) == ["C 0 stress cy"]
  })
}

test "steps go back to their signer only while they have authority and are on the staff" {
  with_server(() => {
    quinn = set_up_reports(["A", "B", "C"])
    signed(quinn, "cy", ["A", "B", "C"])
    expect withdraw(quinn, "cy", from: "2026-03-01").status() == 201
    expect asked(quinn) == ["ann", "bo", "ann"]
    expect grant(quinn, "cy", "stress", from: "2026-09-01").status() == 201
    expect asked(quinn) == ["cy", "cy", "cy"]
    expect set_role(quinn, "cy", "outsider").status() == 200
    expect asked(quinn) == ["ann", "bo", "ann"]
  })
}

test "a step that went back counts among its signer's when the rest are shared out" {
  with_server(() => {
    quinn = set_up_reports(["A", "B", "C", "D", "E"])
    signed(quinn, "ann", ["A", "B"])
    find_gap(quinn, "ann")
    signed(quinn, "cy", ["C", "D", "E"])
    expect withdraw(quinn, "cy", from: "2026-03-01").status() == 201
    expect asked(quinn) == ["ann", "ann", "bo", "bo", "ann"]
  })
}

test "a step that goes back doesn't count against its signer earlier in the plan" {
  with_server(() => {
    quinn = set_up_reports(["A", "B", "C"])
    signed(quinn, "cy", ["A"])
    expect withdraw(quinn, "cy", from: "2026-03-01").status() == 201
    signed(quinn, "ann", ["B", "C"])
    find_gap(quinn, "ann")
    expect asked(quinn) == ["ann", "ann", "ann"]
  })
}

test "of several earlier signers, the latest to sign is asked, and then the first by name" {
  with_server(() => {
    quinn = set_up_reports(["A", "B", "C"])
    signed(quinn, "bo", ["A"])
    signed(quinn, "cy", ["A"], on: "05-01")
    signed(quinn, "cy", ["B"])
    signed(quinn, "bo", ["B"])
    signed(quinn, "bo", ["C"], on: "05-01")
    signed(quinn, "cy", ["C"])
    for name in ["bo", "cy"] { find_gap(quinn, name) }
    expect planned(quinn) == ["A 0 stress cy", "B 0 stress bo", "C 0 stress bo"]
    expect withdraw(quinn, "cy", from: "2026-09-01").status() == 201
    expect asked(quinn) == ["bo", "bo", "bo"]
  })
}

test "someone who signed twice goes by their later signature, until it's voided" {
  with_server(() => {
    quinn = set_up_reports(["A"])
    signed(quinn, "cy", ["A"], on: "05-01")
    signed(quinn, "cy", ["A"], on: "03-01")
    signed(quinn, "bo", ["A"])
    for name in ["bo", "cy"] { find_gap(quinn, name) }
    expect asked(quinn) == ["cy"]
    expect void_paper(quinn, "cy", "A", on: "2026-05-01").status() == 201
    expect asked(quinn) == ["bo"]
  })
}

test "a step goes back only to someone who signed for its discipline" {
  with_server(() => {
    quinn = set_up_reports(["A"], ["stress", "fire"])
    signed(quinn, "cy", ["A"])
    find_gap(quinn, "cy")
    signed(quinn, "bo", ["A"], "fire")
    expect withdraw(quinn, "bo", from: "2026-03-01").status() == 201
    expect planned(quinn) == ["A 0 stress cy", "A 0 fire ann"]
  })
}

test "steps that go back keep their order, and a voided signature brings none back" {
  with_server(() => {
    quinn = set_up_reports(["A", "B"])
    signed(quinn, "cy", ["A", "B"])
    find_gap(quinn, "cy")
    expect correct_citations(quinn, "A", ["B"]).status() == 201
    expect planned(quinn) == ["B 0 stress cy", "A 1 stress cy"]
    expect void_paper(quinn, "cy", "B", on: "2026-04-01").status() == 201
    expect planned(quinn) == ["B 0 stress ann", "A 1 stress cy"]
  })
}

test "a signature made in the service brings a step back, going by the corrected part family" {
  with_server(() => {
    quinn = set_up_reports(["A"])
    expect sign(log_in("cy"), "A").status() == 201
    scenarios.move_clock(24h)
    expect withdraw(quinn, "cy", "stress").status() == 201
    expect grant(quinn, "cy", "stress", from: "2027-03-02").status() == 201
    expect asked(quinn) == ["cy"]
    expect correct(quinn, "A", `"part_family":"gear"`).status() == 201
    expect asked(quinn) == ["nobody"]
  })
}

test "a step never goes back to a signer who has since been named as an author" {
  with_server(() => {
    quinn = set_up_reports(["A"])
    signed(quinn, "bo", ["A"])
    signed(quinn, "cy", ["A"], on: "05-01")
    for name in ["bo", "cy"] { find_gap(quinn, name) }
    for (authors, engineer) in [
      (`["cy"]`, "bo"),
      (`["cy","bo"]`, "ann"),
      (`["cy","bo","ann"]`, "nobody"),
      (`["wes"]`, "cy"),
    ] {
      expect correct(quinn, "A", "\"authors\":{authors}").status() == 201
      expect asked(quinn) == [engineer]
    }
  })
}

test "capitals don't decide which earlier signer a step goes back to" {
  with_server(() => {
    quinn = set_up_reports(["A"], engineers: ["ann", "Bo", "cy"])
    for name in ["Bo", "ann"] {
      signed(quinn, name, ["A"])
      find_gap(quinn, name)
    }

    expect asked(quinn) == ["ann"]
  })
}

test "capitals don't decide how steps are shared out, and a name keeps its spelling" {
  with_server(() => {
    quinn = set_up_reports(["A", "B", "C"], engineers: ["ann", "Bo", "cy"])
    signed(quinn, "cy", ["A", "B", "C"])
    expect withdraw(quinn, "cy", from: "2026-03-01").status() == 201
    expect asked(quinn) == ["ann", "Bo", "ann"]
  })
}

test "names go by the code points of their lower case, in any script" {
  with_server(() => {
    quinn = set_up_reports(["A", "B", "C"], engineers: ["Ann", "Bo", "Cy", "Émile", "éloi", "Zed"])
    signed(quinn, "Cy", ["A", "B", "C"])
    for name in ["Ann", "Bo", "Cy"] {
      expect withdraw(quinn, name, from: "2026-03-01").status() == 201
    }

    expect asked(quinn) == ["Zed", "éloi", "Émile"]
  })
}

test "names with the same lower case go by their spelling, and not by who joined first" {
  with_server(() => {
    quinn = set_up_reports(["A", "B"], engineers: ["cy", "İ", "i\u{307}"])
    signed(quinn, "cy", ["A", "B"])
    expect withdraw(quinn, "cy", from: "2026-03-01").status() == 201
    expect asked(quinn) == ["i\u{307}", "İ"]
  })
}
