// These tests break each rule in `State.rules` on purpose. The routes never do, so nothing else
// would notice if a rule were weakened or removed.
import server/http
import server/members
import server/scenarios
import server/verbs { Verbs }
import ./accounts
import ./corrections { Change, Details }
import ./samples { correction, decision, report, signature }
import ./scene

// Other modules' tests can't write `State {}`, since only this one may set the clock.
pub fn empty() -> State { State {} }

const start = samples.today

// Returns the rule that Max would break by this edit, or "" if it's allowed.
fn broken_rule(
  make_edit: fn(edit State),
  rank: Int = access.manager_rank,
  now: Moment = start,
) -> Text {
  var before = State {}
  _ = before.advance_clock(start)
  for engineer in ["ann", "max"] { before.decisions.insert((engineer, "1"), decision()) }
  before.reports.insert("TR-1", report())
  before.signatures.insert(("TR-1", "1"), signature())
  before.reports.insert("WRITTEN", Report { ..report(), authors: ["max"], cites: ["TR-1"] })
  before.reports.insert("SIGNED", report())
  before.signatures.insert(("SIGNED", "1"), Signature { ..signature(), signer: "max" })
  before.signatures.insert(("TR-1", "here"), signed_here())
  before.signatures.insert(("TR-1", "void"), signature())
  before.corrections.insert(("TR-1", "1"), correction(:void("void", signature())))

  var after = copy before, tx = saved_state.fake_tx("", now, rank)
  caller = members.add_account(edit tx, "max", members.no_password(), database).id
  saved_state.act_as(edit tx, caller)
  make_edit(edit after)
  saved_state.run_rules(before, after, edit tx)
  tx.broken_rule?.text() else ""
}

fn signed_here() -> Signature { Signature { ..signature(), recorded_by: "ann" } }

fn correction_to(take after: Details) -> Correction { correction(Change.to(after, report())) }

fn rule_broken_by_correction(
  new: Correction,
  number: Str = "TR-1",
  rank: Int = access.manager_rank,
  now: Moment = start,
) -> Text {
  broken_rule(state => state.corrections.insert((number, "2"), new), rank, now)
}

fn rule_broken_by(new: Signature, rank: Int = access.manager_rank) -> Text {
  broken_rule(state => state.signatures.insert(("TR-1", "2"), new), rank)
}

test "no record is edited or removed" {
  rule = "no record is edited or removed"
  expect broken_rule(state => state.reports.remove("TR-1")) == rule
  expect broken_rule(state => state.signatures.remove(("TR-1", "1"))) == rule
  expect broken_rule(state => state.corrections.remove(("TR-1", "1"))) == rule
  expect broken_rule(state => state.decisions.remove(("ann", "1"))) == rule
  expect broken_rule(state => state.decisions.put(("ann", "1"), Decision {
    ..decision(),
    reason: "other",
  })) == rule
}

test "nothing is recorded in the past" {
  rule = "nothing is recorded in the past"
  backdated = Decision { ..decision(), recorded_at: start - 1ms }
  expect broken_rule(state => state.clock = start - 1ms) == rule
  expect broken_rule(state => state.decisions.insert(("ann", "2"), backdated)) == rule
  backdated_report = Report { ..report(), recorded_at: start - 1ms }
  expect broken_rule(state => state.reports.insert("TR-2", backdated_report)) == rule
  expect rule_broken_by(Signature { ..signature(), recorded_at: start - 1ms }) == rule
  expect rule_broken_by_correction(Correction { ..correction(), recorded_at: start - 1ms }) == rule
}

test "the records keep the machine's time" {
  rule = "the records keep the machine's time"
  expect broken_rule(state => state.clock = start + 1ms) == ""
  expect broken_rule(state => state.clock = start + 2ms) == rule

  // These are stamped `start`, which is allowed if the machine's clock has been set back.
  for (now, expected) in [(start - 1h, ""), (start + 1ms, rule)] {
    expect broken_rule(it => it.decisions.insert(("ann", "2"), decision()), now: now) == expected
    expect broken_rule(it => it.reports.insert("TR-2", report()), now: now) == expected
    expect broken_rule(it => it.signatures.insert(("TR-1", "2"), signature()), now: now) == expected
    expect rule_broken_by_correction(correction(), now: now) == expected
  }
}

test "no signature is dated over five minutes ahead" {
  rule = "no signature is dated over five minutes ahead"
  new = Signature { ..signature(), signer: each("ann", "max"), signed_at: start }
  for (now, expected) in [(start - 5m, ""), (start - 5m - 1ms, rule)] {
    expect broken_rule(it => it.signatures.insert(("TR-1", "2"), new), now: now) == expected
  }
}

test "authority is decided by a manager, and never their own" {
  rule = "authority is decided by a manager, and never their own"
  forged = Decision { ..decision(), recorded_by: "quinn" }
  expect broken_rule(state => state.decisions.insert(("ann", "2"), decision())) == ""
  expect broken_rule(state => state.decisions.insert(("ann", "2"), decision()), rank: 1) == rule
  expect broken_rule(state => state.decisions.insert(("max", "2"), decision())) == rule
  expect broken_rule(state => state.decisions.insert(("ann", "2"), forged)) == rule
}

test "a report comes after those that it cites" {
  rule = "a report comes after those that it cites"
  citing = Report { ..report(), cites: ["TR-1"] }
  expect broken_rule(state => state.reports.insert("TR-2", citing)) == ""
  for wrong in [Report { ..citing, cites: ["TR-2"] }, Report { ..citing, cites: ["TR-3"] }] {
    expect broken_rule(state => state.reports.insert("TR-2", wrong)) == rule
  }
}

test "a signature is made now by its signer, or recorded by a manager" {
  rule = "a signature is made now by its signer, or recorded by a manager"
  expect rule_broken_by(signature()) == ""
  expect rule_broken_by(Signature { ..signature(), signer: "max", signed_at: start }, rank: 1) == ""
  expect rule_broken_by(signature(), rank: 1) == rule
  expect rule_broken_by(Signature { ..signature(), signer: "max" }) == rule
  expect rule_broken_by(Signature { ..signature(), recorded_by: "ann" }) == rule
}

test "no author makes or records a signature on their report" {
  rule = "no author makes or records a signature on their report"
  expect rule_broken_by(Signature { ..signature(), signer: "wes" }) == rule
  expect broken_rule(state => state.signatures.insert(("WRITTEN", "1"), signature())) == rule
  for (author, expected) in [("ann", rule), ("max", rule), ("bo", "")] {
    expect broken_rule(state => {
      state.corrections.insert(("TR-1", "2"), correction_to(Details { authors: [author] }))
      state.signatures.insert(("TR-1", "2"), signature())
    }) == expected
  }
}

test "whoever signs now has authority now" {
  rule = "whoever signs now has authority now"
  own = Signature { ..signature(), signer: "max", signed_at: start }
  expect rule_broken_by(own) == ""
  expect rule_broken_by(Signature { ..own, discipline: "fatigue" }) == rule
  expect rule_broken_by(Signature { ..signature(), signer: "bo" }) == ""
  expect broken_rule(state => {
    state.reports.insert("TR-2", Report { ..report(), part_family: "gear" })
    state.signatures.insert(("TR-2", "1"), own)
  }) == rule

  expect broken_rule(state => {
    state.corrections.insert(("TR-1", "2"), correction_to(Details { part_family: "gear" }))
    state.signatures.insert(("TR-1", "2"), own)
  }) == rule

  for (delay, expected) in [(24h - 1ms, ""), (24h, rule)] {
    now = start + delay
    expect broken_rule(state => {
      _ = state.advance_clock(now)
      state.signatures.insert(("TR-1", "2"), Signature { ..own, signed_at: now, recorded_at: now })
    }, now: now) == expected
  }
}

test "a report is corrected by a manager who didn't write or sign it" {
  rule = "a report is corrected by a manager who didn't write or sign it"
  expect rule_broken_by_correction(correction()) == ""
  expect rule_broken_by_correction(correction(), rank: 1) == rule
  expect rule_broken_by_correction(Correction { ..correction(), recorded_by: "quinn" }) == rule
  expect rule_broken_by_correction(correction(), each("WRITTEN", "SIGNED", "UNKNOWN")) == rule
}

test "only a paper signature is voided" {
  rule = "only a paper signature is voided"
  expect rule_broken_by_correction(correction(:void("here", signed_here()))) == rule
  expect rule_broken_by_correction(correction(:void("here", signature()))) == rule
  expect rule_broken_by_correction(correction(:void("unknown", signature()))) == rule
}

test "corrected citations are registered, and make no cycle" {
  rule = "corrected citations are registered, and make no cycle"
  expect rule_broken_by_correction(correction_to(Details { cites: ["SIGNED"] })) == ""
  expect rule_broken_by_correction(correction_to(Details { cites: ["UNKNOWN"] })) == rule
  expect rule_broken_by_correction(correction_to(Details { cites: ["TR-1"] })) == rule
  expect rule_broken_by_correction(correction_to(Details { cites: ["SIGNED", "WRITTEN"] })) == rule
}

// Only a login makes a session, so this rule takes a server to break. Its route ends none.
fn serve_carelessly() {
  with saved_state.Store = database.open() {
    members.add_admin_from_env("ADMIN_NAME", "ADMIN_PASSWORD", database, access.admin_rank)
    http.serve(
      "127.0.0.1",
      scenarios.port,
      http.Config { staff_role: access.manager_rank },
      request => members.identify_caller(request, database.members()),
      http.coded_errors,
      router => {
        accounts.add_routes(edit router)
        router.write("POST /ranks/:rank", (manager: access.Manager, rank: Size) => {
          database.change(manager, (_, tx) => {
            ann = access.person(tx.members, "ann")
            members.set_role(edit tx, ann.id, rank, members.as_staff(manager), database)
          })
        })
      },
      store: database.upkeep(),
    )
  }
}

fn careless_main() -> u8 {
  serve_carelessly() catch _ { return 1 }
  0
}

test "whoever is made an outsider has no session left" with scenarios {
  scenarios.run(careless_main, settings: scene.settings, () => {
    (quinn, ann) = (scene.admin(), scene.sign_up("ann"))
    expect quinn.post("/ranks/1", "").status() == 204
    expect quinn.post("/ranks/0", "").status() == 500
    expect ann.post("/logout", "").status() == 204
    expect quinn.post("/ranks/0", "").status() == 204
  })
}
