// Helpers for tests that run the whole server. Its clock starts just after 09:00 on 2027-03-01.
import json
import tasks
import server/scenarios { Reply, TestClient, anonymous, as_user, set_disk_fault, wait }
import ./lookback { Finding }
import ./main
import ./plan { Step }

pub const settings = ["ADMIN_NAME=quinn", "ADMIN_PASSWORD=quinn password"]

pub fn with_server(scene: fn()) { scenarios.run(main.main, settings: settings, scene) }

pub fn sign_up(name: Str) -> TestClient {
  as_user(name).with_login(anonymous().post("/join", "name={name}&password={name}+password", :form))
}

pub fn log_in(name: Str) -> TestClient {
  as_user(name)
    .with_login(anonymous().post("/login", "name={name}&password={name}+password", :form))
}

pub fn admin() -> TestClient { log_in("quinn") }

pub fn set_role(manager: TestClient, name: Str, role: Str) -> Reply {
  manager.put("/people/{name.percent_encode()}/role", json.object().put("role", role).finish())
}

// Signs someone up, and has `manager` admit them.
pub fn admit(manager: TestClient, name: Str, role: Str = "engineer") -> TestClient {
  client = sign_up(name)
  expect set_role(manager, name, role).status() == 200
  client
}

// Sends the second request after the first has made its change, but before that's on the disk.
// Returns the second's reply.
pub fn while_saving(first: fn() -> Reply, second: fn() -> Reply) -> Reply {
  set_disk_fault(:slow(5s))
  (_, reply) = tasks.all(
    () => first(),
    () => {
      wait(1s)
      second()
    },
  )

  set_disk_fault(:ok)
  reply
}

// A refusal's status and code, such as "403 own_record".
pub fn refusal(reply: Reply) -> Text { "{reply.status()} {reply.text_at("error")}" }

pub fn expect_unknown(reply: Reply, name: Str) {
  expect reply.status() == 400
  expect reply.text_at("error") == "unknown_name" and reply.text_at("field") == name
}

pub fn midnight(date: Str) -> Text { "{date}T00:00:00Z" }

// A decision about one discipline on wings, or about everything if `discipline` is none.
pub fn decision_body(discipline: Str?, from: Str, until: Str? = none) -> Text {
  var body = json.object().put("from", midnight(from)).put("reason", "audit")
  if discipline is some(only) {
    body = body.put("discipline", only).put("part_family", "wing")
  }

  if until is some(date) { body = body.put("until", midnight(date)) }
  body.finish()
}

pub fn grant(
  manager: TestClient,
  name: Str,
  discipline: Str,
  from: Str = "2026-01-01",
  until: Str? = none,
) -> Reply {
  manager.post("/people/{name.percent_encode()}/grants", decision_body(discipline, from, until))
}

pub fn withdraw(
  manager: TestClient,
  name: Str,
  discipline: Str? = none,
  from: Str = "2026-06-01",
  until: Str? = none,
) -> Reply {
  manager.post(
    "/people/{name.percent_encode()}/withdrawals",
    decision_body(discipline, from, until),
  )
}

// Registers a report about a wing.
pub fn register(
  client: TestClient,
  number: Str,
  disciplines: List<Text> = ["stress"],
  cites: List<Text> = [],
  authors: List<Text> = ["wes"],
) -> Reply {
  body = json.object()
    .put("number", number)
    .put("title", "Load test")
    .put("part_family", "wing")
    .put("disciplines", disciplines)
    .put("authors", authors)
    .put("cites", cites)
    .finish()
  client.post("/reports", body)
}

// Admits an engineer who may sign for wings from the start of 2026.
pub fn qualified(
  manager: TestClient,
  name: Str,
  disciplines: List<Text> = ["stress"],
) -> TestClient {
  client = admit(manager, name)
  for discipline in disciplines { expect grant(manager, name, discipline).status() == 201 }
  client
}

// Returns the admin. Max is a manager, the engineers may sign for these disciplines on wings, and
// Wes writes reports.
pub fn set_up_staff(
  engineers: List<Text> = ["ann", "bo", "cy"],
  disciplines: List<Text> = ["stress"],
) -> TestClient {
  quinn = admin()
  _ = admit(quinn, "max", "manager")
  for name in engineers { _ = qualified(quinn, name, disciplines) }
  _ = admit(quinn, "wes")
  quinn
}

pub fn sign(engineer: TestClient, number: Str, discipline: Str = "stress") -> Reply {
  engineer.post(
    "/reports/{number}/signatures",
    json.object().put("discipline", discipline).finish(),
  )
}

pub fn sign_on_paper(
  manager: TestClient,
  signer: Str,
  number: Str,
  discipline: Str = "stress",
  on: Str = "2026-09-01",
) -> Reply {
  paper_at(manager, signer, number, discipline, midnight(on))
}

pub fn paper_at(manager: TestClient, signer: Str, number: Str, discipline: Str, at: Str) -> Reply {
  body =
    json.object().put("signer", signer).put("discipline", discipline).put("signed_at", at).finish()
  manager.post("/reports/{number}/paper-signatures", body)
}

pub fn void_paper(
  manager: TestClient,
  signer: Str,
  number: Str,
  discipline: Str = "stress",
  on: Str = "2026-09-01",
) -> Reply {
  void_at(manager, signer, number, discipline, midnight(on))
}

pub fn void_at(manager: TestClient, signer: Str, number: Str, discipline: Str, at: Str) -> Reply {
  body = json.object()
    .put("signer", signer)
    .put("discipline", discipline)
    .put("signed_at", at)
    .put("reason", "mistyped")
    .finish()
  manager.post("/reports/{number}/voids", body)
}

// `fields` is some of a JSON object's members, such as `"title":"Fit test"`.
pub fn correct(manager: TestClient, number: Str, fields: Str) -> Reply {
  manager.post("/reports/{number}/corrections", "\{\"reason\":\"mistyped\",{fields}}")
}

pub fn correct_citations(manager: TestClient, number: Str, cites: List<Text>) -> Reply {
  correct(manager, number, "\"cites\":{json.encode(cites)}")
}

// Each finding's report, status, unsupported signers and affected citations.
pub fn findings(client: TestClient, as_of: Moment? = none) -> List<Text> {
  reply = client.get("/lookback{as_of.map(moment => "?as_of={moment}") else ""}")
  json.decode<List<Finding>>(reply.json_at("findings")).map(found => {
    signers = found.unsupported_signatures.map(signature => signature.signer).join(",")
    "{found.report} {found.status} [{signers}] [{found.affected_citations.join(",")}]"
  })
}

// Each step's report, depth, discipline and engineer.
pub fn planned(client: TestClient) -> List<Text> {
  json.decode<List<Step>>(client.get("/plan").json_at("steps")).map(step => {
    "{step.report} {step.depth} {step.discipline} {step.engineer else "nobody"}"
  })
}
