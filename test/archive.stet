// Runs the built server on a large archive, with real sockets and files. It starts in an empty
// folder, with the program's path in PROGRAM, a free port in PORT, and its address in URL.
import exec
import json { Json }
import settings
import tasks
import web

// The archive is made of chains, in which each report cites the one before it.
const chains = 20
const chain_length = 1_000

data Session is Json { token: Text }
data Finding is Json { report: Text, status: Text }
data Lookback is Json { findings: List<Finding> }
data Step is Json { report: Text, engineer: Text? }
data Plan is Json { steps: List<Step> }
data Recorded is Json { recorded_at: Text }

// Starts the server, and waits until it says that it's ready.
fn start() -> exec.Child {
  program = settings.program("PROGRAM") else panic("PROGRAM isn't set")
  options = exec.Start {
    output: :pipe,
    settings: [
      exec.EnvVar { name: "ADMIN_NAME", value: "quinn" },
      exec.EnvVar { name: "ADMIN_PASSWORD", value: "a long password" },
    ],
    overrides: exec.any_environment(),
  }

  :started(server) = exec.start(program, options) else panic("the server didn't start")
  if Exec.stream(server, :output)?.next() is none { panic("the server didn't start") }
  server
}

// Joins or logs in, depending on the path.
fn client(path: Url, name: Str) -> web.Client {
  url = settings.url("URL") else panic("URL isn't set")
  var api = web.Client { site: web.site(url) }
  login = json.object().put("name", name).put("password", "a long password").finish()
  api.auth = web.bearer_from_secret(api.post_json<Session>(path, login).token, url)
  api
}

fn admit(manager: web.Client, name: Str) -> web.Client {
  engineer = client("/join", name)
  body: web.Body = :bytes("application/json", `{"role":"engineer"}`)
  _ = manager.request("/people/{name}/role", web.Request { method: "PUT", body })
  _ = decide(manager, "/people/{name}/grants")
  engineer
}

// Returns when the decision was recorded.
fn decide(manager: web.Client, path: Url) -> Text {
  body = json.object()
    .put("discipline", "stress")
    .put("part_family", "wing")
    .put("from", "2020-01-01T00:00:00Z")
    .put("reason", "r".repeat(2_000))
    .finish()
  manager.post_json<Recorded>(path, body).recorded_at
}

fn register(author: web.Client, number: Str, disciplines: List<Text>, cites: List<Text>) {
  authors = List.filled(100, Text("quinn"))
  body = json.object()
    .put("number", number)
    .put("title", "t".repeat(500))
    .put("part_family", "wing")
    .put("disciplines", disciplines)
    .put("authors", authors)
    .put("cites", cites)
    .finish()
  _ = author.post_json<Recorded>("/reports", body)
}

fn sign(engineer: web.Client, number: Str) {
  body = json.object().put("discipline", "stress").finish()
  _ = engineer.post_json<Recorded>("/reports/{number}/signatures", body)
}

fn report_number(chain: Int, link: Int) -> Text { "TR-{chain}-{link}".pad_end(64, '_') }

fn fill_archive(author: web.Client, signer: web.Client) {
  _ = tasks.map_index(chains, chain => {
    for link in 0..chain_length {
      cites: List<Text> = if link == 0 { [] } else { [report_number(chain, link - 1)] }
      register(author, report_number(chain, link), ["stress"], cites)
      sign(signer, report_number(chain, link))
    }
  })

  // This one has the most disciplines and citations that a report may.
  disciplines = List.filled_by(32, i => if i == 0 { "stress" } else { "{i}".pad_end(64, '_') })
  register(
    author,
    "LARGEST",
    disciplines,
    List.filled_by(500, i => report_number(0, chain_length - 1 - i)),
  )
  sign(signer, "LARGEST")
}

fn main() {
  var server = start()
  quinn = client("/login", "quinn")
  (ann, bo) = (admit(quinn, "ann"), admit(quinn, "bo"))
  fill_archive(quinn, ann)
  withdrawn_at = decide(quinn, "/people/ann/withdrawals")
  believed = quinn.get_json<Lookback>("/lookback?as_of={withdrawn_at}")
  if believed.findings.size != chains * chain_length + 1 { panic("the lookback missed a report") }
  sign(bo, report_number(0, 0))

  _ = exec.stop(server, :kill, 0s)
  server = start()
  if quinn.get_json<Lookback>("/lookback?as_of={withdrawn_at}") != believed {
    panic("a past answer changed")
  }

  steps = quinn.get_json<Plan>("/plan").steps
  if steps.size != chains * chain_length { panic("the plan has the wrong steps") }
  if not steps.all(step => step.engineer == "bo") { panic("the plan has the wrong engineer") }
  if steps.last()?.report != "LARGEST" { panic("the plan is out of order") }
  if exec.stop(server, :term, 10s) is not :exited(0) { panic("the server didn't stop cleanly") }
}
