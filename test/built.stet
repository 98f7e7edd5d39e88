// Helpers for the scripts that run the built server, with real sockets and files. Each starts in an
// empty folder, with the program's path in PROGRAM, a free port in PORT, and its address in URL.
import exec
import json { Json }
import settings
import web

data Session is Json { token: Text }
pub data Recorded is Json { recorded_at: Text }
pub data Finding is Json { report: Text, status: Text }
pub data Lookback is Json { findings: List<Finding> }
pub data Step is Json { report: Text, depth: Int, discipline: Text, engineer: Text? }
pub data Plan is Json { steps: List<Step> }

// Starts the server with a limit on its memory, and waits until it says that it's ready.
pub fn start(memory: Setting = "2G", folder: Setting = "data") -> exec.Child {
  program = settings.program("PROGRAM") else panic("PROGRAM isn't set")
  options = exec.Start {
    output: :pipe,
    settings: [
      exec.EnvVar { name: "ADMIN_NAME", value: "quinn" },
      exec.EnvVar { name: "ADMIN_PASSWORD", value: "a long password" },
      exec.EnvVar { name: "STET_MEMORY", value: memory },
      exec.EnvVar { name: "DATA", value: folder },
    ],
    overrides: exec.any_environment(),
  }

  :started(server) = exec.start(program, options) else panic("the server didn't start")
  if Exec.stream(server, :output)?.next() is none { panic("the server didn't start") }
  server
}

// Joins or logs in, depending on the path.
pub fn client(path: Url, name: Str) -> web.Client {
  url = settings.url("URL") else panic("URL isn't set")
  var api = web.Client { site: web.site(url) }
  login = json.object().put("name", name).put("password", "a long password").finish()
  api.auth = web.bearer_from_secret(api.post_json<Session>(path, login).token, url)
  api
}

pub fn set_role(manager: web.Client, name: Str, role: Str) {
  body: web.Body = :json(json.object().put("role", role).finish())
  _ = manager.request("/people/{name}/role", web.Request { method: "PUT", body })
}

pub fn admit(manager: web.Client, name: Str) -> web.Client {
  engineer = client("/join", name)
  set_role(manager, name, "engineer")
  _ = decide(manager, "/people/{name}/grants")
  engineer
}

// Returns when the decision was recorded.
pub fn decide(manager: web.Client, path: Url, from: Str = "2020-01-01T00:00:00Z") -> Text {
  body = json.object()
    .put("discipline", "stress")
    .put("part_family", "wing")
    .put("from", from)
    .put("reason", "r".repeat(2_000))
    .finish()
  manager.post_json<Recorded>(path, body).recorded_at
}

pub fn register(author: web.Client, number: Str, disciplines: List<Text>, cites: List<Text>) {
  authors = List.filled(100, Text("quinn"))
  body = json.object()
    .put("number", number)
    .put("title", "t".repeat(500))
    .put("part_family", "wing")
    .put("disciplines", disciplines)
    .put("authors", authors)
    .put("cites", cites)
    .finish()
  _ = author.post_json<Recorded>("/reports", body)
}

pub fn sign(engineer: web.Client, number: Str) {
  body = json.object().put("discipline", "stress").finish()
  _ = engineer.post_json<Recorded>("/reports/{number}/signatures", body)
}

pub fn correct_citations(manager: web.Client, number: Str, cites: List<Text>) {
  body = json.object().put("cites", cites).put("reason", "r".repeat(2_000)).finish()
  _ = manager.post_json<Recorded>("/reports/{number}/corrections", body)
}
