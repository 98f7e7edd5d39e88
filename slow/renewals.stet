// Runs the built server for a large supplier, whose grants are renewed each year. Sending them
// takes over a minute, so the gate doesn't run this. After `stet build`, run it from an empty
// folder:
//
//     PROGRAM=$PROJECT/tmp/main PORT=8090 URL=http://127.0.0.1:8090 \
//       stet run $PROJECT/slow/renewals.stet
import exec
import json
import tasks
import time
import web
import ../test/built { Plan, Recorded, Step, client, set_role, start }

const engineers = 300
const families = 2_000
const disciplines: List<Text> = ["stress", "fatigue", "fire", "thermal"]

// An account may have 32 requests under way.
const lanes = 30

fn name_of(engineer: Int) -> Text { "e{engineer.zero_pad(3)}" }

// Each engineer has one discipline, for a block of families that begins with this one.
fn first_family(engineer: Int) -> Int { engineer / 4 * families / 75 }

fn in_lanes<E>(count: Int, send: concurrent fn(Int) fails E) {
  _ = tasks.map_index(lanes, lane => {
    for i in lane..count by lanes { send(i) }
  })
}

fn grant_year(manager: web.Client, year: Int, block: Int) {
  in_lanes(engineers * block, i => {
    engineer = i % engineers
    body = json.object()
      .put("discipline", disciplines[engineer % 4])
      .put("part_family", "f{(first_family(engineer) + i / engineers) % families}")
      .put("from", "{year}-01-01T00:00:00Z")
      .put("until", "{year + 1}-01-01T00:00:00Z")
      .put("reason", "Renewed")
      .finish()
    _ = manager.post_json<Recorded>("/people/{name_of(engineer)}/grants", body)
  })
}

// Cy has no authority, so the report loses every discipline.
fn add_report(manager: web.Client, family: Int) {
  report = json.object()
    .put("number", "{family}")
    .put("title", "Load test")
    .put("part_family", "f{family}")
    .put("disciplines", disciplines)
    .put("authors", ["wes"])
    .finish()
  _ = manager.post_json<Recorded>("/reports", report)
  for discipline in disciplines {
    signature = json.object()
      .put("signer", "cy")
      .put("discipline", discipline)
      .put("signed_at", "2020-04-01T00:00:00Z")
      .finish()
    _ = manager.post_json<Recorded>("/reports/{family}/paper-signatures", signature)
  }
}

fn is_qualified(step: Step, block: Int) -> Bool {
  engineer = step.engineer?.trim_prefix("e").to_int() else return false
  family = step.report.to_int() else return false
  disciplines[engineer % 4] == step.discipline
    and (family - first_family(engineer)).floor_mod(families) < block
}

// Each engineer is granted `block` families, for each of so many years up to this one.
fn check_plan(folder: Setting, block: Int, years: Int) {
  var server = start(folder: folder)
  var quinn = client("/login", "quinn")
  for name in ["wes", "cy"] + List.filled_by(engineers, name_of) {
    _ = client("/join", name)
    set_role(quinn, name, "engineer")
  }

  in_lanes(families, family => add_report(quinn, family))
  this_year = time.date(Clock.now()).year
  for age in reverse 0..years { grant_year(quinn, this_year - age, block) }

  quinn.timeout = 60s
  began = Clock.monotonic()
  steps = quinn.get_json<Plan>("/plan").steps
  took = Clock.monotonic() - began
  if steps.size != 4 * families { panic("the plan has the wrong steps") }
  if not steps.all(step => is_qualified(step, block)) { panic("the plan has the wrong engineer") }
  Log.line("with {engineers * block * years} grants, the plan took {took}")
  if took > 5s { panic("the plan is too slow") }
  _ = exec.stop(server, :kill, 0s)
}

fn main() {
  check_plan("ten_years", block: 100, years: 10)
  check_plan("seven_years", block: 300, years: 7)
}
