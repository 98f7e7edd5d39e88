// The routes that look over every report. Their replies can be large, so they're encoded inside
// `database.read`, where that doesn't hold up other requests.
import error
import json { Json }
import server/http { Request, Response }
import server/verbs { Verbs }
import ./access { Insider }
import ./knowledge { AsOfQuery, Knowledge }
import ./lookback { Finding }
import ./plan { Step }
import ./state { database }

const whole_archive = http.Options { cpu: 30s, time_limit: 60s, memory: 1 << 30 }

pub fn add_routes(edit router: http.Router<Text>) {
  router.with(whole_archive, group => {
    group.write("GET /lookback", show_lookback)
    group.read("GET /plan", show_plan)
  })
}

data LookbackReply { as_of: Moment?, findings: List<Finding> }
LookbackReply is Json { writes_null = true }

fn show_lookback(insider: Insider, request: Request, asked: AsOfQuery) -> Response {
  as_of = asked.settle(insider)
  database.read(request, state => {
    findings = lookback.findings(Knowledge(state, as_of).assess_all())
    http.json_of(200, LookbackReply { as_of, findings })
  })
}

data PlanReply is Json { steps: List<Step> }

fn show_plan(_: Insider, request: Request, asked: AsOfQuery) -> Response {
  // Ignoring it would pass off today's plan as a past one.
  error.check(asked.as_of is none, "a plan is always for now", code: "bad_as_of")

  (insiders, machine_time) = (access.insider_names(database.members()), Clock.now())
  database.read(request, state => {
    known = Knowledge(state)
    staff = known.authorities(insiders)
    steps = plan.propose(known.assess_all(), staff, state.now(machine_time))
    http.json_of(200, PlanReply { steps })
  })
}
