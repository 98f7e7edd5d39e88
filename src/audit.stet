// The routes that look over every report. Their replies can be large, so they're encoded inside
// `database.read`, where that doesn't hold up other requests.
import error
import json { Json }
import server/http { Request, Response }
import server/verbs { Verbs }
import ./access { Insider }
import ./knowledge { AsOfQuery, Knowledge }
import ./lookback { Finding }
import ./plan { Step }
import ./records
import ./state { database, State }

const whole_archive = http.Options { cpu: 30s, time_limit: 60s, memory: 1 << 30 }

pub fn add_routes(edit router: http.Router<Text>) {
  router.with(whole_archive, group => {
    group.write("GET /lookback", show_lookback)
    group.read("GET /plan", show_plan)
  })
}

data LookbackReply { as_of: Moment?, findings: List<Finding> }
LookbackReply is Json { writes_null = true }

fn show_lookback(insider: Insider, request: Request, asked: AsOfQuery) -> Response {
  as_of = asked.settle(insider)
  database.read(request, state => http.json_of(200, look_back(state, as_of)))
}

fn look_back(state: State, as_of: Moment?) -> LookbackReply {
  spec known = records.made_by(state, as_of)

  // No signature that was made without authority goes unreported.
  claim every (number, report) in known.reports {
    every signature in known.signatures_on(number) {
      known.authorize(signature, report) or any found in result.findings {
        found.report == number and found.unsupported_signatures.has(signature)
      }
    }
  }

  // No report is given the wrong status, and nobody's signature is wrongly called unsupported.
  claim every found in result.findings {
    any (number, report) in known.reports {
      found.report == number
        and known.give_status(number, report, found.status)
        and every signature in found.unsupported_signatures {
          known.signatures_on(number).has(signature) and not known.authorize(signature, report)
        }
    }
  }

  // Whatever cites a report that's unsupported, or that rests on one, is listed too.
  claim if state.is_valid() {
    every cited in result.findings {
      every (number, report) in known.reports {
        if report.cites.has(cited.report)
            and (cited.status is :unsupported or not cited.affected_citations.is_empty()) {
          any found in result.findings {
            found.report == number and found.affected_citations.has(cited.report)
          }
        }
      }
    }
  }

  claim result.findings.all_distinct(found => found.report)

  assessments = Knowledge(state, as_of).assess_all()
  prove every it in assessments { known.give_status(it.number, it.report, it.status) } by {
    records.status_is_right(known, it)
  }

  findings = lookback.findings(assessments)
  prove every it in assessments {
    every verdict in it.verdicts {
      known.signatures_on(it.number).has(verdict.signature)
        and verdict.is_valid == known.authorize(verdict.signature, it.report)
    }
  }

  prove every found in findings {
    any it in assessments {
      found.report == it.number
        and found.status == it.status
        and every signature in found.unsupported_signatures {
          known.signatures_on(it.number).has(signature)
            and not known.authorize(signature, it.report)
        }
    }
  }

  LookbackReply { as_of, findings }
}

pub proof fn past_lookback_stands(earlier: State, later: State, as_of: Moment) {
  require earlier.is_settled(as_of), later.follows(earlier)
  claim if look_back(earlier, as_of) returns first and look_back(later, as_of) returns second {
    first == second
  }

  records.past_is_fixed(earlier, later, as_of)
  if Knowledge(earlier, as_of).assess_all() returns were
      and Knowledge(later, as_of).assess_all() returns are {
    records.same_assessments(records.made_by(earlier, as_of), were, are)
  }
}

data PlanReply is Json { steps: List<Step> }

fn show_plan(_: Insider, request: Request, asked: AsOfQuery) -> Response {
  // Ignoring it would pass off today's plan as a past one.
  error.check(asked.as_of is none, "a plan is always for now", code: "bad_as_of")

  (insiders, machine_time) = (access.insider_names(database.members()), Clock.now())
  database.read(request, state => {
    known = Knowledge(state)
    staff = known.authorities(insiders)
    steps = plan.propose(known.assess_all(), staff, state.now(machine_time))
    http.json_of(200, PlanReply { steps })
  })
}
