// The routes that look over every report. Their replies can be large, so they're encoded inside
// `database.read`, where that doesn't hold up other requests.
import error
import json { Json }
import server/http { Request, Response }
import server/verbs { Verbs }
import ./access { Insider }
import ./as_of_query { AsOfQuery }
import ./budgets
import ./knowledge { Knowledge }
import ./lookback { Finding }
import ./plan { Step }
import ./plan_terms
import ./record_lemmas
import ./records
import ./state { database, State }

pub fn add_routes(edit router: http.Router<Text>) {
  router.with(budgets.whole_archive, group => {
    // The lookback is a write, since settling an `as_of` may move the records' clock.
    group.write("GET /lookback", show_lookback)
    group.read("GET /plan", show_plan)
  })
}

data LookbackReply { as_of: Moment?, findings: List<Finding> }
LookbackReply is Json { writes_null = true }

fn show_lookback(insider: Insider, request: Request, asked: AsOfQuery) -> Response {
  as_of = asked.settle(insider)
  database.read(request, state => http.json_of(200, look_back(state, as_of)))
}

fn look_back(state: State, as_of: Moment?) -> LookbackReply {
  spec known = records.made_by(state, as_of)

  // No signature that was made without authority, or by an author, goes unreported.
  claim every (number, report) in known.reports {
    every signature in known.signatures_on(number) {
      known.uphold(signature, report) or any found in result.findings {
        found.report == number and found.unsupported_signatures.has(signature)
      }
    }
  }

  // Nor does a report that has lost an approval.
  claim every (number, report) in known.reports {
    if report.disciplines.any(it => known.show_lost(number, report, it)) {
      any found in result.findings { found.report == number }
    }
  }

  // No report is given the wrong status, and nobody's signature is wrongly called unsupported.
  claim every found in result.findings {
    any (number, report) in known.reports {
      found.report == number
        and known.give_status(number, report, found.status)
        and every signature in found.unsupported_signatures {
          known.signatures_on(number).has(signature) and not known.uphold(signature, report)
        }
    }
  }

  // Whatever cites a report that's unsupported, or that rests on one, is listed too.
  claim every cited in result.findings {
    every (number, report) in known.reports {
      if report.cites.has(cited.report)
          and (cited.status is :unsupported or not cited.affected_citations.is_empty()) {
        any found in result.findings {
          found.report == number and found.affected_citations.has(cited.report)
        }
      }
    }
  }

  claim result.findings.all_distinct(found => found.report)

  // It adds nothing to what `lookback.findings` is proved to find.
  claim if Knowledge(state, as_of).assess_all() returns all
      and lookback.findings(all.assessments) returns found {
    result.findings == found
  }

  assessments = Knowledge(state, as_of).assess_all().assessments
  prove every it in assessments { known.give_status(it.number, it.report, it.status) } by {
    record_lemmas.status_is_right(known, it)
  }

  findings = lookback.findings(assessments)
  prove every found in findings {
    any it in assessments {
      found.report == it.number
        and found.status == it.status
        and every signature in found.unsupported_signatures {
          known.signatures_on(it.number).has(signature) and not known.uphold(signature, it.report)
        }
    }
  }

  LookbackReply { as_of, findings }
}

pub proof fn past_lookback_stands(earlier: State, later: State, as_of: Moment) {
  require earlier.is_settled(as_of), later.follows(earlier)
  claim if look_back(earlier, as_of) returns first and look_back(later, as_of) returns second {
    first == second
  }

  record_lemmas.past_is_fixed(earlier, later, as_of)
  if Knowledge(earlier, as_of).assess_all() returns were
      and Knowledge(later, as_of).assess_all() returns are {
    record_lemmas.same_assessments(records.made_by(earlier, as_of), were, are)
  }
}

data PlanReply is Json { steps: List<Step> }

fn show_plan(_: Insider, request: Request, asked: AsOfQuery) -> Response {
  // Ignoring it would pass off today's plan as a past one.
  error.check(asked.as_of is none, "a plan is always for now", code: "bad_as_of")

  (insiders, machine_time) = (access.insider_names(database.members()), Clock.now())
  database.read(
    request,
    state => http.json_of(200, make_plan(state, insiders, state.now(machine_time))),
  )
}

fn make_plan(state: State, insiders: [Text], now: Moment) -> PlanReply {
  spec stored = records.made_by(state, none)
  claim plan_terms.are_right_steps(result.steps, stored, insiders, now)
  claim plan_terms.has_every_lost_approval(result.steps, stored)
  claim if state.is_valid() { plan_terms.has_each_once(result.steps) }
  claim plan_terms.signs_sources_first(result.steps, stored)

  // Each step has the depth that `Knowledge.assess_all` is proved to find.
  claim if Knowledge(state).assess_all() returns all {
    every step in result.steps { all.depths.get(step.report) == step.depth }
  }

  known = Knowledge(state)
  staff = known.authorities(insiders)
  survey = known.assess_all()
  proof plan_terms.proposal_is_right(survey, staff, stored, insiders, now)
  PlanReply { steps: plan.propose(survey.assessments, survey.depths, staff, now) }
}
