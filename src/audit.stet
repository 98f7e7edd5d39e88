// The routes that look over every report. Their replies can be large, so they're encoded inside
// `database.read`, where that doesn't hold up other requests.
import error
import json { Json }
import server/http { Request, Response }
import server/verbs { Verbs }
import ./access { Insider }
import ./as_of_query { AsOfQuery }
import ./authority { Authorities, Code, Scope }
import ./budgets
import ./chain_lemmas
import ./citations { Survey }
import ./knowledge { Knowledge }
import ./lookback { Finding }
import ./plan { Step }
import ./record_lemmas
import ./records { Records }
import ./state { database, State }
import ./support { Assessment, Report }

pub fn add_routes(edit router: http.Router<Text>) {
  router.with(budgets.whole_archive, group => {
    // The lookback is a write, since settling an `as_of` may move the records' clock.
    group.write("GET /lookback", show_lookback)
    group.read("GET /plan", show_plan)
  })
}

data LookbackReply { as_of: Moment?, findings: List<Finding> }
LookbackReply is Json { writes_null = true }

fn show_lookback(insider: Insider, request: Request, asked: AsOfQuery) -> Response {
  as_of = asked.settle(insider)
  database.read(request, state => http.json_of(200, look_back(state, as_of)))
}

fn look_back(state: State, as_of: Moment?) -> LookbackReply {
  spec known = records.made_by(state, as_of)

  // No signature that was made without authority, or by an author, goes unreported.
  claim every (number, report) in known.reports {
    every signature in known.signatures_on(number) {
      known.uphold(signature, report) or any found in result.findings {
        found.report == number and found.unsupported_signatures.has(signature)
      }
    }
  }

  // Nor does a report that has lost an approval.
  claim every (number, report) in known.reports {
    if report.disciplines.any(it => known.show_lost(number, report, it)) {
      any found in result.findings { found.report == number }
    }
  }

  // No report is given the wrong status, and nobody's signature is wrongly called unsupported.
  claim every found in result.findings {
    any (number, report) in known.reports {
      found.report == number
        and known.give_status(number, report, found.status)
        and every signature in found.unsupported_signatures {
          known.signatures_on(number).has(signature) and not known.uphold(signature, report)
        }
    }
  }

  // Whatever cites a report that's unsupported, or that rests on one, is listed too.
  claim every cited in result.findings {
    every (number, report) in known.reports {
      if report.cites.has(cited.report)
          and (cited.status is :unsupported or not cited.affected_citations.is_empty()) {
        any found in result.findings {
          found.report == number and found.affected_citations.has(cited.report)
        }
      }
    }
  }

  claim result.findings.all_distinct(found => found.report)

  // It adds nothing to what `lookback.findings` is proved to find.
  claim if Knowledge(state, as_of).assess_all() returns all
      and lookback.findings(all.assessments) returns found {
    result.findings == found
  }

  assessments = Knowledge(state, as_of).assess_all().assessments
  prove every it in assessments { known.give_status(it.number, it.report, it.status) } by {
    record_lemmas.status_is_right(known, it)
  }

  findings = lookback.findings(assessments)
  prove every found in findings {
    any it in assessments {
      found.report == it.number
        and found.status == it.status
        and every signature in found.unsupported_signatures {
          known.signatures_on(it.number).has(signature) and not known.uphold(signature, it.report)
        }
    }
  }

  LookbackReply { as_of, findings }
}

pub proof fn past_lookback_stands(earlier: State, later: State, as_of: Moment) {
  require earlier.is_settled(as_of), later.follows(earlier)
  claim if look_back(earlier, as_of) returns first and look_back(later, as_of) returns second {
    first == second
  }

  record_lemmas.past_is_fixed(earlier, later, as_of)
  if Knowledge(earlier, as_of).assess_all() returns were
      and Knowledge(later, as_of).assess_all() returns are {
    record_lemmas.same_assessments(records.made_by(earlier, as_of), were, are)
  }
}

data PlanReply is Json { steps: List<Step> }

fn show_plan(_: Insider, request: Request, asked: AsOfQuery) -> Response {
  // Ignoring it would pass off today's plan as a past one.
  error.check(asked.as_of is none, "a plan is always for now", code: "bad_as_of")

  (insiders, machine_time) = (access.insider_names(database.members()), Clock.now())
  database.read(
    request,
    state => http.json_of(200, make_plan(state, insiders, state.now(machine_time))),
  )
}

fn make_plan(state: State, insiders: [Text], now: Moment) -> PlanReply {
  spec stored = records.made_by(state, none)

  // Each step is for a lost approval, and names someone who may sign it unless there's nobody.
  // It goes back to an earlier signer whenever one of them may.
  claim every step in result.steps {
    any (number, report) in stored.reports {
      step.report == number
        and stored.show_lost(number, report, step.discipline)
        and is_well_staffed(step, report, stored, insiders, now)
        and is_sent_back(step, report, stored, insiders, now)
    }
  }

  // Each lost approval has one step.
  claim every (number, report) in stored.reports {
    every discipline in report.disciplines {
      if stored.show_lost(number, report, discipline) {
        plan.has_step(result.steps, number, discipline)
      }
    }
  }

  claim if state.is_valid() { plan.has_each_once(result.steps) }

  // No report is signed before one that it rests on, even through reports that have no step.
  claim every at, step in result.steps {
    every later in at..result.steps.size {
      every links: Int {
        not stored.rests_on(step.report, result.steps[later].report, links)
      }
    }
  }

  // Each step has the depth that `Knowledge.assess_all` is proved to find.
  claim if Knowledge(state).assess_all() returns all {
    every step in result.steps { all.depths.get(step.report) == step.depth }
  }

  known = Knowledge(state)
  staff = known.authorities(insiders)
  Survey { assessments, depths } = known.assess_all()
  prove every it in assessments {
    every discipline: Code {
      it.lost.has(discipline) == stored.show_lost(it.number, it.report, discipline)
    }
  } by {
    record_lemmas.status_is_right(stored, it)
  }

  prove plan.is_by_depth(assessments, depths)
  steps = plan.propose(assessments, depths, staff, now)
  prove every step in steps {
    every it in assessments {
      if plan.is_step_for(step, it, staff, now) {
        stored.show_lost(it.number, it.report, step.discipline)
          and is_well_staffed(step, it.report, stored, insiders, now)
          and is_sent_back(step, it.report, stored, insiders, now)
      }
    }
  } by {
    signer_is_right(step, it, staff, stored, insiders, now)
  }

  prove every it in assessments {
    every discipline in it.report.disciplines {
      if stored.show_lost(it.number, it.report, discipline) {
        plan.has_step(steps, it.number, discipline)
      }
    }
  }

  prove every step in steps {
    every source in steps {
      every links: Int {
        if stored.rests_on(step.report, source.report, links) { source.depth < step.depth }
      }
    }
  } by {
    chain_lemmas.sources_are_shallower(stored, depths, step.report, source.report, links)
  }

  PlanReply { steps }
}

spec fn is_well_staffed(
  step: Step,
  report: Report,
  stored: Records,
  insiders: [Text],
  now: Moment,
) -> Bool {
  scope = Scope { discipline: step.discipline, part_family: report.part_family }
  if step.engineer is some(name) {
    insiders.has(name)
      and not report.authors.has(name)
      and authority.has_standing_grant(stored.history(name), scope, now)
  } else {
    every name in insiders {
      report.authors.has(name) or not authority.has_standing_grant(stored.history(name), scope, now)
    }
  }
}

// If anyone who may sign it has a signature for it that hasn't been voided, the step goes to them,
// or to someone whose signature comes ahead of theirs.
spec fn is_sent_back(
  step: Step,
  report: Report,
  stored: Records,
  insiders: [Text],
  now: Moment,
) -> Bool {
  scope = Scope { discipline: step.discipline, part_family: report.part_family }
  every other in stored.signatures_on(step.report) {
    if other.discipline == step.discipline
        and insiders.has(other.signer)
        and not report.authors.has(other.signer)
        and authority.has_standing_grant(stored.history(other.signer), scope, now) {
      any own in stored.signatures_on(step.report) {
        step.engineer == own.signer and plan.ranks_at_least(own, other)
      }
    }
  }
}

proof fn signer_is_right(
  step: Step,
  assessment: Assessment,
  staff: Authorities,
  stored: Records,
  insiders: [Text],
  now: Moment,
) {
  require plan.is_step_for(step, assessment, staff, now), stored.bear_out(assessment)
  require every name in insiders {
    staff.history(name) is some(history) and history == stored.history(name)
  }

  claim is_sent_back(step, assessment.report, stored, insiders, now)
}
