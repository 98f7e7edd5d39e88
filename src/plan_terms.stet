// The terms that claims about the plan use, and the lemma that takes what `plan.propose` claims of
// its inputs to the stored records. Nothing here runs. It checks the plan, so no code may call it.
import unicode
import ./authority { Authorities, Code, Decision, Scope }
import ./chain_lemmas
import ./citations { Depths, Survey }
import ./plan { Step }
import ./record_lemmas
import ./records { Records }
import ./support { Assessment, Report, Signature }

// Whom a step should name

// They're on the staff, have authority now, and didn't write the report. `staff` gives the history
// of someone who is on it, and none for anyone else.
pub spec fn is_eligible(
  name: Text,
  report: Report,
  discipline: Code,
  staff: fn(Text) -> [Decision]?,
  now: Moment,
) -> Bool {
  scope = Scope { discipline, part_family: report.part_family }
  staff(name) is some(history)
    and authority.has_standing_grant(history, scope, now)
    and not report.authors.has(name)
}

// The engineer is eligible, or is none if nobody is. The step goes back if it can.
spec fn is_well_staffed(
  engineer: Text?,
  report: Report,
  discipline: Code,
  signatures: [Signature],
  staff: fn(Text) -> [Decision]?,
  now: Moment,
) -> Bool {
  is_fit = if engineer is some(chosen) {
    is_eligible(chosen, report, discipline, staff, now)
  } else {
    every name: Text { not is_eligible(name, report, discipline, staff, now) }
  }

  is_fit
    and goes_back(
      engineer,
      discipline,
      signatures,
      name => is_eligible(name, report, discipline, staff, now),
    )
}

// No earlier signer who may sign is passed over, except for one whose signature comes ahead.
pub spec fn goes_back(
  engineer: Text?,
  discipline: Code,
  signatures: [Signature],
  may_sign: fn(Text) -> Bool,
) -> Bool {
  every other in signatures {
    if other.discipline == discipline and may_sign(other.signer) {
      any own in signatures { engineer == own.signer and ranks_at_least(own, other) }
    }
  }
}

// Of two signatures for one discipline, the later comes ahead, and then the first by name.
spec fn ranks_at_least(own: Signature, other: Signature) -> Bool {
  own.discipline == other.discipline
    and (own.signed_at > other.signed_at
      or (own.signed_at == other.signed_at and is_first_by_name(own.signer, other.signer)))
}

// Names are compared as if they were in lower case. Text's order is that of its code points.
spec fn is_first_by_name(name: Str, other: Str) -> Bool {
  opaque
  unicode.lowered(name) <= unicode.lowered(other)
}

// The plan against the stored records

// Each step is for a lost approval, and is well staffed.
pub spec fn are_right_steps(steps: [Step], stored: Records, insiders: [Text], now: Moment) -> Bool {
  every step in steps {
    any (number, report) in stored.reports {
      step.report == number
        and stored.show_lost(number, report, step.discipline)
        and is_well_staffed(
          step.engineer,
          report,
          step.discipline,
          stored.signatures_on(number),
          name => staff_history(name, stored, insiders),
          now,
        )
    }
  }
}

spec fn staff_history(name: Text, stored: Records, insiders: [Text]) -> [Decision]? {
  if insiders.has(name) { some(stored.history(name)) } else { none }
}

pub spec fn has_every_lost_approval(steps: [Step], stored: Records) -> Bool {
  every (number, report) in stored.reports {
    every discipline in report.disciplines {
      if stored.show_lost(number, report, discipline) { has_step(steps, number, discipline) }
    }
  }
}

pub spec fn has_step(steps: [Step], report: Str, discipline: Str) -> Bool {
  any step in steps { step.report == report and step.discipline == discipline }
}

pub spec fn has_each_once(steps: [Step]) -> Bool {
  steps.all_distinct(step => (step.report, step.discipline))
}

// No report is signed before one that it rests on, even through reports that have no step.
pub spec fn signs_sources_first(steps: [Step], stored: Records) -> Bool {
  every at, step in steps {
    every later in at..steps.size {
      every links: Int { not stored.rests_on(step.report, steps[later].report, links) }
    }
  }
}

// The plan against what `plan.propose` is given

pub spec fn is_step_for(
  step: Step,
  assessment: Assessment,
  staff: Authorities,
  now: Moment,
) -> Bool {
  step.report == assessment.number
    and assessment.lost.has(step.discipline)
    and is_right_choice(step.engineer, assessment, step.discipline, staff, now)
}

pub spec fn is_right_choice(
  engineer: Text?,
  assessment: Assessment,
  discipline: Code,
  staff: Authorities,
  now: Moment,
) -> Bool {
  signatures = assessment.verdicts.map(verdict => verdict.signature)
  is_well_staffed(
    engineer,
    assessment.report,
    discipline,
    signatures,
    name => staff.history(name),
    now,
  )
}

pub spec fn is_by_depth(assessments: [Assessment], depths: Depths) -> Bool {
  every i in 0..assessments.size {
    every later in i..assessments.size {
      citations.depth(depths, assessments[i].number)
        <= citations.depth(depths, assessments[later].number)
    }
  }
}

pub proof fn proposal_is_right(
  survey: Survey,
  staff: Authorities,
  stored: Records,
  insiders: [Text],
  now: Moment,
) {
  require stored.are_assessed_in(survey)
  require every name: Text { staff.history(name) == staff_history(name, stored, insiders) }
  claim if plan.propose(survey.assessments, survey.depths, staff, now) returns steps {
    are_right_steps(steps, stored, insiders, now)
      and has_every_lost_approval(steps, stored)
      and signs_sources_first(steps, stored)
  }

  Survey { assessments, depths } = survey
  prove every it in assessments {
    every discipline: Code {
      it.lost.has(discipline) == stored.show_lost(it.number, it.report, discipline)
    }
  } by {
    record_lemmas.status_is_right(stored, it)
  }

  prove is_by_depth(assessments, depths)
  if plan.propose(assessments, depths, staff, now) returns steps {
    prove every it in assessments {
      it.verdicts.map(verdict => verdict.signature) == stored.signatures_on(it.number)
    }

    prove every step in steps {
      every source in steps {
        every links: Int {
          if stored.rests_on(step.report, source.report, links) { source.depth < step.depth }
        }
      }
    } by {
      chain_lemmas.sources_are_shallower(stored, depths, step.report, source.report, links)
    }
  }
}
