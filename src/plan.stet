// Proposes an order for signing again, and an engineer for each signature. The terms of its claims
// are in src/plan_terms.stet.
import json { Json }
import unicode
import ./authority { Authorities, Code, Scope }
import ./citations { Depths }
import ./plan_terms {
  goes_back, has_each_once, has_step, is_by_depth, is_eligible, is_right_choice, is_step_for,
}
import ./support { Assessment, ReportNumber, Verdict }

pub data Step {
  report: ReportNumber,
  depth: Int,  // The report's. Steps of the same depth don't depend on each other.
  discipline: Code,
  engineer: Text?,  // None means that only its authors are qualified, or nobody is.
}

pub Step is Json { writes_null = true }

// Returns a step for each approval that was lost, in the order of `assessments`. `staff` has the
// people who can be asked to sign.
pub fn propose(
  assessments: [Assessment],
  depths: Depths,
  staff: Authorities,
  now: Moment,
) -> List<Step> {
  // Each step is for an approval that was lost, and names an eligible engineer unless there's none.
  // If an earlier signer is eligible, it names the foremost of them.
  claim every step in result {
    any assessment in assessments { is_step_for(step, assessment, staff, now) }
  }

  // No lost approval is left out.
  claim every assessment in assessments {
    every discipline in assessment.lost { has_step(result, assessment.number, discipline) }
  }

  // Steps keep the reports' depths and order.
  claim every step in result { depths.get(step.report) == step.depth }
  claim if is_by_depth(assessments, depths) {
    every at, step in result {
      every later in at..result.size { step.depth <= result[later].depth }
    }
  }

  // No approval is asked for twice.
  claim if support.has_no_repeats(assessments) { has_each_once(result) }

  names = staff.engineers().sorted_by(name => name_order(name))
  var steps = List<Step>(), rota = Rota { staff, names, now }
  for at, assessment in assessments {
    invariant every step in steps {
      any done in 0..at { assessments[done].number == step.report }
    }

    steps.append(rota.steps_for(assessment, depths[assessment.number]))
  }

  steps
}

// Shares out the steps of one plan.
type Rota {
  staff: Authorities,
  names: List<Text>,  // The staff's, in `name_order`.
  now: Moment,
  workload: Map<Text, Int> = Map(),
  holders: Map<Scope, List<Text>> = Map(),  // A cache, since many reports share a scope.
}
  claim every name: Text {
    if @staff.has(name) { @names.has(name) }
  }
  claim every scope, names in @holders {
    every name: Text { names.has(name) == @staff.is_authorized(name, scope, @now) }
  }

fn Rota.steps_for(edit self, assessment: Assessment, depth: Int) -> List<Step> {
  claim identical(@staff, old @staff) and @now == old @now
  claim every step in result {
    is_step_for(step, assessment, @staff, @now) and step.depth == depth
  }

  claim every discipline in assessment.lost { has_step(result, assessment.number, discipline) }
  claim if assessment.lost.all_distinct(discipline => discipline) { has_each_once(result) }

  var steps = List<Step>()
  for at, discipline in assessment.lost {
    invariant steps.size == at and every i, step in steps { step.discipline == assessment.lost[i] }

    engineer = @assign(assessment, discipline)
    steps.push(Step { report: assessment.number, depth, discipline, engineer })
  }

  steps
}

// Picks an earlier signer if one is eligible, since they already know the report. Otherwise it
// picks whoever has the fewest steps so far, and the first of those by name.
fn Rota.assign(edit self, assessment: Assessment, discipline: Code) -> Text? {
  claim identical(@staff, old @staff) and @now == old @now
  claim is_right_choice(result, assessment, discipline, @staff, @now)

  scope = assessment.report.scope(discipline)
  qualified = @holders.get_or_insert_by(scope, () => {
    @names.filter(name => @staff.is_authorized(name, scope, @now))
  })

  // A correction can make an earlier signer an author, so they have to pass this test too.
  eligible = qualified.filter(name => not assessment.report.authors.has(name))
  prove every name: Text {
    eligible.has(name)
      == is_eligible(name, assessment.report, discipline, it => @staff.history(it), @now)
  }

  chosen = latest_signer(assessment.verdicts, discipline, eligible)
    else try eligible.min_by(name => @workload.get(name) else 0)
  @workload.increment(chosen)
  chosen
}

// Whichever of `names` has the latest signature for the discipline, and the first of those by name.
fn latest_signer(verdicts: [Verdict], discipline: Code, names: [Text]) -> Text? {
  spec signatures = verdicts.map(verdict => verdict.signature)
  claim if result is some(chosen) { names.has(chosen) }
  claim goes_back(result, discipline, signatures, name => names.has(name))

  theirs =
    verdicts.filter(it => it.signature.discipline == discipline and names.has(it.signature.signer))
  latest =
    try theirs.min_by(it => (-it.signature.signed_at.micros(), name_order(it.signature.signer)))
  latest.signature.signer
}

// A name ignores case. Its spelling only parts two accounts whose lower case is the same, which İ
// makes possible.
fn name_order(name: Str) -> (Text, Text) { (unicode.lower(name), name) }
