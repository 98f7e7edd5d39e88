// Proposes an order for signing again, and an engineer for each signature.
import json { Json }
import ./authority { Authorities, Code, Scope }
import ./support { Assessment }

pub data Step {
  report: Text,
  depth: Int,  // The report's. Steps of the same depth don't depend on each other.
  discipline: Code,
  engineer: Text?,  // None means that only its authors are qualified, or nobody is.
}

pub Step is Json { writes_null = true }

// Returns a step for each approval that was lost, in the order of `assessments`. `staff` has the
// people who can be asked to sign.
pub fn propose(assessments: [Assessment], staff: Authorities, now: Moment) -> List<Step> {
  var steps = List<Step>(), workload = Map<Text, Int>(), holders = Map<Scope, List<Text>>()
  for assessment in assessments {
    report = assessment.report
    for discipline in assessment.lost {
      scope = report.scope(discipline)
      qualified = holders.get_or_insert_by(scope, () => staff.holders(scope, now))
      engineer = choose(qualified, report.authors, workload)
      if engineer is some(name) { workload.increment(name) }
      steps.push(Step { report: assessment.number, depth: report.depth, discipline, engineer })
    }
  }

  steps
}

// Picks whoever has the fewest steps so far, and the first of those in a tie.
fn choose(qualified: [Text], authors: [Text], workload: Map<Text, Int>) -> Text? {
  qualified.filter(name => not authors.has(name)).min_by(name => workload.get(name) else 0)
}
