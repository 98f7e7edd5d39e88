// Traces unsupported signatures to the reports that carry them, and on through citations.
import json { Json }
import ./authority { Code }
import ./support { Assessment, ReportNumber, Signature, Status }

pub data Finding is Json {
  report: ReportNumber,
  status: Status,
  lost: List<Code>,
  unsupported_signatures: List<Signature>,
  affected_citations: List<ReportNumber>,
}

// Returns a finding for each report that is unsupported, has an unsupported signature, or cites an
// affected report. `assessments` has every report, each after those that it cites.
pub fn findings(assessments: [Assessment]) -> List<Finding> {
  // No unsupported signature is missed.
  claim every assessment in assessments {
    every verdict in assessment.verdicts {
      verdict.is_valid or any found in result {
        found.report == assessment.number and found.unsupported_signatures.has(verdict.signature)
      }
    }
  }

  // Nor is an unsupported report, even if its signatures were all voided.
  claim every assessment in assessments {
    if assessment.status is :unsupported {
      any found in result { found.report == assessment.number }
    }
  }

  // Nor is a citation that leads to an unsupported report, however long the chain.
  claim every citing in assessments {
    every at, cited in assessments {
      if citing.report.cites.has(cited.number) and is_affected(assessments, at) {
        any found in result {
          found.report == citing.number and found.affected_citations.has(cited.number)
        }
      }
    }
  }

  // Each finding is true of its report, and none is listed twice.
  claim every found in result {
    any assessment in assessments { is_finding_for(found, assessment, assessments) }
  }

  claim if assessments.all_distinct(assessment => assessment.number) {
    result.all_distinct(found => found.report)
  }

  // Whatever cites a report that's listed as unsupported, or as resting on one, is listed too.
  claim if support.has_cited_first(assessments) {
    every cited in result {
      every citing in assessments {
        if citing.report.cites.has(cited.report)
            and (cited.status is :unsupported or not cited.affected_citations.is_empty()) {
          any found in result {
            found.report == citing.number and found.affected_citations.has(cited.report)
          }
        }
      }
    }
  }

  affected = affected_reports(assessments)
  assessments.filter_map(assessment => finding(assessment, affected))
}

// It says just what's wrong with the report, and something is.
spec fn is_finding_for(found: Finding, assessment: Assessment, assessments: [Assessment]) -> Bool {
  invalid = assessment.verdicts.filter(verdict => not verdict.is_valid)
  found.report == assessment.number
    and found.status == assessment.status
    and found.lost == assessment.lost
    and found.unsupported_signatures == invalid.map(verdict => verdict.signature)
    and (found.status is :unsupported
      or not (found.unsupported_signatures.is_empty() and found.affected_citations.is_empty()))
    and every cited in found.affected_citations {
      assessment.report.cites.has(cited) and names_affected(assessments, cited)
    }
}

spec fn names_affected(assessments: [Assessment], number: Str) -> Bool {
  any at, assessment in assessments { assessment.number == number and is_affected(assessments, at) }
}

// A report is affected if it's unsupported, or cites one that is affected.
spec fn is_affected(assessments: [Assessment], at: Int) -> Bool {
  decreases max(at, 0)

  assessment = assessments.get(at) else return false
  assessment.status is :unsupported or any earlier in 0..at {
    assessment.report.cites.has(assessments[earlier].number) and is_affected(assessments, earlier)
  }
}

fn affected_reports(assessments: [Assessment]) -> Set<Text> {
  claim every at, assessment in assessments {
    if is_affected(assessments, at) { result.has(assessment.number) }
  }

  claim every number in result { names_affected(assessments, number) }

  var affected = Set<Text>()
  for done, assessment in assessments {
    invariant every number in affected {
      any at in 0..done {
        assessments[at].number == number and is_affected(assessments, at)
      }
    }

    if assessment.status is :unsupported
        or assessment.report.cites.any(cited => affected.has(cited)) {
      affected.add(assessment.number)
    }
  }

  affected
}

fn finding(assessment: Assessment, affected: Set<Text>) -> Finding? {
  unsupported_signatures =
    assessment.verdicts.filter(verdict => not verdict.is_valid).map(verdict => verdict.signature)
  affected_citations = assessment.report.cites.filter(cited => affected.has(cited))
  is_sound = assessment.status is not :unsupported and unsupported_signatures.is_empty()
  if is_sound and affected_citations.is_empty() { return none }
  Finding {
    report: assessment.number,
    status: assessment.status,
    lost: assessment.lost,
    unsupported_signatures,
    affected_citations,
  }
}
