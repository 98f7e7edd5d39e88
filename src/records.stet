// The terms that claims use: the records that had been made by a time, and what those show. Nothing
// here runs. It checks `Knowledge`, so it mustn't call it. The lemmas about these terms are in
// src/record_lemmas.stet and src/chain_lemmas.stet.
import ./authority { Code, Decision, Scope }
import ./citations { comes_before, Survey }
import ./corrections { Correction }
import ./state { State }
import ./support { Assessment, Report, Signature, Status }

// The rows of each table, in the order of their keys. The reports have their corrected details.
pub spec data Records {
  decisions: List<((Text, Text), Decision)>,
  reports: List<(Text, Report)>,
  signatures: List<((Text, Text), Signature)>,
  corrections: List<((Text, Text), Correction)>,
}

// The records that had been made by `as_of`, or all of them if that's none.
pub spec fn made_by(state: State, as_of: Moment?) -> Records {
  corrections_made = state.corrections.entries().filter(row => is_by(row.1.recorded_at, as_of))
  Records {
    decisions: state.decisions.entries().filter(row => is_by(row.1.recorded_at, as_of)),
    reports: registered_by(state, as_of).map(
      row => (row.0, corrections.corrected(row.1, corrections_under(corrections_made, row.0)))
    ),
    signatures: state.signatures.entries().filter(row => is_by(row.1.recorded_at, as_of)),
    corrections: corrections_made,
  }
}

pub spec fn registered_by(state: State, as_of: Moment?) -> [(Text, Report)] {
  state.reports.entries().filter(row => is_by(row.1.recorded_at, as_of))
}

pub spec fn corrections_under(rows: [((Text, Text), Correction)], number: Str) -> [Correction] {
  rows.filter(row => row.0.0 == number).map(row => row.1)
}

pub spec fn is_by(recorded_at: Moment, as_of: Moment?) -> Bool {
  not (as_of is some(moment) and moment < recorded_at)
}

pub spec fn Records.history(self, engineer: Str) -> [Decision] {
  @decisions.filter(row => row.0.0 == engineer).map(row => row.1)
}

pub spec fn Records.corrections_to(self, number: Str) -> [Correction] {
  corrections_under(@corrections, number)
}

// Every signature that was entered on the report, with its key.
pub spec fn Records.entered_on(self, number: Str) -> [((Text, Text), Signature)] {
  @signatures.filter(row => row.0.0 == number)
}

pub spec fn Records.show_voided(self, number: Str, id: Str) -> Bool {
  any correction in @corrections_to(number) {
    correction.change is :void(voided, _) and voided == id
  }
}

// Those that still stand.
pub spec fn Records.signatures_on(self, number: Str) -> [Signature] {
  @entered_on(number).filter(row => not @show_voided(number, row.0.1)).map(row => row.1)
}

pub spec fn Records.voided_on(self, number: Str) -> [Signature] {
  @entered_on(number).filter(row => @show_voided(number, row.0.1)).map(row => row.1)
}

// Someone signed the report for the discipline, even if that has since been voided.
pub spec fn Records.show_signed(self, number: Str, discipline: Code) -> Bool {
  any row in @entered_on(number) { row.1.discipline == discipline }
}

// Its signer didn't write the report, and had the authority to sign it when they did.
pub spec fn Records.uphold(self, signature: Signature, report: Report) -> Bool {
  scope = Scope { discipline: signature.discipline, part_family: report.part_family }
  not report.authors.has(signature.signer)
    and authority.has_standing_grant(@history(signature.signer), scope, signature.signed_at)
}

pub spec fn Records.cover(self, number: Str, report: Report, discipline: Code) -> Bool {
  any signature in @signatures_on(number) {
    signature.discipline == discipline and @uphold(signature, report)
  }
}

// The report requires the discipline and was signed for it, but no signature for it counts.
pub spec fn Records.show_lost(self, number: Str, report: Report, discipline: Code) -> Bool {
  report.disciplines.has(discipline)
    and not @cover(number, report, discipline)
    and @show_signed(number, discipline)
}

// This is the status that the report deserves.
pub spec fn Records.give_status(self, number: Str, report: Report, status: Status) -> Bool {
  (status is :supported) == report.disciplines.all(it => @cover(number, report, it))
    and (status is :unsupported) == report.disciplines.any(it => @show_lost(number, report, it))
}

pub spec fn Records.cite(self, number: Str, cited: Str) -> Bool {
  opaque
  any (citing, report) in @reports {
    citing == number and any it in report.cites { it == cited }
  }
}

pub spec fn Records.cite_within(self, number: Str, sources: Set<Text>) -> Bool {
  every cited: Text {
    if @cite(number, cited) { sources.has(cited) }
  }
}

// A chain of at most `links` citations leads from one report to the other.
pub spec fn Records.rests_on(self, number: Str, source: Str, links: Int) -> Bool {
  decreases max(links, 0)

  links > 0 and any next: Text {
    @cite(number, next) and (next == source or @rests_on(next, source, links - 1))
  }
}

pub spec fn Records.have_no_cycle_through(self, number: Str) -> Bool {
  every links: Int { not @rests_on(number, number, links) }
}

pub spec fn Records.have_no_cycle(self) -> Bool {
  every number: Text { @have_no_cycle_through(number) }
}

// The assessment has all of the report's signatures, each judged by its signer's whole history.
pub spec fn Records.bear_out(self, assessment: Assessment) -> Bool {
  signatures = @signatures_on(assessment.number)
  assessment.follows_from_verdicts()
    and assessment.voided == @voided_on(assessment.number)
    and assessment.verdicts.size == signatures.size
    and every i, verdict in assessment.verdicts {
      verdict.signature == signatures[i]
        and verdict.is_valid == @uphold(signatures[i], assessment.report)
    }
}

// Each report is assessed once, in the order of their depths and then their numbers.
pub spec fn Records.are_assessed_in(self, survey: Survey) -> Bool {
  Survey { assessments, depths } = survey
  citations.are_depths_of(depths, @reports)
    and assessments.all_distinct(assessment => assessment.number)
    and assessments.strictly_sorted((a, b) => comes_before(a.number, b.number, depths))
    and every assessment in assessments {
      @reports.has((assessment.number, assessment.report)) and @bear_out(assessment)
    }
    and every (number, report) in @reports {
      any assessment in assessments { assessment.number == number and assessment.report == report }
    }
}
