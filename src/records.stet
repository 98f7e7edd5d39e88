// What claims mean by "the records that had been made by a time", and what follows from them.
// Nothing here runs. It checks `Knowledge`, so it mustn't call it.
import server/store
import ./authority { Code, Decision, Scope }
import ./citations { comes_before, Depths, Survey }
import ./corrections { Correction }
import ./state { only_adds, State }
import ./support { Assessment, Report, Signature, Status }

// The rows of each table, in the order of their keys. The reports have their corrected details.
pub spec data Records {
  decisions: List<((Text, Text), Decision)>,
  reports: List<(Text, Report)>,
  signatures: List<((Text, Text), Signature)>,
  corrections: List<((Text, Text), Correction)>,
}

// The records that had been made by `as_of`, or all of them if that's none.
pub spec fn made_by(state: State, as_of: Moment?) -> Records {
  corrections_made = state.corrections.entries().filter(row => is_by(row.1.recorded_at, as_of))
  Records {
    decisions: state.decisions.entries().filter(row => is_by(row.1.recorded_at, as_of)),
    reports: registered_by(state, as_of)
      .map(row => (row.0, corrections.corrected(row.1, under(corrections_made, row.0)))),
    signatures: state.signatures.entries().filter(row => is_by(row.1.recorded_at, as_of)),
    corrections: corrections_made,
  }
}

pub spec fn registered_by(state: State, as_of: Moment?) -> [(Text, Report)] {
  state.reports.entries().filter(row => is_by(row.1.recorded_at, as_of))
}

pub spec fn under(rows: [((Text, Text), Correction)], number: Str) -> [Correction] {
  rows.filter(row => row.0.0 == number).map(row => row.1)
}

spec fn is_by(recorded_at: Moment, as_of: Moment?) -> Bool {
  not (as_of is some(moment) and moment < recorded_at)
}

pub spec fn Records.history(self, engineer: Str) -> [Decision] {
  @decisions.filter(row => row.0.0 == engineer).map(row => row.1)
}

pub spec fn Records.corrections_to(self, number: Str) -> [Correction] {
  under(@corrections, number)
}

// Every signature that was entered on the report, with its key.
pub spec fn Records.entered_on(self, number: Str) -> [((Text, Text), Signature)] {
  @signatures.filter(row => row.0.0 == number)
}

pub spec fn Records.void(self, number: Str, id: Str) -> Bool {
  any correction in @corrections_to(number) {
    correction.change is :void(voided, _) and voided == id
  }
}

// Those that still stand.
pub spec fn Records.signatures_on(self, number: Str) -> [Signature] {
  @entered_on(number).filter(row => not @void(number, row.0.1)).map(row => row.1)
}

pub spec fn Records.voided_on(self, number: Str) -> [Signature] {
  @entered_on(number).filter(row => @void(number, row.0.1)).map(row => row.1)
}

// Someone signed the report for the discipline, even if that has since been voided.
pub spec fn Records.show_signed(self, number: Str, discipline: Code) -> Bool {
  any row in @entered_on(number) { row.1.discipline == discipline }
}

// The assessment has all of the report's signatures, each judged by its signer's whole history.
pub spec fn Records.bear_out(self, assessment: Assessment) -> Bool {
  signatures = @signatures_on(assessment.number)
  assessment.follows_from_verdicts()
    and assessment.voided == @voided_on(assessment.number)
    and assessment.verdicts.size == signatures.size
    and every i, verdict in assessment.verdicts {
      verdict.signature == signatures[i]
        and verdict.is_valid == @uphold(signatures[i], assessment.report)
    }
}

// Its signer didn't write the report, and had the authority to sign it when they did.
pub spec fn Records.uphold(self, signature: Signature, report: Report) -> Bool {
  scope = Scope { discipline: signature.discipline, part_family: report.part_family }
  not report.authors.has(signature.signer)
    and authority.has_standing_grant(@history(signature.signer), scope, signature.signed_at)
}

pub spec fn Records.cover(self, number: Str, report: Report, discipline: Code) -> Bool {
  any signature in @signatures_on(number) {
    signature.discipline == discipline and @uphold(signature, report)
  }
}

// The report requires the discipline and was signed for it, but no signature for it counts.
pub spec fn Records.show_lost(self, number: Str, report: Report, discipline: Code) -> Bool {
  report.disciplines.has(discipline)
    and not @cover(number, report, discipline)
    and @show_signed(number, discipline)
}

// This is the status that the report deserves.
pub spec fn Records.give_status(self, number: Str, report: Report, status: Status) -> Bool {
  (status is :supported) == report.disciplines.all(it => @cover(number, report, it))
    and (status is :unsupported) == report.disciplines.any(it => @show_lost(number, report, it))
}

pub proof fn lists_report(state: State, as_of: Moment?, number: Text) {
  spec known = made_by(state, as_of)
  claim if state.reports.row(number) is some(report) and is_by(report.recorded_at, as_of) {
    known.reports.has((number, corrections.corrected(report, known.corrections_to(number))))
  }
}

pub proof fn disciplines_are_distinct(state: State, as_of: Moment?) {
  require state.is_valid()
  claim every (_, report) in made_by(state, as_of).reports {
    report.disciplines.all_distinct(it => it)
  }

  prove every (number, report) in state.reports.entries() {
    corrections.corrected(report, made_by(state, as_of).corrections_to(number)).disciplines
      .all_distinct(it => it)
  } by {
    corrections_are_stored(state, as_of, number)
  }
}

pub proof fn corrections_are_stored(state: State, as_of: Moment?, number: Text) {
  claim every correction in made_by(state, as_of).corrections_to(number) {
    any key: (Text, Text) {
      key.0 == number and identical(state.corrections.row(key), some(correction))
    }
  }
}

// A chain of citations can't leave a set that has all that its members cite.
pub proof fn stays_within(
  records: Records,
  sources: Set<Text>,
  number: Str,
  source: Str,
  links: Int,
) {
  require records.cite_within(number, sources)
  require every member in sources { records.cite_within(member, sources) }
  require records.rests_on(number, source, links)
  decreases max(links, 0)
  claim sources.has(source)

  prove every next: Text {
    if records.cite(number, next) and records.rests_on(next, source, links - 1) {
      sources.has(source)
    }
  } by {
    stays_within(records, sources, next, source, links - 1)
  }
}

pub proof fn status_is_right(records: Records, assessment: Assessment) {
  require records.bear_out(assessment)

  spec number = assessment.number
  spec report = assessment.report
  claim records.give_status(number, report, assessment.status)
  claim every it: Code {
    assessment.lost.has(it) == records.show_lost(number, report, it)
  }

  prove every it: Code {
    support.has_valid(assessment.verdicts, it) == records.cover(number, report, it)
  }

  prove every it: Code {
    support.has_any(assessment.verdicts, assessment.voided, it) == records.show_signed(number, it)
  }
}

pub spec fn Records.cite(self, number: Str, cited: Str) -> Bool {
  opaque
  any (citing, report) in @reports {
    citing == number and any it in report.cites { it == cited }
  }
}

pub spec fn Records.cite_within(self, number: Str, sources: Set<Text>) -> Bool {
  every cited: Text {
    if @cite(number, cited) { sources.has(cited) }
  }
}

// A chain of at most `links` citations leads from one report to the other.
pub spec fn Records.rests_on(self, number: Str, source: Str, links: Int) -> Bool {
  decreases max(links, 0)

  links > 0 and any next: Text {
    @cite(number, next) and (next == source or @rests_on(next, source, links - 1))
  }
}

pub spec fn Records.have_no_cycle_through(self, number: Str) -> Bool {
  every links: Int { not @rests_on(number, number, links) }
}

pub spec fn Records.have_no_cycle(self) -> Bool {
  every number: Text { @have_no_cycle_through(number) }
}

pub proof fn sources_are_shallower(
  records: Records,
  depths: Depths,
  number: Str,
  source: Str,
  links: Int,
) {
  require citations.are_depths_of(depths, records.reports), records.rests_on(number, source, links)
  decreases max(links, 0)
  claim citations.depth(depths, source) < citations.depth(depths, number)

  prove every next: Text {
    if records.rests_on(next, source, links - 1) {
      citations.depth(depths, source) < citations.depth(depths, next)
    }
  } by {
    sources_are_shallower(records, depths, next, source, links - 1)
  }
}

// Each report is assessed once, in the order of their depths and then their numbers.
pub spec fn Records.are_assessed_in(self, survey: Survey) -> Bool {
  Survey { assessments, depths } = survey
  citations.are_depths_of(depths, @reports)
    and assessments.all_distinct(assessment => assessment.number)
    and assessments.strictly_sorted((a, b) => comes_before(a.number, b.number, depths))
    and every assessment in assessments {
      @reports.has((assessment.number, assessment.report)) and @bear_out(assessment)
    }
    and every (number, report) in @reports {
      any assessment in assessments { assessment.number == number and assessment.report == report }
    }
}

pub proof fn is_in_order(records: Records, survey: Survey) {
  require records.are_assessed_in(survey)
  claim support.has_cited_first(survey.assessments)
}

pub proof fn has_no_repeats(records: Records, survey: Survey) {
  require records.are_assessed_in(survey)
  require every (_, report) in records.reports { report.disciplines.all_distinct(it => it) }
  claim support.has_no_repeats(survey.assessments)
}

// The records leave only one way to assess a report.
pub proof fn same_assessment(records: Records, a: Assessment, b: Assessment) {
  require a.number == b.number, a.report == b.report, records.bear_out(a), records.bear_out(b)
  claim a == b
}

pub proof fn same_assessments(records: Records, first: Survey, second: Survey) {
  require records.are_assessed_in(first), records.are_assessed_in(second)
  claim first.assessments == second.assessments

  citations.same_depths(records.reports, first.depths, second.depths)
  prove second.assessments.strictly_sorted((a, b) => comes_before(a.number, b.number, first.depths))
  prove every a in first.assessments {
    every b in second.assessments {
      if a.number == b.number and a.report == b.report { a == b }
    }
  }

  same_members_sorted(
    first.assessments,
    second.assessments,
    (a, b) => comes_before(a.number, b.number, first.depths),
  )
}

// Once a moment is settled, no run of changes alters which records had been made by then.
pub proof fn past_is_fixed(earlier: State, later: State, moment: Moment) {
  require earlier.is_settled(moment), later.follows(earlier)
  claim identical(made_by(later, moment), made_by(earlier, moment))

  same_rows(earlier.decisions, later.decisions, it => is_by(it.recorded_at, moment))
  same_rows(earlier.reports, later.reports, it => is_by(it.recorded_at, moment))
  same_rows(earlier.signatures, later.signatures, it => is_by(it.recorded_at, moment))
  same_rows(earlier.corrections, later.corrections, it => is_by(it.recorded_at, moment))
}

proof fn same_rows<K: store.SavedKey, V: Copy + Owned>(
  earlier: store.Table<K, V>,
  later: store.Table<K, V>,
  is_past: fn(V) -> Bool,
) {
  require only_adds(later, earlier, it => not is_past(it))

  spec were = earlier.entries().filter(row => is_past(row.1))
  spec are = later.entries().filter(row => is_past(row.1))
  claim identical(are, were)

  same_members_sorted(are, were, (a, b) => a.0 < b.0)
}
