// Lemmas that follow from the terms in src/records.stet. Nothing here runs.
import server/store
import ./authority { Code }
import ./citations { comes_before, Survey }
import ./corrections
import ./records { is_by, made_by, Records }
import ./state { only_adds, State }
import ./support { Assessment }

pub proof fn lists_report(state: State, as_of: Moment?, number: Text) {
  spec known = made_by(state, as_of)
  claim if state.reports.row(number) is some(report) and is_by(report.recorded_at, as_of) {
    known.reports.has((number, corrections.corrected(report, known.corrections_to(number))))
  }
}

pub proof fn disciplines_are_distinct(state: State, as_of: Moment?) {
  require state.is_valid()
  claim every (_, report) in made_by(state, as_of).reports {
    report.disciplines.all_distinct(it => it)
  }

  prove every (number, report) in state.reports.entries() {
    corrections.corrected(report, made_by(state, as_of).corrections_to(number)).disciplines
      .all_distinct(it => it)
  } by {
    corrections_are_stored(state, as_of, number)
  }
}

pub proof fn corrections_are_stored(state: State, as_of: Moment?, number: Text) {
  claim every correction in made_by(state, as_of).corrections_to(number) {
    any key: (Text, Text) {
      key.0 == number and identical(state.corrections.row(key), some(correction))
    }
  }
}

pub proof fn status_is_right(known: Records, assessment: Assessment) {
  require known.bear_out(assessment)

  spec number = assessment.number
  spec report = assessment.report
  claim known.give_status(number, report, assessment.status)
  claim every it: Code {
    assessment.lost.has(it) == known.show_lost(number, report, it)
  }

  prove every it: Code {
    support.has_valid(assessment.verdicts, it) == known.cover(number, report, it)
  }

  prove every it: Code {
    support.has_any(assessment.verdicts, assessment.voided, it) == known.show_signed(number, it)
  }
}

pub proof fn survey_has_cited_first(known: Records, survey: Survey) {
  require known.are_assessed_in(survey)
  claim support.has_cited_first(survey.assessments)
}

pub proof fn survey_has_no_repeats(known: Records, survey: Survey) {
  require known.are_assessed_in(survey)
  require every (_, report) in known.reports { report.disciplines.all_distinct(it => it) }
  claim support.has_no_repeats(survey.assessments)
}

// The records leave only one way to assess a report.
pub proof fn same_assessment(known: Records, a: Assessment, b: Assessment) {
  require a.number == b.number, a.report == b.report, known.bear_out(a), known.bear_out(b)
  claim a == b
}

pub proof fn same_assessments(known: Records, first: Survey, second: Survey) {
  require known.are_assessed_in(first), known.are_assessed_in(second)
  claim first.assessments == second.assessments

  citations.same_depths(known.reports, first.depths, second.depths)
  prove second.assessments.strictly_sorted((a, b) => comes_before(a.number, b.number, first.depths))
  prove every a in first.assessments {
    every b in second.assessments {
      if a.number == b.number and a.report == b.report { a == b }
    }
  }

  same_members_sorted(
    first.assessments,
    second.assessments,
    (a, b) => comes_before(a.number, b.number, first.depths),
  )
}

// Once a moment is settled, no run of changes alters which records had been made by then.
pub proof fn past_is_fixed(earlier: State, later: State, moment: Moment) {
  require earlier.is_settled(moment), later.follows(earlier)
  claim identical(made_by(later, moment), made_by(earlier, moment))

  same_rows(earlier.decisions, later.decisions, it => is_by(it.recorded_at, moment))
  same_rows(earlier.reports, later.reports, it => is_by(it.recorded_at, moment))
  same_rows(earlier.signatures, later.signatures, it => is_by(it.recorded_at, moment))
  same_rows(earlier.corrections, later.corrections, it => is_by(it.recorded_at, moment))
}

proof fn same_rows<K: store.SavedKey, V: Copy + Owned>(
  earlier: store.Table<K, V>,
  later: store.Table<K, V>,
  is_past: fn(V) -> Bool,
) {
  require only_adds(later, earlier, it => not is_past(it))

  spec were = earlier.entries().filter(row => is_past(row.1))
  spec are = later.entries().filter(row => is_past(row.1))
  claim identical(are, were)

  same_members_sorted(are, were, (a, b) => a.0 < b.0)
}
