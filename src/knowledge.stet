// What the service knew at a given time. Routes read records only through a `Knowledge`.
import server/store
import ./authority { Authorities, Decision }
import ./chain_lemmas
import ./citations { Survey }
import ./corrections { Correction }
import ./record_lemmas
import ./records { Records }
import ./state { State }
import ./support { Assessment, Report, Signature }
import ./tables { kept_rows, rows_under, values_under }

// The records that had been made by `as_of`, or all of them if that's none.
pub type Knowledge { state: read State, as_of: Moment? }

pub fn Knowledge.new(state: State, as_of: Moment? = none) -> Knowledge {
  require if as_of is some(moment) { state.is_settled(moment) }

  Knowledge { state, as_of }
}

pub spec fn Knowledge.records(self) -> Records { records.made_by(@state, @as_of) }

pub spec fn Knowledge.is_of_valid_state(self) -> Bool { @state.is_valid() }

fn Knowledge.includes(self, recorded_at: Moment) -> Bool {
  if @as_of is some(moment) { recorded_at <= moment } else { true }
}

// The decisions about an engineer, in the order that they were recorded.
pub fn Knowledge.history(self, engineer: Str) -> List<Decision> {
  claim result == @records().history(engineer)

  values_under(@state.decisions, engineer, decision => @includes(decision.recorded_at))
}

pub fn Knowledge.authorities(self, engineers: [Text]) -> Authorities {
  claim every name: Text { result.has(name) == engineers.has(name) }
  claim @agrees_with(result)

  var authorities = Authorities()
  for engineer in engineers { authorities.add(engineer, @history(engineer)) }
  authorities
}

spec fn Knowledge.agrees_with(self, authorities: Authorities) -> Bool {
  every name: Text {
    if authorities.history(name) is some(history) { history == @records().history(name) }
  }
}

pub fn Knowledge.report(self, number: Str) -> Report? {
  claim every report: Report {
    (result == report) == @records().reports.has((number, report))
  }

  @as_known(number, try @state.reports.get(number))
}

// A stored report with the corrections that had been made to it, or none if it came later.
fn Knowledge.as_known(self, number: Str, take report: Report) -> Report? {
  claim (result is not none) == @includes((old report).recorded_at)
  claim if result is some(known) {
    known == corrections.corrected(old report, @records().corrections_to(number))
  }

  if not @includes(report.recorded_at) { return none }
  corrections.apply(edit report, @corrections(number))
  report
}

pub fn Knowledge.rests_on_itself(self, number: Str) -> Bool {
  claim result or @records().have_no_cycle_through(number)

  var sources = Set<Text>(), pending: List<Text> = [number]
  while pending.pop() is some(citing) {
    invariant every name: Text {
      if name == number or sources.has(name) {
        pending.has(name) or @records().cite_within(name, sources)
      }
    }

    cites = @citations(citing)
    for at, cited in cites {
      invariant every done in 0..at { sources.has(cites[done]) }
      invariant every name: Text {
        if name == number or sources.has(name) {
          name == citing or pending.has(name) or @records().cite_within(name, sources)
        }
      }

      if sources.add(cited) { pending.push(cited) }
    }
  }

  prove every links: Int {
    if @records().rests_on(number, number, links) { sources.has(number) }
  } by {
    chain_lemmas.stays_within(@records(), sources, number, number, links)
  }

  sources.has(number)
}

fn Knowledge.citations(self, number: Str) -> List<Text> {
  claim every cited: Text {
    if @records().cite(number, cited) { result.has(cited) }
  }

  report = @report(number) else panic("a cited report isn't registered")
  report.cites
}

pub fn Knowledge.page_of_reports(self, cursor: Str, limit: Int) -> store.Page<(Text, Report)> {
  // Which of them are on which page is only tested.
  claim every item in result.items { @records().reports.has(item) }

  page = @state.reports.all().page(cursor, limit, (number, report) => @page_item(number, report))
  prove every item in page.items { @records().reports.has((item.0, item.1)) }
  store.Page { items: page.items.map(item => (item.0, item.1)), next: page.next }
}

// The store ends a page by the memory that its items take. Reports used to hold one more Int, so
// without this 0, a past page could end at a different report than it did then.
fn Knowledge.page_item(self, number: Text, report: Report) -> (Text, Report, Int)? {
  claim if identical(@state.reports.row(number), some(report)) and result is some(item) {
    @records().reports.has((item.0, item.1))
  }

  proof record_lemmas.lists_report(@state, @as_of, number)
  (number, try @as_known(number, report), 0)
}

// The corrections to a report, in the order that they were recorded.
pub fn Knowledge.corrections(self, number: Str) -> List<Correction> {
  claim result == @records().corrections_to(number)

  values_under(@state.corrections, number, correction => @includes(correction.recorded_at))
}

// The signatures that were entered on one report, with their keys.
data Entries { standing: List<((Text, Text), Signature)>, voided: List<Signature> }

fn Knowledge.entries(self, number: Str) -> Entries {
  spec known = @records()
  claim result.standing
    == known.entered_on(number).filter(row => not known.show_voided(number, row.0.1))
  claim result.voided == known.voided_on(number)

  voided_ids = Set.of(@corrections(number).filter_map(correction => correction.voided_id()))
  var rows = rows_under(@state.signatures, number, signature => @includes(signature.recorded_at))
  prove identical(rows, known.entered_on(number))
  prove every id: Text { voided_ids.has(id) == known.show_voided(number, id) }
  proof filter_same(rows, row => voided_ids.has(row.0.1), row => known.show_voided(number, row.0.1))
  proof filter_same(
    rows,
    row => not voided_ids.has(row.0.1),
    row => not known.show_voided(number, row.0.1),
  )
  voided = rows.filter(row => voided_ids.has(row.0.1)).map(row => row.1)
  rows.retain(row => not voided_ids.has(row.0.1))
  Entries { standing: rows, voided }
}

// The signatures on a report that haven't been voided.
pub fn Knowledge.signatures(self, number: Str) -> List<Signature> {
  claim result == @records().signatures_on(number)

  @entries(number).standing.map(row => row.1)
}

// The first of them that's wanted, with its id.
pub fn Knowledge.find_signature(
  self,
  number: Str,
  is_wanted: pure fn(Signature) -> Bool,
) -> (Text, Signature)? {
  claim if result is some((id, found)) { @records().signatures.has(((number, id), found)) }

  entries = @entries(number)
  ((_, id), signature) = try entries.standing.first_where(row => is_wanted(row.1))
  (id, signature)
}

pub fn Knowledge.assessment(self, number: Str) -> Assessment? {
  claim result?.report == @report(number)
  claim if result is some(found) { found.number == number and @records().bear_out(found) }

  var signers = Authorities()
  @assess_one(number, try @report(number), edit signers)
}

// Assesses each of the reports, which are given with their numbers.
pub fn Knowledge.assess(self, take reports: List<(Text, Report)>) -> List<Assessment> {
  claim result.size == (old reports).size
  claim every i, assessment in result {
    assessment.number == (old reports)[i].0 and assessment.report == (old reports)[i].1
  }

  claim every assessment in result { @records().bear_out(assessment) }

  var signers = Authorities(), assessments = List<Assessment>()
  for (number, report) in take reports {
    assessments.push(@assess_one(number, report, edit signers))
  }

  assessments
}

// Adds the report's signers to `signers`, so that each is indexed once however many they signed.
fn Knowledge.assess_one(
  self,
  number: Str,
  take report: Report,
  edit signers: Authorities,
) -> Assessment {
  proved require @agrees_with(signers)
  claim @agrees_with(signers)
  claim result.number == number and result.report == old report
  claim @records().bear_out(result)

  Entries { standing, voided } = @entries(number)
  signatures = standing.map(row => row.1)
  for at, signature in signatures {
    invariant every done in 0..at { signers.has(signatures[done].signer) }

    signer = signature.signer
    if not signers.has(signer) { signers.add(signer, @history(signer)) }
  }

  support.assess(number, report, signatures, voided, signers)
}

// Assesses every report. Each comes after those that it cites.
pub fn Knowledge.assess_all(self) -> Survey {
  claim @records().are_assessed_in(result)
  claim support.has_cited_first(result.assessments)
  claim if @is_of_valid_state() { support.has_no_repeats(result.assessments) }

  var reports = @reports()
  depths = citations.sort_by_depth(edit reports)
  survey = Survey { assessments: @assess(reports), depths }
  proof record_lemmas.survey_has_cited_first(@records(), survey)
  prove if @is_of_valid_state() { support.has_no_repeats(survey.assessments) } by {
    record_lemmas.disciplines_are_distinct(@state, @as_of)
    record_lemmas.survey_has_no_repeats(@records(), survey)
  }

  survey
}

fn Knowledge.reports(self) -> List<(Text, Report)> {
  claim identical(result, @records().reports)
  claim result.strictly_sorted((a, b) => a.0 < b.0)

  var reports = kept_rows(@state.reports.all(), report => @includes(report.recorded_at))
  spec registered = reports
  proof same_members_sorted(reports, records.registered_by(@state, @as_of), (a, b) => a.0 < b.0)
  for at, edit (number, report) in reports {
    invariant reports.size == registered.size
    invariant every i in 0..at { identical(reports[i], @records().reports[i]) }
    invariant every i in at..reports.size { identical(reports[i], registered[i]) }

    corrections.apply(edit report, @corrections(number))
  }

  reports
}
