// The routes for test reports.
import error
import json { Json }
import server/http { Created, Reply, Request, Response }
import server/verbs { Verbs }
import ./access { Insider }
import ./as_of_query { AsOfQuery }
import ./authority { Code }
import ./knowledge { Knowledge }
import ./record_lemmas
import ./records { Records }
import ./state { database, State }
import ./support { Assessment, Report, ReportNumber, Status, Title, Verdict }

pub fn add_routes(edit router: http.Router<Text>) {
  router.write("POST /reports", register)

  // These are writes, since settling an `as_of` may move the records' clock.
  router.write("GET /reports", list)
  router.write("GET /reports/:number", show)
}

pub data SignatureReply is Json {
  signer: Text,
  discipline: Code,
  signed_at: Moment,
  recorded_by: Text,
  recorded_at: Moment,
  is_valid: Bool,
}

fn SignatureReply.of(verdict: Verdict) -> SignatureReply {
  support.Signature { signer, discipline, signed_at, recorded_by, recorded_at } = verdict.signature
  SignatureReply {
    signer,
    discipline,
    signed_at,
    recorded_by,
    recorded_at,
    is_valid: verdict.is_valid,
  }
}

pub data ReportReply is Json {
  number: Text,
  title: Text,
  part_family: Code,
  disciplines: List<Code>,
  authors: List<Text>,
  cites: List<ReportNumber>,
  recorded_by: Text,
  recorded_at: Moment,
  status: Status,
  lost: List<Code>,
  unsigned: List<Code>,
  signatures: List<SignatureReply>,
}

fn ReportReply.of(assessment: Assessment) -> ReportReply {
  Assessment { number, report, verdicts, status, lost, unsigned, .. } = assessment
  ReportReply {
    number,
    title: report.title,
    part_family: report.part_family,
    disciplines: report.disciplines,
    authors: report.authors,
    cites: report.cites,
    recorded_by: report.recorded_by,
    recorded_at: report.recorded_at,
    status,
    lost,
    unsigned,
    signatures: verdicts.map(SignatureReply.of),
  }
}

// It's of a known report, has all of its signatures and no others, and judges them and it rightly.
spec fn ReportReply.is_true_to(self, known: Records) -> Bool {
  signatures = known.signatures_on(@number)
  any (number, report) in known.reports {
    @number == number
      and known.give_status(number, report, @status)
      and @signatures.size == signatures.size
      and every i, shown in @signatures {
        shown.signer == signatures[i].signer
          and shown.discipline == signatures[i].discipline
          and shown.signed_at == signatures[i].signed_at
          and shown.is_valid == known.uphold(signatures[i], report)
      }
  }
}

proof fn reply_is_true(known: Records, assessment: Assessment) {
  require known.reports.has((assessment.number, assessment.report)), known.bear_out(assessment)
  claim if ReportReply.of(assessment) returns reply { reply.is_true_to(known) }

  record_lemmas.status_is_right(known, assessment)
}

pub fn describe(state: State, number: Str, as_of: Moment? = none) -> ReportReply? {
  spec known = records.made_by(state, as_of)
  claim (result is none) == every row in known.reports { row.0 != number }
  claim if result is some(reply) { reply.number == number and reply.is_true_to(known) }

  // No author is shown as having approved their own work.
  claim if result is some(reply) {
    every shown in reply.signatures { not (shown.is_valid and reply.authors.has(shown.signer)) }
  }

  assessment = try Knowledge(state, as_of).assessment(number)
  proof reply_is_true(known, assessment)
  ReportReply.of(assessment)
}

pub proof fn past_report_stands(earlier: State, later: State, number: Str, as_of: Moment) {
  require earlier.is_settled(as_of), later.follows(earlier)
  claim if describe(earlier, number, as_of) returns first
      and describe(later, number, as_of) returns second {
    first == second
  }

  record_lemmas.past_is_fixed(earlier, later, as_of)
  if Knowledge(earlier, as_of).assessment(number) returns some(was)
      and Knowledge(later, as_of).assessment(number) returns some(now) {
    record_lemmas.same_assessment(records.made_by(earlier, as_of), was, now)
  }
}

pub type Disciplines = List<Code> where 1 <= it.size <= 32, "must have 1 to 32 disciplines"
pub type Authors = List<Text> where 1 <= it.size <= 100, "must have 1 to 100 names"
pub type Citations = List<ReportNumber> where it.size <= 500, "must have at most 500 reports"

data NewReport is Json {
  number: ReportNumber,
  title: Title,
  part_family: Code,
  disciplines: Disciplines,
  authors: Authors,
  cites: Citations = [],
}

fn register(insider: Insider, request: Request, new: NewReport) -> Response {
  database.write(request, insider.caller, (state, tx) => {
    authors = access.account_names(tx.members, new.authors)
    access.require_author_or_manager(tx, authors)
    if state.reports.has(new.number) {
      fail error.conflict("a report already has that number", code: "number_taken")
    }

    report = Report {
      title: new.title,
      part_family: new.part_family,
      disciplines: Set.of(new.disciplines).keys(),
      authors,
      cites: registered(state, new.cites),
      recorded_by: access.signed_in_name(tx),
      recorded_at: state.advance_clock(tx.now),
    }

    state.reports.insert(new.number, report)
    Created(error.found(describe(state, new.number))).respond()
  })
}

// Returns the citations with no repeats, and fails unless each is of a registered report.
pub fn registered(state: State, cites: [ReportNumber]) -> List<ReportNumber> {
  claim if succeeds {
    every number in result { state.reports.row(number) is not none }
  }

  if not cites.all(number => state.reports.has(number)) {
    fail error.new(404, "a cited report isn't registered", code: "unknown_citation")
  }

  Set.of(cites).keys()
}

fn show(insider: Insider, request: Request, number: ReportNumber, asked: AsOfQuery) -> ReportReply {
  as_of = asked.settle(insider)
  error.found(database.read(request, state => describe(state, number, as_of)))
}

type PageSize = Int where 1 <= it <= 200
data PageQuery is http.Query { cursor: Text = "", limit: PageSize = 50 }

data ReportsReply { reports: List<ReportReply>, next: Text? }
ReportsReply is Json { writes_null = true }

fn list(insider: Insider, request: Request, query: PageQuery, asked: AsOfQuery) -> ReportsReply {
  as_of = asked.settle(insider)
  database.read(request, state => describe_page(state, query, as_of))
}

fn describe_page(state: State, query: PageQuery, as_of: Moment?) -> ReportsReply {
  claim every reply in result.reports { reply.is_true_to(records.made_by(state, as_of)) }

  known = Knowledge(state, as_of)
  page = known.page_of_reports(query.cursor, query.limit)
  assessments = known.assess(page.items)
  prove every it in assessments {
    if ReportReply.of(it) returns reply { reply.is_true_to(known.records()) }
  } by {
    reply_is_true(known.records(), it)
  }

  ReportsReply { reports: assessments.map(ReportReply.of), next: page.next }
}
