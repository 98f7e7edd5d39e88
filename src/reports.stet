// The routes for test reports.
import error
import json { Json }
import server/http { Created, Reply, Request, Response }
import server/verbs { Verbs }
import ./access { Insider }
import ./authority { Code }
import ./knowledge { AsOfQuery, Knowledge }
import ./state { database, State }
import ./support { Report, ReportNumber, Title }

pub fn add_routes(edit router: http.Router<Text>) {
  router.write("POST /reports", register)
  router.write("GET /reports", list)
  router.write("GET /reports/:number", show)
}

data ReportReply is Json {
  number: Text,
  title: Text,
  part_family: Code,
  disciplines: List<Code>,
  authors: List<Text>,
  cites: List<ReportNumber>,
  recorded_by: Text,
  recorded_at: Moment,
}

fn describe(number: Str, report: Report) -> ReportReply {
  Report { title, part_family, disciplines, authors, cites, recorded_by, recorded_at, .. } = report
  ReportReply { number, title, part_family, disciplines, authors, cites, recorded_by, recorded_at }
}

type Disciplines = List<Code> where 1 <= it.size <= 32, "must have 1 to 32 disciplines"
type Authors = List<Text> where 1 <= it.size <= 100, "must have 1 to 100 names"
type Citations = List<ReportNumber> where it.size <= 500, "must have at most 500 reports"

data NewReport is Json {
  number: ReportNumber,
  title: Title,
  part_family: Code,
  disciplines: Disciplines,
  authors: Authors,
  cites: Citations = [],
}

fn register(insider: Insider, request: Request, new: NewReport) -> Response {
  database.write(request, insider.caller, (state, tx) => {
    authors = Set.of(new.authors.map(name => access.person(tx.members, name).name)).keys()
    access.require_author_or_manager(tx, authors)
    if state.reports.has(new.number) {
      fail error.conflict("a report already has that number", code: "number_taken")
    }

    report = Report {
      title: new.title,
      part_family: new.part_family,
      disciplines: Set.of(new.disciplines).keys(),
      authors,
      cites: Set.of(new.cites).keys(),
      depth: depth_above(state, new.cites),
      recorded_by: access.signed_in_name(tx),
      recorded_at: state.advance_clock(tx.now),
    }

    state.reports.insert(new.number, report)
    Created(describe(new.number, report)).respond()
  })
}

// Fails unless each cited report is already registered, which also rules out a cycle.
fn depth_above(state: State, cites: [ReportNumber]) -> Int {
  var depth = 0
  for number in cites {
    cited = state.reports.get(number)
      else fail error.new(404, "a cited report isn't registered", code: "unknown_citation")
    depth = max(depth, cited.depth + 1)
  }

  depth
}

fn show(insider: Insider, request: Request, number: ReportNumber, asked: AsOfQuery) -> ReportReply {
  as_of = asked.settle(insider)
  database.read(request, state => {
    known = Knowledge(state, as_of)
    describe(number, error.found(known.report(number)))
  })
}

type PageSize = Int where 1 <= it <= 200
data PageQuery is http.Query { cursor: Text = "", limit: PageSize = 50 }

data ReportsReply { reports: List<ReportReply>, next: Text? }
ReportsReply is Json { writes_null = true }

fn list(insider: Insider, request: Request, query: PageQuery, asked: AsOfQuery) -> ReportsReply {
  as_of = asked.settle(insider)
  database.read(request, state => {
    known = Knowledge(state, as_of)
    page = known.page_of_reports(query.cursor, query.limit)
    reports = page.items.map(((number, report)) => describe(number, report))
    ReportsReply { reports, next: page.next }
  })
}
