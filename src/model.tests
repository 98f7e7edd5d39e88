// Compares the whole server with a slow model, over random histories. The model is written from the
// spec and calls none of the server's code. It doesn't weigh one decision against another, but
// marks each day on a calendar.
import json { Json }
import random { Rng }
import time
import server/scenarios { Reply, TestClient, checkpoint, move_clock, power_loss, start }
import ./scene { admin, admit, sign, sign_on_paper, with_server }

// These are in the order of their names, which neither their bytes nor ASCII's lower case would
// give.
const engineers: List<Text> = ["ann", "Bo", "éloi", "Émile"]

// They record paper signatures, and write some reports.
const managers: List<Text> = ["max", "mia"]
const disciplines: List<Text> = ["stress", "fatigue"]
const families: List<Text> = ["wing", "gear"]

// Days count from 0. The server starts on `first_day`, and `last_day` stands for all later time
// too.
const first_day = 4
const last_day = 8

fn date(day: Int) -> Text {
  if day < first_day { "2027-02-{29 + day - first_day}" } else { "2027-03-0{1 + day - first_day}" }
}

fn midnight(day: Int) -> Text { "{date(day)}T00:00:00.000Z" }

// A discipline or a family that's none means all of them. The period includes its `last` day.
data Ruling {
  is_grant: Bool,
  engineer: Text,
  discipline: Text?,
  family: Text?,
  from: Int,
  last: Int,
  recorded_at: Text = "",
}

fn Ruling.scopes(self) -> List<(Text, Text)> {
  disciplines.filter(it => @discipline is none or @discipline == it).flat_map(discipline => {
    families.filter(it => @family is none or @family == it).map(family => (discipline, family))
  })
}

data Signed {
  signer: Text,
  discipline: Text,
  day: Int,
  is_on_paper: Bool,
  recorded_by: Text,
  recorded_at: Text = "",
}

data Report {
  title: Text = "Load test",
  family: Text,
  needs: List<Text>,
  authors: List<Text>,
  cites: List<Text>,
  signatures: List<Signed> = [],   // A void takes one out.
  ever_signed: Set<Text> = Set(),  // Disciplines.
  corrections: List<CorrectionSeen> = [],
  recorded_at: Text = "",
}

data Model {
  today: Int = first_day,
  staff: List<Text> = engineers,                   // Those who haven't left.
  calendar: Set<(Text, Text, Text, Int)> = Set(),  // Engineer, discipline, family and day.
  ever_granted: Set<(Text, Text, Text)> = Set(),
  rulings: List<Ruling> = [],
  reports: Map<Text, Report> = Map(),
}

// Returns false if the ruling should be refused.
fn Model.apply(edit self, ruling: Ruling) -> Bool {
  var is_accepted = false
  for (discipline, family) in ruling.scopes() {
    if ruling.is_grant { @ever_granted.add((ruling.engineer, discipline, family)) }
    if @ever_granted.has((ruling.engineer, discipline, family)) { is_accepted = true }
    for day in ruling.from..=ruling.last {
      entry: (Text, Text, Text, Int) = (ruling.engineer, discipline, family, day)
      if ruling.is_grant { @calendar.add(entry) } else { @calendar.retain(other => other != entry) }
    }
  }

  is_accepted
}

fn Model.counts(self, report: Report, signed: Signed) -> Bool {
  not report.authors.has(signed.signer)
    and @calendar.has((signed.signer, signed.discipline, report.family, signed.day))
}

fn Model.is_covered(self, report: Report, discipline: Str) -> Bool {
  report.signatures.any(signed => signed.discipline == discipline and @counts(report, signed))
}

fn Model.lost(self, report: Report) -> List<Text> {
  report.needs.filter(need => report.ever_signed.has(need) and not @is_covered(report, need))
}

fn Model.status(self, report: Report) -> Text {
  if report.needs.all(need => @is_covered(report, need)) { return "supported" }
  if @lost(report).is_empty() { "awaiting_signatures" } else { "unsupported" }
}

fn Model.report(self, number: Str) -> Report { @reports.get(number) else panic("no such report") }

// A report, and all that it cites directly or through others.
fn Model.sources(self, number: Str) -> List<Text> {
  var found = @report(number).cites.flat_map(cited => @sources(cited))
  found.push(number)
  found
}

fn Model.depth(self, number: Str) -> Int {
  @report(number).cites.map(cited => @depth(cited) + 1).max() else 0
}

fn Model.may_sign(self, report: Report, engineer: Str, discipline: Str) -> Bool {
  @staff.has(engineer)
    and not report.authors.has(engineer)
    and @calendar.has((engineer, discipline, report.family, @today))
}

// The earlier signer who gets a step back, if any does.
fn Model.returns_to(self, report: Report, discipline: Str) -> Text? {
  theirs = report.signatures.filter(signed => {
    signed.discipline == discipline and @may_sign(report, signed.signer, discipline)
  })

  latest = try theirs.map(signed => signed.seen().signed_at).max()
  engineers.first_where(name => {
    theirs.any(signed => signed.signer == name and signed.seen().signed_at == latest)
  })
}

fn Model.accepts(self, report: Report, signed: Signed) -> Bool {
  Signed { signer, discipline, recorded_by, .. } = signed
  if report.authors.has(recorded_by) { return false }
  if signed.is_on_paper {
    return not report.authors.has(signer) and not report.signatures.any(earlier => {
      Signed { ..earlier, recorded_by, recorded_at: "" } == signed
    })
  }

  @may_sign(report, signer, discipline) and not report.signatures.any(earlier => {
    earlier.signer == signer and earlier.discipline == discipline and @counts(report, earlier)
  })
}

// The server's clients, and the model that's kept in step with it.
data World { rng: Rng, quinn: TestClient, clients: List<TestClient>, model: Model = Model {} }

fn World.pick(edit self, choices: [Text]) -> Text { choices[@rng.below(choices.size)] }

// When a new record says that it was made, which has to be just now.
fn stamp(reply: Reply, field: Str = "recorded_at") -> Text {
  (recorded_at, now) = (reply.text_at(field), Moment.from_ms(checkpoint().at))
  expect time.parse_moment(recorded_at) is some(at) and now - 1s < at <= now
  recorded_at
}

fn World.decide(edit self) {
  is_grant = @rng.below(2) == 0
  from = @rng.below(last_day + 1)
  @record(Ruling {
    is_grant,
    engineer: @pick(engineers),
    discipline: if is_grant or @rng.below(2) == 0 { @pick(disciplines) } else { none },
    family: if is_grant or @rng.below(2) == 0 { @pick(families) } else { none },
    from,
    last: from + @rng.below(last_day - from + 1),
  })
}

fn World.record(edit self, ruling: Ruling) {
  var body = json.object().put("reason", "audit").put("from", midnight(ruling.from))
  if ruling.discipline is some(only) { body = body.put("discipline", only) }
  if ruling.family is some(only) { body = body.put("part_family", only) }
  if ruling.last < last_day { body = body.put("until", midnight(ruling.last + 1)) }
  kind = if ruling.is_grant { "grant" } else { "withdrawal" }
  reply = @quinn.post("/people/{ruling.engineer.percent_encode()}/{kind}s", body.finish())
  is_accepted = @model.apply(ruling)
  expect reply.status() == if is_accepted { 201 } else { 409 }
  if is_accepted {
    @model.rulings.push(Ruling { ..ruling, recorded_at: stamp(reply) })
  }
}

fn World.leave_or_return(edit self) {
  engineer = @pick(engineers)
  is_leaving = @model.staff.has(engineer)
  role = if is_leaving { "outsider" } else { "engineer" }
  expect scene.set_role(@quinn, engineer, role).status() == 200
  if is_leaving {
    @model.staff.retain(name => name != engineer)
    for edit client in @clients {
      if client.name == engineer { client = scene.log_in(engineer) }
    }
  } else {
    @model.staff.push(engineer)
  }
}

fn World.random_report(edit self) -> Report {
  needs: List<Text> = if @rng.below(2) == 0 { disciplines } else { [@pick(disciplines)] }
  cites = @model.reports.keys().filter(_ => @rng.below(3) == 0)
  var authors: List<Text> = [@pick(engineers)]
  if @rng.below(2) == 0 { authors.push_unique(@pick(engineers + managers)) }
  Report { family: @pick(families), needs, authors, cites }
}

fn World.register(edit self) {
  // The random part keeps the numbers' order apart from the citations'.
  number = "TR-{@rng.below(10)}-{@model.reports.size}"
  report = @random_report()
  body = json.object()
    .put("number", number)
    .put("title", "Load test")
    .put("part_family", report.family)
    .put("disciplines", report.needs)
    .put("authors", report.authors)
    .put("cites", report.cites)
    .finish()
  reply = @quinn.post("/reports", body)
  expect reply.status() == 201
  @model.reports[number] = Report { ..report, recorded_at: stamp(reply) }
}

fn World.add_signature(edit self, number: Str, signed: Signed) {
  report = @model.report(number)
  client = @clients.first_where(it => it.name == signed.recorded_by) else panic("no such person")
  reply = if signed.is_on_paper {
    sign_on_paper(client, signed.signer, number, signed.discipline, date(signed.day))
  } else {
    sign(client, number, signed.discipline)
  }

  is_accepted = @model.accepts(report, signed)
  expect if is_accepted { reply.status() == 201 } else { reply.status() is 403 | 409 }
  if is_accepted {
    stamped = Signed { ..signed, recorded_at: stamp(reply) }
    ever_signed = report.ever_signed.union(Set.of([signed.discipline]))
    @model.reports[number] = Report {
      ..report,
      signatures: report.signatures + [stamped],
      ever_signed,
    }
  }
}

fn World.void(edit self) {
  number = @pick(@model.reports.keys())
  var report = @model.report(number)
  if report.signatures.is_empty() { return }
  at = @rng.below(report.signatures.size)
  signed = report.signatures.remove(at)
  (plan, status) = (@checked_plan(), @model.status(@model.report(number)))
  reply = scene.void_at(@quinn, signed.signer, number, signed.discipline, signed.seen().signed_at)
  if not signed.is_on_paper {
    expect scene.refusal(reply) == "409 not_paper"
    return
  }

  @keep_correction(number, report, CorrectionSeen { kind: "void", signature: signed.seen() }, reply)
  steps = @checked_plan().map(step => (step.report, step.discipline))
  expect plan.all(step => steps.has((step.report, step.discipline)))
  expect status == "supported" or reply.text_at("status") != "supported"
}

// Corrects a random few of a report's fields.
fn World.correct(edit self) {
  number = @pick(@model.reports.keys())
  var report = @model.report(number), before = DetailsSeen {}, after = DetailsSeen {}
  wanted = @random_report()
  if @rng.below(3) == 0 {
    after.title = "Test {report.corrections.size}"
    before.title = replace(edit report.title, "Test {report.corrections.size}")
  }

  if @rng.below(3) == 0 {
    (before.part_family, after.part_family) =
      (replace(edit report.family, wanted.family), wanted.family)
  }

  if @rng.below(3) == 0 {
    (before.disciplines, after.disciplines) =
      (replace(edit report.needs, wanted.needs), wanted.needs)
  }

  if @rng.below(3) == 0 {
    (before.authors, after.authors) = (replace(edit report.authors, wanted.authors), wanted.authors)
  }

  if @rng.below(2) == 0 or after == DetailsSeen {} {
    (before.cites, after.cites) = (replace(edit report.cites, wanted.cites), wanted.cites)
  }

  reply = scene.correct(@quinn, number, json.encode(after).trim_chars(ascii_set("\{}")))
  if report.cites.any(cited => @model.sources(cited).has(number)) {
    expect scene.refusal(reply) == "409 citation_cycle"
  } else {
    @keep_correction(number, report, CorrectionSeen { kind: "details", before, after }, reply)
  }
}

fn World.keep_correction(
  edit self,
  number: Str,
  take report: Report,
  made: CorrectionSeen,
  reply: Reply,
) {
  expect reply.status() == 201
  listed = @quinn.get("/reports/{number}/corrections")
  recorded_at = stamp(listed, "corrections.{report.corrections.size}.recorded_at")
  report.corrections.push(CorrectionSeen {
    ..made,
    reason: "mistyped",
    recorded_by: "quinn",
    recorded_at,
  })

  @model.reports[number] = report
  expect json.decode_strict<ReportSeen>(reply.body) == @model.report_seen(number)
}

fn World.take_random_step(edit self) {
  match @rng.below(32) {
    0 => {
      power_loss()
      start([])
    }
    1..=2 => @leave_or_return()
    3..=4 if @model.today < last_day => {
      move_clock(24h)
      @model.today += 1
    }
    5..=7 => @register()
    8..=13 => @decide()
    14..=16 => @void()
    17..=21 => @correct()
    else => {
      number = @pick(@model.reports.keys())
      discipline = @pick(@model.report(number).needs)
      is_on_paper = @rng.below(3) != 0
      day = if is_on_paper { @rng.below(@model.today + 1) } else { @model.today }
      signer = @pick(engineers)
      recorded_by = if is_on_paper { @pick(managers) } else { signer }
      @add_signature(number, Signed { signer, discipline, day, is_on_paper, recorded_by })
    }
  }
}

// These have every field of the replies. They're read strictly, so a new one has to be added here.
data ScopeSeen is Json { discipline: Text, part_family: Text }

data DecisionSeen is Json {
  kind: Text,
  discipline: Text?,
  part_family: Text?,
  from: Text,
  until: Text?,
  reason: Text,
  recorded_by: Text,
  recorded_at: Text,
}

data AuthoritySeen is Json {
  name: Text,
  as_of: Moment?,
  at: Moment,
  holds: List<ScopeSeen>,
  decisions: List<DecisionSeen>,
}

data SignatureSeen is Json {
  signer: Text,
  discipline: Text,
  signed_at: Text,
  recorded_by: Text,
  recorded_at: Text,
  is_valid: Bool? = none,  // The lookback leaves this out.
}

data ReportSeen is Json {
  number: Text,
  title: Text,
  part_family: Text,
  disciplines: List<Text>,
  authors: List<Text>,
  cites: List<Text>,
  recorded_by: Text,
  recorded_at: Text,
  status: Text,
  lost: List<Text>,
  unsigned: List<Text>,
  signatures: List<SignatureSeen>,
}

data FindingSeen is Json {
  report: Text,
  status: Text,
  lost: List<Text>,
  unsupported_signatures: List<SignatureSeen>,
  affected_citations: List<Text>,
}

data DetailsSeen is Json {
  title: Text? = none,
  part_family: Text? = none,
  disciplines: List<Text>? = none,
  authors: List<Text>? = none,
  cites: List<Text>? = none,
}

data CorrectionSeen is Json {
  kind: Text,
  reason: Text = "",
  recorded_by: Text = "",
  recorded_at: Text = "",
  signature: SignatureSeen? = none,
  before: DetailsSeen? = none,
  after: DetailsSeen? = none,
}

data CorrectionsSeen is Json { corrections: List<CorrectionSeen> }
data PageSeen is Json { reports: List<ReportSeen>, next: Text? }
data LookbackSeen is Json { as_of: Moment?, findings: List<FindingSeen> }
data StepSeen is Json { report: Text, depth: Int, discipline: Text, engineer: Text? }

fn Ruling.seen(self) -> DecisionSeen {
  DecisionSeen {
    kind: if @is_grant { "grant" } else { "withdrawal" },
    discipline: @discipline,
    part_family: @family,
    from: midnight(@from),
    until: if @last < last_day { midnight(@last + 1) } else { none },
    reason: "audit",
    recorded_by: "quinn",
    recorded_at: @recorded_at,
  }
}

fn Signed.seen(self) -> SignatureSeen {
  SignatureSeen {
    signer: @signer,
    discipline: @discipline,
    signed_at: if @is_on_paper { midnight(@day) } else { @recorded_at },
    recorded_by: @recorded_by,
    recorded_at: @recorded_at,
  }
}

fn Model.report_seen(self, number: Str) -> ReportSeen {
  report = @report(number)
  ReportSeen {
    number,
    title: report.title,
    part_family: report.family,
    disciplines: report.needs,
    authors: report.authors,
    cites: report.cites,
    recorded_by: "quinn",
    recorded_at: report.recorded_at,
    status: @status(report),
    lost: @lost(report),
    unsigned: report.needs.filter(need => not report.ever_signed.has(need)),
    signatures: report.signatures.map(signed => {
      SignatureSeen { ..signed.seen(), is_valid: @counts(report, signed) }
    }),
  }
}

fn Model.finding(self, number: Str) -> FindingSeen? {
  report = @report(number)
  invalid = report.signatures.filter(signed => not @counts(report, signed))
  affected_citations = report.cites.filter(cited => {
    @sources(cited).any(source => @status(@report(source)) == "unsupported")
  })

  if @lost(report).is_empty() and invalid.is_empty() and affected_citations.is_empty() {
    return none
  }

  FindingSeen {
    report: number,
    status: @status(report),
    lost: @lost(report),
    unsupported_signatures: invalid.map(signed => signed.seen()),
    affected_citations,
  }
}

// Asks every question about one time, or about the present if `as_of` is none, and keeps the
// answers.
data Auditor { client: TestClient, as_of: Moment?, answers: List<Text> = [] }

// Compares each answer with the model as it was at that time, and returns their exact text.
fn checked_answers(client: TestClient, model: Model, as_of: Moment?) -> List<Text> {
  var auditor = Auditor { client, as_of }
  for engineer in engineers { auditor.check_authority(model, engineer) }
  for number in model.reports.keys() {
    expect auditor.ask<ReportSeen>("/reports/{number}") == model.report_seen(number)
    expect auditor.ask<CorrectionsSeen>("/reports/{number}/corrections")?.corrections
      == model.report(number).corrections
  }

  auditor.check_pages(model)
  in_order = model.reports.keys().sorted_by(number => (model.depth(number), number[..]))
  findings = in_order.filter_map(number => model.finding(number))
  expect auditor.ask<LookbackSeen>("/lookback") == LookbackSeen { as_of, findings }
  auditor.answers
}

// Returns none for a 404.
fn Auditor.ask<T: Json + Owned>(edit self, path: Str, query: Str = "") -> T? {
  past = @as_of.map(moment => "&as_of={moment}") else ""
  reply = @client.get("{path}?{query}{past}")
  @answers.push(reply.body)
  if reply.status() == 404 { none } else { json.decode_strict<T>(reply.body) }
}

fn Auditor.check_authority(edit self, model: Model, name: Str) {
  path = "/people/{name.percent_encode()}/authority"
  decisions = model.rulings.filter(ruling => ruling.engineer == name).map(ruling => ruling.seen())
  if decisions.is_empty() {
    expect @ask<AuthoritySeen>(path) is none
    return
  }

  other_day = model.rulings.size % (last_day + 1)
  for (day, query) in [(model.today, Text("")), (other_day, "at={midnight(other_day)}")] {
    holds = disciplines.sorted().flat_map(discipline => {
      families.sorted()
        .filter(family => model.calendar.has((name, discipline, family, day)))
        .map(part_family => ScopeSeen { discipline, part_family })
    })

    seen = @ask<AuthoritySeen>(path, query) else panic("their decisions are missing")
    expect seen == AuthoritySeen { name, as_of: @as_of, at: seen.at, holds, decisions }
    expect "{seen.at}".starts_with(date(day))
  }
}

const page_size = 3

fn Auditor.check_pages(edit self, model: Model) {
  reports = model.reports.keys().sorted().map(number => model.report_seen(number))
  var cursor = ""
  for first in 0..reports.size by page_size {
    page = @ask<PageSeen>("/reports", "limit={page_size}&cursor={cursor}")
      else panic("a page is missing")
    expect page.reports == reports[first..].first_items(page_size)
    expect (page.next is none) == (first + page_size >= reports.size)
    cursor = page.next else ""
  }
}

fn World.checked_plan(self) -> List<StepSeen> {
  steps = json.decode_strict<List<StepSeen>>(@quinn.get("/plan").json_at("steps"))
  in_order = @model.reports.keys().sorted_by(number => (@model.depth(number), number[..]))
  expect steps.map(step => (step.report, step.discipline))
    == in_order.flat_map(number => @model.lost(@model.report(number)).map(lost => (number, lost)))

  for at, step in steps {
    report = @model.report(step.report)
    eligible = engineers.filter(engineer => @model.may_sign(report, engineer, step.discipline))
    least_busy = eligible.min_by(name => steps[..at].count(earlier => earlier.engineer == name))
    expect step.engineer == (@model.returns_to(report, step.discipline) else least_busy)
    expect step.depth == @model.depth(step.report)
    cited = report.cites.flat_map(number => @model.sources(number))
    expect not steps[at..].any(later => cited.has(later.report))
  }

  steps
}

// The model as it was at a past time, and what the server answered if it was asked then.
data Belief { as_of: Moment, model: Model, answers: List<Text>? }

test "the server agrees with the model, and never changes a past answer" with scenarios {
  set_time_limit(5m)
  seed = each(0..8)
  with_server(() => {
    quinn = admin()
    var world = World {
      rng: random.new(seed),
      quinn,
      clients: engineers.map(name => admit(quinn, name))
        + managers.map(name => admit(quinn, name, "manager")),
    }

    // Émile starts with no authority.
    for engineer in engineers.filter(name => name != "Émile") {
      for discipline in disciplines {
        for family in families {
          world.record(Ruling {
            is_grant: true,
            engineer,
            discipline,
            family,
            from: 1,
            last: last_day,
          })
        }
      }
    }

    world.register()

    var beliefs = List<Belief>()
    for _ in 0..100 {
      world.take_random_step()
      _ = checked_answers(quinn, world.model, none)
      _ = world.checked_plan()

      // Asking about a moment closes it to new records, so leave some unasked until the end.
      as_of = Moment.from_ms(checkpoint().at)
      is_asked = world.rng.below(2) == 0
      answers: List<Text>? = if is_asked {
        checked_answers(quinn, world.model, as_of)
      } else {
        none
      }

      beliefs.push(Belief { as_of, model: world.model, answers })
      move_clock(1s)
    }

    // Following the plan leaves only the steps that nobody could take.
    steps = world.checked_plan()
    for step in steps {
      signer = step.engineer else continue
      world.add_signature(step.report, Signed {
        signer,
        discipline: step.discipline,
        day: world.model.today,
        is_on_paper: false,
        recorded_by: signer,
      })
    }

    expect world.checked_plan() == steps.filter(step => step.engineer is none)
    for belief in beliefs {
      answers = checked_answers(quinn, belief.model, belief.as_of)
      if belief.answers is some(earlier) { expect answers == earlier }
      for later in world.model.reports.keys()
          .filter(number => not belief.model.reports.has(number)) {
        expect quinn.get("/reports/{later}?as_of={belief.as_of}").status() == 404
        expect quinn.get("/reports/{later}/corrections?as_of={belief.as_of}").status() == 404
      }
    }
  })
}
