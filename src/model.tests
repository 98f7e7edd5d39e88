// Compares the whole server with a slow model, over random histories. The model is written from the
// spec and calls none of the server's code. It doesn't weigh one decision against another, but
// marks each day on a calendar.
import json
import random { Rng }
import server/scenarios { TestClient, checkpoint, move_clock, power_loss, start }
import ./scene { admin, admit, sign, sign_on_paper, with_server }

const engineers: List<Text> = ["ann", "bo", "cy", "di"]
const disciplines: List<Text> = ["stress", "fatigue"]
const families: List<Text> = ["wing", "gear"]

// Days count from 0. The server starts on `first_day`, and `last_day` stands for all later time
// too.
const first_day = 4
const last_day = 8

fn date(day: Int) -> Text {
  if day < first_day { "2027-02-{29 + day - first_day}" } else { "2027-03-0{1 + day - first_day}" }
}

fn midnight(day: Int) -> Text { "{date(day)}T00:00:00.000Z" }

// A discipline or a family that's none means all of them. The period includes its `last` day.
data Ruling {
  is_grant: Bool,
  engineer: Text,
  discipline: Text?,
  family: Text?,
  from: Int,
  last: Int,
}

fn Ruling.scopes(self) -> List<(Text, Text)> {
  disciplines.filter(it => @discipline is none or @discipline == it).flat_map(discipline => {
    families.filter(it => @family is none or @family == it).map(family => (discipline, family))
  })
}

data Signed { signer: Text, discipline: Text, day: Int, is_on_paper: Bool }

data Paper {
  family: Text,
  needs: List<Text>,
  authors: List<Text>,
  cites: List<Text>,
  signatures: List<Signed> = [],
}

data Model {
  today: Int = first_day,
  staff: List<Text> = engineers,                   // Those who haven't left.
  calendar: Set<(Text, Text, Text, Int)> = Set(),  // Engineer, discipline, family and day.
  ever_granted: Set<(Text, Text, Text)> = Set(),
  papers: Map<Text, Paper> = Map(),
}

// Returns false if the ruling should be refused.
fn Model.apply(edit self, ruling: Ruling) -> Bool {
  var is_accepted = false
  for (discipline, family) in ruling.scopes() {
    if ruling.is_grant { @ever_granted.add((ruling.engineer, discipline, family)) }
    if @ever_granted.has((ruling.engineer, discipline, family)) { is_accepted = true }
    for day in ruling.from..=ruling.last {
      entry: (Text, Text, Text, Int) = (ruling.engineer, discipline, family, day)
      if ruling.is_grant { @calendar.add(entry) } else { @calendar.retain(other => other != entry) }
    }
  }

  is_accepted
}

fn Model.counts(self, paper: Paper, signed: Signed) -> Bool {
  @calendar.has((signed.signer, signed.discipline, paper.family, signed.day))
}

fn Model.is_covered(self, paper: Paper, discipline: Str) -> Bool {
  paper.signatures.any(signed => signed.discipline == discipline and @counts(paper, signed))
}

fn Model.lost(self, paper: Paper) -> List<Text> {
  paper.needs.filter(
    need => paper.signatures.any(signed => signed.discipline == need)
      and not @is_covered(paper, need)
  )
}

fn Model.status(self, paper: Paper) -> Text {
  if paper.needs.all(need => @is_covered(paper, need)) { return "supported" }
  if @lost(paper).is_empty() { "awaiting_signatures" } else { "unsupported" }
}

fn Model.paper(self, number: Str) -> Paper { @papers.get(number) else panic("no such report") }

// A report, and all that it cites directly or through others.
fn Model.sources(self, number: Str) -> List<Text> {
  var found = @paper(number).cites.flat_map(cited => @sources(cited))
  found.push(number)
  found
}

fn Model.may_sign(self, paper: Paper, engineer: Str, discipline: Str) -> Bool {
  @staff.has(engineer)
    and not paper.authors.has(engineer)
    and @calendar.has((engineer, discipline, paper.family, @today))
}

fn Model.accepts(self, paper: Paper, signed: Signed) -> Bool {
  Signed { signer, discipline, .. } = signed
  if signed.is_on_paper {
    return not paper.authors.has(signer) and not paper.signatures.has(signed)
  }

  @may_sign(paper, signer, discipline) and not paper.signatures.any(earlier => {
    earlier.signer == signer and earlier.discipline == discipline and @counts(paper, earlier)
  })
}

// The server's clients, and the model that's kept in step with it.
data World { rng: Rng, quinn: TestClient, clients: List<TestClient>, model: Model = Model {} }

fn World.pick(edit self, choices: [Text]) -> Text { choices[@rng.below(choices.size)] }

fn World.decide(edit self) {
  is_grant = @rng.below(2) == 0
  from = @rng.below(last_day + 1)
  @record(Ruling {
    is_grant,
    engineer: @pick(engineers),
    discipline: if is_grant or @rng.below(2) == 0 { @pick(disciplines) } else { none },
    family: if is_grant or @rng.below(2) == 0 { @pick(families) } else { none },
    from,
    last: from + @rng.below(last_day - from + 1),
  })
}

fn World.record(edit self, ruling: Ruling) {
  var body = json.object().put("reason", "audit").put("from", midnight(ruling.from))
  if ruling.discipline is some(only) { body = body.put("discipline", only) }
  if ruling.family is some(only) { body = body.put("part_family", only) }
  if ruling.last < last_day { body = body.put("until", midnight(ruling.last + 1)) }
  kind = if ruling.is_grant { "grant" } else { "withdrawal" }
  reply = @quinn.post("/people/{ruling.engineer}/{kind}s", body.finish())
  is_accepted = @model.apply(ruling)
  expect reply.status() == if is_accepted { 201 } else { 409 }
}

fn World.leave_or_return(edit self) {
  engineer = @pick(engineers)
  is_leaving = @model.staff.has(engineer)
  role = if is_leaving { "outsider" } else { "engineer" }
  expect scene.set_role(@quinn, engineer, role).status() == 200
  if is_leaving {
    @model.staff.retain(name => name != engineer)
  } else {
    @model.staff.push(engineer)
  }
}

fn World.register(edit self) {
  // The random part keeps the numbers' order apart from the citations'.
  number = "TR-{@rng.below(10)}-{@model.papers.size}"
  needs: List<Text> = if @rng.below(2) == 0 { disciplines } else { [@pick(disciplines)] }
  cites = @model.papers.keys().filter(_ => @rng.below(3) == 0)
  var authors: List<Text> = [@pick(engineers)]
  if @rng.below(2) == 0 { authors.push_unique(@pick(engineers)) }
  paper = Paper { family: @pick(families), needs, authors, cites }
  body = json.object()
    .put("number", number)
    .put("title", "Load test")
    .put("part_family", paper.family)
    .put("disciplines", needs)
    .put("authors", authors)
    .put("cites", cites)
    .finish()
  expect @quinn.post("/reports", body).status() == 201
  @model.papers[number] = paper
}

fn World.add_signature(edit self, number: Str, signed: Signed) {
  paper = @model.paper(number)
  reply = if signed.is_on_paper {
    sign_on_paper(@quinn, signed.signer, number, signed.discipline, date(signed.day))
  } else {
    client = @clients.first_where(it => it.name == signed.signer) else panic("no such engineer")
    sign(client, number, signed.discipline)
  }

  is_accepted = @model.accepts(paper, signed)
  expect if is_accepted { reply.status() == 201 } else { reply.status() is 403 | 409 }
  if is_accepted {
    @model.papers[number] = Paper { ..paper, signatures: paper.signatures + [signed] }
  }
}

fn World.take_random_step(edit self) {
  match @rng.below(24) {
    0 => {
      power_loss()
      start([])
    }
    1..=2 => @leave_or_return()
    3..=4 if @model.today < last_day => {
      move_clock(24h)
      @model.today += 1
    }
    5..=7 => @register()
    8..=13 => @decide()
    else => {
      number = @pick(@model.papers.keys())
      discipline = @pick(@model.paper(number).needs)
      is_on_paper = @rng.below(3) != 0
      day = if is_on_paper { @rng.below(@model.today + 1) } else { @model.today }
      @add_signature(number, Signed { signer: @pick(engineers), discipline, day, is_on_paper })
    }
  }
}

data SignatureSeen is json.Json { signer: Text }

data FindingSeen is json.Json {
  report: Text,
  unsupported_signatures: List<SignatureSeen>,
  affected_citations: List<Text>,
}

data ReportSeen is json.Json { number: Text, status: Text }
data StepSeen is json.Json { report: Text, discipline: Text, engineer: Text? }

fn World.check_statuses(self) {
  seen = json.decode<List<ReportSeen>>(@quinn.get("/reports").json_at("reports"))
  expected =
    @model.papers.map((number, paper) => ReportSeen { number, status: @model.status(paper) })
  expect seen == expected.sorted_by(report => report.number[..])
}

fn World.check_lookback(self) {
  seen = json.decode<List<FindingSeen>>(@quinn.get("/lookback").json_at("findings"))
  for number, paper in @model.papers {
    invalid = paper.signatures.filter(signed => not @model.counts(paper, signed))
    affected_citations = paper.cites.filter(cited => {
      @model.sources(cited).any(source => @model.status(@model.paper(source)) == "unsupported")
    })

    found = seen.filter(finding => finding.report == number)
    if invalid.is_empty() and affected_citations.is_empty() {
      expect found == []
    } else {
      unsupported_signatures = invalid.map(signed => SignatureSeen { signer: signed.signer })
      expect found == [FindingSeen { report: number, unsupported_signatures, affected_citations }]
    }
  }
}

fn World.checked_plan(self) -> List<StepSeen> {
  steps = json.decode<List<StepSeen>>(@quinn.get("/plan").json_at("steps"))
  for number, paper in @model.papers {
    expect steps.filter(step => step.report == number).map(step => step.discipline)
      == @model.lost(paper)
  }

  for at, step in steps {
    paper = @model.paper(step.report)
    eligible = engineers.filter(engineer => @model.may_sign(paper, engineer, step.discipline))
    least_busy = eligible.min_by(name => steps[..at].count(earlier => earlier.engineer == name))
    expect step.engineer == least_busy
    cited = paper.cites.flat_map(number => @model.sources(number))
    expect not steps[at..].any(later => cited.has(later.report))
  }

  steps
}

test "the server agrees with the model, and never changes a past answer" with scenarios {
  set_time_limit(5m)
  seed = each(0..8)
  with_server(() => {
    quinn = admin()
    var world = World {
      rng: random.new(seed),
      quinn,
      clients: engineers.map(name => admit(quinn, name)),
    }

    // Di starts with no authority.
    for engineer in engineers.filter(name => name != "di") {
      for discipline in disciplines {
        for family in families {
          world.record(Ruling {
            is_grant: true,
            engineer,
            discipline,
            family,
            from: 1,
            last: last_day,
          })
        }
      }
    }

    world.register()

    // Each question about the past, a field of its answer, and what that was at the time.
    var beliefs = List<(Text, Text, Text)>()
    for _ in 0..75 {
      world.take_random_step()
      world.check_statuses()
      world.check_lookback()
      _ = world.checked_plan()
      as_of = Moment.from_ms(checkpoint().at)
      for (path, field) in [
        ("/lookback", "findings"),
        ("/reports", "reports"),
        ("/people/ann/authority", "holds"),
      ] {
        beliefs.push(("{path}?as_of={as_of}", field, quinn.get(path).json_at(field)))
      }

      move_clock(1s)
    }

    // Following the plan leaves only the steps that nobody could take.
    steps = world.checked_plan()
    for step in steps {
      signer = step.engineer else continue
      world.add_signature(step.report, Signed {
        signer,
        discipline: step.discipline,
        day: world.model.today,
        is_on_paper: false,
      })
    }

    expect world.checked_plan() == steps.filter(step => step.engineer is none)
    for (question, field, believed) in beliefs {
      expect quinn.get(question).json_at(field) == believed
    }
  })
}
