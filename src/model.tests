// Compares the whole server with a slow model, over random histories. The model is written from the
// spec and calls none of the server's code. It keeps no decisions, but marks each month on a
// calendar.
import json
import random { Rng }
import server/scenarios { TestClient, checkpoint, move_clock, power_loss, start }
import ./scene { admin, admit, sign, sign_on_paper, with_server }

const engineers: List<Text> = ["ann", "bo", "cy"]
const disciplines: List<Text> = ["stress", "fatigue"]
const families: List<Text> = ["wing", "gear"]

// Months are those of 2026, and this last one stands for all the time since.
const this_month = 5

fn first_day(month: Int) -> Text { "2026-0{month}-01" }

data Signed { signer: Text, discipline: Text, month: Int }

data Paper {
  family: Text,
  needs: List<Text>,
  author: Text,
  cites: List<Text>,
  signatures: List<Signed> = [],
}

data Model {
  calendar: Set<(Text, Text, Text, Int)> = Set(),  // Engineer, discipline, family and month.
  papers: Map<Text, Paper> = Map(),
}

fn Model.counts(self, paper: Paper, signed: Signed) -> Bool {
  @calendar.has((signed.signer, signed.discipline, paper.family, signed.month))
}

fn Model.is_covered(self, paper: Paper, discipline: Str) -> Bool {
  paper.signatures.any(signed => signed.discipline == discipline and @counts(paper, signed))
}

fn Model.lost(self, paper: Paper) -> List<Text> {
  paper.needs.filter(
    need => paper.signatures.any(signed => signed.discipline == need)
      and not @is_covered(paper, need)
  )
}

fn Model.status(self, paper: Paper) -> Text {
  if paper.needs.all(need => @is_covered(paper, need)) { return "supported" }
  if @lost(paper).is_empty() { "awaiting_signatures" } else { "unsupported" }
}

fn Model.paper(self, number: Str) -> Paper { @papers.get(number) else panic("no such report") }

// A report, and all that it cites directly or through others.
fn Model.sources(self, number: Str) -> List<Text> {
  var found = @paper(number).cites.flat_map(cited => @sources(cited))
  found.push(number)
  found
}

fn Model.may_sign(self, paper: Paper, engineer: Str, discipline: Str) -> Bool {
  engineer != paper.author
    and @counts(paper, Signed { signer: engineer, discipline, month: this_month })
}

// The server's clients, and the model that's kept in step with it.
data World { rng: Rng, quinn: TestClient, clients: List<TestClient>, model: Model = Model {} }

fn World.pick(edit self, choices: [Text]) -> Text { choices[@rng.below(choices.size)] }

fn World.decide(edit self) {
  (engineer, discipline, family) = (@pick(engineers), @pick(disciplines), @pick(families))
  is_grant = @rng.below(2) == 0
  is_every_family = not is_grant and @rng.below(2) == 0
  from = 1 + @rng.below(this_month)
  last = from + @rng.below(this_month - from + 1)
  @record(is_grant, engineer, discipline, if is_every_family { none } else { family }, from, last)
}

fn World.record(
  edit self,
  is_grant: Bool,
  engineer: Str,
  discipline: Str,
  family: Text?,
  from: Int,
  last: Int,
) {
  var body = json.object()
    .put("reason", "audit")
    .put("discipline", discipline)
    .put("from", "{first_day(from)}T00:00:00Z")
  if family is some(only) { body = body.put("part_family", only) }
  if last < this_month { body = body.put("until", "{first_day(last + 1)}T00:00:00Z") }
  kind = if is_grant { "grants" } else { "withdrawals" }
  expect @quinn.post("/people/{engineer}/{kind}", body.finish()).status() == 201
  for covered in families.filter(other => family is none or family == other) {
    for month in from..=last {
      entry: (Text, Text, Text, Int) = (engineer, discipline, covered, month)
      if is_grant {
        @model.calendar.add(entry)
      } else {
        @model.calendar.retain(other => other != entry)
      }
    }
  }
}

fn World.register(edit self) {
  // The random part keeps the numbers' order apart from the citations'.
  number = "TR-{@rng.below(10)}-{@model.papers.size}"
  needs: List<Text> = if @rng.below(2) == 0 { disciplines } else { [@pick(disciplines)] }
  cites = @model.papers.keys().filter(_ => @rng.below(3) == 0)
  paper = Paper { family: @pick(families), needs, author: @pick(engineers), cites }
  authors: List<Text> = [paper.author]
  body = json.object()
    .put("number", number)
    .put("title", "Load test")
    .put("part_family", paper.family)
    .put("disciplines", needs)
    .put("authors", authors)
    .put("cites", cites)
    .finish()
  expect @quinn.post("/reports", body).status() == 201
  @model.papers[number] = paper
}

fn World.add_signature(edit self, number: Str, signed: Signed) {
  paper = @model.paper(number)
  Signed { signer, discipline, month } = signed
  (reply, is_allowed) = if month == this_month {
    client = @clients.first_where(it => it.name == signer) else panic("no such engineer")
    has_valid_signature = paper.signatures.any(earlier => {
      earlier.signer == signer
        and earlier.discipline == discipline
        and @model.counts(paper, earlier)
    })

    (
      sign(client, number, discipline),
      @model.may_sign(paper, signer, discipline) and not has_valid_signature,
    )
  } else {
    (
      sign_on_paper(@quinn, signer, number, discipline, first_day(month)),
      signer != paper.author and not paper.signatures.has(signed),
    )
  }

  expect (reply.status() == 201) == is_allowed
  if is_allowed {
    @model.papers[number] = Paper { ..paper, signatures: paper.signatures + [signed] }
  }
}

fn World.take_random_step(edit self) {
  match @rng.below(16) {
    0 => {
      power_loss()
      start([])
    }
    1..=3 => @register()
    4..=8 => @decide()
    else => {
      number = @pick(@model.papers.keys())
      discipline = @pick(@model.paper(number).needs)
      signed = Signed { signer: @pick(engineers), discipline, month: 1 + @rng.below(this_month) }
      @add_signature(number, signed)
    }
  }
}

data SignatureSeen is json.Json { signer: Text }

data FindingSeen is json.Json {
  report: Text,
  unsupported_signatures: List<SignatureSeen>,
  affected_citations: List<Text>,
}

data ReportSeen is json.Json { number: Text, status: Text }
data StepSeen is json.Json { report: Text, discipline: Text, engineer: Text? }

fn World.check_statuses(self) {
  seen = json.decode<List<ReportSeen>>(@quinn.get("/reports").json_at("reports"))
  expected =
    @model.papers.map((number, paper) => ReportSeen { number, status: @model.status(paper) })
  expect seen == expected.sorted_by(report => report.number[..])
}

fn World.check_lookback(self) {
  seen = json.decode<List<FindingSeen>>(@quinn.get("/lookback").json_at("findings"))
  for number, paper in @model.papers {
    invalid = paper.signatures.filter(signed => not @model.counts(paper, signed))
    affected_citations = paper.cites.filter(cited => {
      @model.sources(cited).any(source => @model.status(@model.paper(source)) == "unsupported")
    })

    found = seen.filter(finding => finding.report == number)
    if invalid.is_empty() and affected_citations.is_empty() {
      expect found == []
    } else {
      unsupported_signatures = invalid.map(signed => SignatureSeen { signer: signed.signer })
      expect found == [FindingSeen { report: number, unsupported_signatures, affected_citations }]
    }
  }
}

fn World.checked_plan(self) -> List<StepSeen> {
  steps = json.decode<List<StepSeen>>(@quinn.get("/plan").json_at("steps"))
  for number, paper in @model.papers {
    expect steps.filter(step => step.report == number).map(step => step.discipline)
      == @model.lost(paper)
  }

  for at, step in steps {
    paper = @model.paper(step.report)
    eligible = engineers.filter(engineer => @model.may_sign(paper, engineer, step.discipline))
    expect if step.engineer is some(name) { eligible.has(name) } else { eligible.is_empty() }
    cited = paper.cites.flat_map(number => @model.sources(number))
    expect not steps[at..].any(later => cited.has(later.report))
  }

  steps
}

test "the server agrees with the model, and never changes a past answer" with scenarios {
  set_time_limit(5m)
  seed = each(0..8)
  with_server(() => {
    quinn = admin()
    var world = World {
      rng: random.new(seed),
      quinn,
      clients: engineers.map(name => admit(quinn, name)),
    }

    for engineer in engineers {
      for discipline in disciplines {
        for family in families {
          world.record(true, engineer, discipline, family, 2, this_month)
        }
      }
    }

    world.register()

    // Each question about the past, a field of its answer, and what that was at the time.
    var beliefs = List<(Text, Text, Text)>()
    for _ in 0..50 {
      world.take_random_step()
      world.check_statuses()
      world.check_lookback()
      _ = world.checked_plan()
      as_of = Moment.from_ms(checkpoint().at)
      for (path, field) in [
        ("/lookback", "findings"),
        ("/reports", "reports"),
        ("/people/ann/authority", "holds"),
      ] {
        beliefs.push(("{path}?as_of={as_of}", field, quinn.get(path).json_at(field)))
      }

      move_clock(1s)
    }

    // Following the plan leaves only the steps that nobody could take.
    steps = world.checked_plan()
    for step in steps {
      signer = step.engineer else continue
      world.add_signature(step.report, Signed {
        signer,
        discipline: step.discipline,
        month: this_month,
      })
    }

    expect world.checked_plan() == steps.filter(step => step.engineer is none)
    for (question, field, believed) in beliefs {
      expect quinn.get(question).json_at(field) == believed
    }
  })
}
