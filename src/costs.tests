// The time and memory that answers take. These tests fill a State themselves, since it takes a
// minute to send a server so many records.
import tasks
import ./audit { findings_of, steps_of }
import ./authority { Code, Decision, Scope }
import ./corrections { Correction }
import ./knowledge { Knowledge }
import ./samples { new_year, today }
import ./state { empty, State }
import ./support { Report, Signature }

fn yearly_grant(scope: Scope, year: Int) -> Decision {
  Decision {
    ..samples.decision(),
    discipline: scope.discipline,
    part_family: scope.part_family,
    from: new_year(year),
    until: new_year(year + 1),
  }
}

fn State.add_decision(edit self, engineer: Str, take decision: Decision) {
  @decisions.insert((engineer, @decisions.size().zero_pad(9)), decision)
}

// Adds a report that `signer` signed for each of its disciplines, before anyone had authority.
fn State.add_unsupported(edit self, number: Str, family: Code, needs: List<Code>, signer: Str) {
  @reports.insert(number, Report { ..samples.report(), part_family: family, disciplines: needs })
  for discipline in needs {
    signature = Signature { ..samples.signature(), signer, discipline, signed_at: new_year(1990) }
    @signatures.insert((number, discipline), signature)
  }
}

test "the plan is quick for 2,000 families, however often their grants have been renewed" {
  set_time_limit(5m)
  (block, first_year) = each((100, 2018), (300, 2021))
  needs: List<Code> = ["stress", "fatigue", "fire", "thermal"]
  engineers = List.filled_by(300, i => "e{i.zero_pad(3)}")
  var state = empty()
  for i, engineer in engineers {
    for year in first_year..=2027 {
      for offset in 0..block {
        part_family: Code = "f{(i / 4 * 2_000 / 75 + offset) % 2_000}"
        scope = Scope { discipline: needs[i % 4], part_family }
        state.add_decision(engineer, yearly_grant(scope, year))
      }
    }
  }

  for family in 0..2_000 {
    state.add_unsupported("TR-{family}", "f{family}", needs, "cy")
  }

  limits = tasks.Limits { cpu: :total(10s), memory: 1 << 30 }
  steps = tasks.isolated(limits: limits, () => steps_of(state, engineers, today))
  expect steps.size == 8_000 and steps.all(step => step.engineer is not none)
}

// Grants are never removed, so an answer that went through an engineer's whole history for each
// scope or signature would one day be out of reach.
test "an answer's time grows with the records and not with their square, whatever they're about" {
  set_time_limit(5m)
  (is_by_family, is_withdrawn) = (each(true, false), each(false, true))
  count = 5_000
  var state = empty()
  for i in 0..count {
    code: Code = "c{i}"
    scope = if is_by_family {
      Scope { discipline: "stress", part_family: code }
    } else {
      Scope { discipline: code, part_family: "wing" }
    }

    state.add_decision("ann", yearly_grant(scope, 2027))
    state.add_unsupported("TR-{i}", scope.part_family, [scope.discipline], "ann")
    if is_withdrawn {
      state.add_decision("ann", Decision {
        ..yearly_grant(scope, 2026),
        kind: :withdrawal,
        discipline: if is_by_family { none } else { code },
        part_family: if is_by_family { code } else { none },
      })
    }
  }

  question = each("plan", "lookback", "authority")
  found = tasks.isolated(limits: tasks.Limits { cpu: :total(200ms) }, () => match question {
    "plan" => steps_of(state, ["ann"], today).count(step => step.engineer == "ann")
    "lookback" => findings_of(state).size
    else => authority.held_scopes(Knowledge(state).history("ann"), today).size
  })

  expect found == count
}

test "the plan and the lookback don't hold the reasons for everyone's grants" {
  engineers = List.filled_by(100, i => "e{i}")
  scope = Scope { discipline: "stress", part_family: "wing" }
  var state = empty()
  for engineer in engineers {
    state.add_unsupported(engineer, "wing", ["stress"], engineer)
    for year in 1998..=2027 {
      state.add_decision(engineer, Decision {
        ..yearly_grant(scope, year),
        reason: "r".repeat(2_000),
      })
    }
  }

  // The reasons come to 6 MB.
  is_plan = each(true, false)
  found = tasks.isolated(limits: tasks.Limits { memory: 1 << 20 }, () => if is_plan {
    steps_of(state, engineers, today).size
  } else {
    findings_of(state).size
  })

  expect found == engineers.size
}

// Adds a record to every table, all under the same engineer and report where that's possible.
fn add_records(edit state: State, id: Str, machine_time: Moment) {
  recorded_at = state.advance_clock(machine_time)
  recorded_by = "m".repeat(4_000)
  state.decisions.insert(("ann", id), Decision { ..samples.decision(), recorded_by, recorded_at })
  state.reports.insert("TR-{id}", Report { ..samples.report(), recorded_by, recorded_at })
  state.signatures.insert(("TR-0", id), Signature {
    ..samples.signature(),
    recorded_by,
    recorded_at,
  })

  state.corrections.insert(("TR-0", id), Correction {
    ..samples.correction(),
    recorded_by,
    recorded_at,
  })
}

// Otherwise a question that was once answered would one day be refused, which no proof would
// notice.
test "reading the past takes no memory for the records that came later" {
  var state = empty()
  add_records(edit state, "0", today)
  for id in 1..=2_000 { add_records(edit state, "{id}", today + 1ms) }

  fetch = each("history", "signatures", "corrections", "page", "one report", "all reports")
  found = tasks.isolated(limits: tasks.Limits { memory: 1 << 20 }, () => {
    past = Knowledge(state, today)
    match fetch {
      "history" => past.history("ann").size
      "signatures" => past.signatures("TR-0").size
      "corrections" => past.corrections("TR-0").size
      "page" => past.page_of_reports("", 200).items.size
      "one report" => past.assessment("TR-0")?.verdicts.size else 0
      else => past.assess_all().assessments.size
    }
  })

  expect found == 1
}
