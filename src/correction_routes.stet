// The routes that correct a report or a paper signature, and show what was corrected.
import error
import json { Json }
import time { Timestamp }
import server/http { Created, Reply, Request, Response }
import server/saved_state { Tx }
import server/verbs { Verbs }
import ./access { Insider, Manager }
import ./as_of_query { AsOfQuery }
import ./authority { Code, Reason }
import ./budgets
import ./corrections { Change, Correction, Details }
import ./knowledge { Knowledge }
import ./record_lemmas
import ./records
import ./reports { Authors, Citations, Disciplines }
import ./state { database, State }
import ./support { Report, ReportNumber, Signature, Title }

pub fn add_routes(edit router: http.Router<Text>) {
  router.write("POST /reports/:number/voids", void)

  // Looking for a cycle may read every report, and the list has no pages.
  router.with(budgets.whole_archive, group => {
    group.write("POST /reports/:number/corrections", correct_details)

    // This is a write, since settling an `as_of` may move the records' clock.
    group.write("GET /reports/:number/corrections", list)
  })
}

data NewVoid is Json { signer: Text, discipline: Code, signed_at: Timestamp, reason: Reason }

fn void(manager: Manager, request: Request, number: ReportNumber, new: NewVoid) -> Response {
  signed_at = new.signed_at.moment()
  database.write(request, manager, (state, tx) => {
    known = Knowledge(state)
    _ = report_to_correct(known, tx, number)
    signer = tx.members.by_name(new.signer)?.name
    (id, signature) = known.find_signature(number, it => {
      it.signer == signer and it.discipline == new.discipline and it.signed_at == signed_at
    }) else fail error.new(404, "no such signature stands", code: "no_such_signature")

    if not signature.is_on_paper() {
      fail error.conflict("its signer made that signature here", code: "not_paper")
    }

    record(edit state, edit tx, number, :void(id, signature), new.reason)
    Created(error.found(reports.describe(state, number))).respond()
  })
}

data NewDetails {
  reason: Reason,
  title: Title?,
  part_family: Code?,
  disciplines: Disciplines?,
  authors: Authors?,
  cites: Citations?,
}

// A null is refused, as it is in registering, since its sender may have meant to clear the field.
NewDetails is Json { null_is_none = false }

fn correct_details(
  manager: Manager,
  request: Request,
  number: ReportNumber,
  new: NewDetails,
) -> Response {
  if new is NewDetails {
    title: none,
    part_family: none,
    disciplines: none,
    authors: none,
    cites: none,
    ..,
  } {
    fail error.bad_request("a correction needs a field to correct", code: "empty_correction")
  }

  database.write(request, manager, (state, tx) => {
    report = report_to_correct(Knowledge(state), tx, number)
    after = Details {
      title: new.title,
      part_family: new.part_family,
      disciplines: new.disciplines.map(codes => Set.of(codes).keys()),
      authors: new.authors.map(names => access.account_names(tx.members, names)),
      cites: new.cites.map(numbers => reports.registered(state, numbers)),
    }

    record(edit state, edit tx, number, Change.to(after, report), new.reason)
    if new.cites is not none and Knowledge(state).rests_on_itself(number) {
      fail error.conflict("the report would rest on itself", code: "citation_cycle")
    }

    Created(error.found(reports.describe(state, number))).respond()
  })
}

// Fails unless the report exists, and the caller is a manager who neither wrote nor signed it.
fn report_to_correct(known: Knowledge, tx: Tx, number: Str) -> Report {
  report = error.found(known.report(number))
  signers = known.signatures(number).map(signature => signature.signer)
  access.require_other_manager(tx, report.authors + signers)
  report
}

fn record(edit state: State, edit tx: Tx, number: Str, take change: Change, reason: Reason) {
  correction = Correction {
    change,
    reason,
    recorded_by: access.signed_in_name(tx),
    recorded_at: state.advance_clock(tx.now),
  }

  state.corrections.insert((number, tx.new_id()), correction)
}

type Kind = void | details

data CorrectionReply is Json {
  kind: Kind,
  reason: Reason,
  recorded_by: Text,
  recorded_at: Moment,
  signature: Signature? = none,
  before: Details? = none,
  after: Details? = none,
}

fn CorrectionReply.of(correction: Correction) -> CorrectionReply {
  Correction { change, reason, recorded_by, recorded_at } = correction
  match change {
    :void(_, signature) => CorrectionReply {
      kind: :void,
      reason,
      recorded_by,
      recorded_at,
      signature,
    }
    :details(before, after) => CorrectionReply {
      kind: :details,
      reason,
      recorded_by,
      recorded_at,
      before: before.value,
      after: after.value,
    }
  }
}

data CorrectionsReply is Json { corrections: List<CorrectionReply> }

fn list(insider: Insider, request: Request, number: ReportNumber, asked: AsOfQuery) -> Response {
  as_of = asked.settle(insider)
  database.read(
    request,
    state => http.json_of(200, error.found(corrections_of(state, number, as_of))),
  )
}

// Returns none if the report wasn't known.
fn corrections_of(state: State, number: Str, as_of: Moment?) -> CorrectionsReply? {
  spec made = records.made_by(state, as_of)
  claim (result is none) == every row in made.reports { row.0 != number }
  claim if result is some(reply) {
    reply.corrections == made.corrections_to(number).map(it => CorrectionReply.of(it))
  }

  known = Knowledge(state, as_of)
  _ = try known.report(number)
  CorrectionsReply { corrections: known.corrections(number).map(CorrectionReply.of) }
}

pub proof fn past_corrections_stand(earlier: State, later: State, number: Str, as_of: Moment) {
  require earlier.is_settled(as_of), later.follows(earlier)
  claim if corrections_of(earlier, number, as_of) returns first
      and corrections_of(later, number, as_of) returns second {
    first == second
  }

  record_lemmas.past_is_fixed(earlier, later, as_of)
}
