// The routes that correct a report or a paper signature.
import error
import json { Json }
import time { Timestamp }
import server/http { Created, Reply, Request, Response }
import server/saved_state { Tx }
import server/verbs { Verbs }
import ./access { Manager }
import ./authority { Code, Reason }
import ./corrections { Change, Correction }
import ./knowledge { Knowledge }
import ./reports
import ./state { database, State }
import ./support { Report, ReportNumber }

pub fn add_routes(edit router: http.Router<Text>) {
  router.write("POST /reports/:number/voids", void)
}

data NewVoid is Json { signer: Text, discipline: Code, signed_at: Timestamp, reason: Reason }

fn void(manager: Manager, request: Request, number: ReportNumber, new: NewVoid) -> Response {
  signed_at = new.signed_at.moment()
  database.write(request, manager, (state, tx) => {
    known = Knowledge(state)
    _ = report_to_correct(known, tx, number)
    signer = tx.members.by_name(new.signer)?.name
    (id, signature) = known.find_signature(number, it => {
      it.signer == signer and it.discipline == new.discipline and it.signed_at == signed_at
    }) else fail error.new(404, "no such signature stands", code: "no_such_signature")

    if not signature.is_on_paper() {
      fail error.conflict("its signer made that signature here", code: "not_paper")
    }

    record(edit state, edit tx, number, :void(id, signature), new.reason)
    Created(error.found(reports.describe(state, number))).respond()
  })
}

// Fails unless the report exists, and the caller is a manager who neither wrote nor signed it.
fn report_to_correct(known: Knowledge, tx: Tx, number: Str) -> Report {
  report = error.found(known.report(number))
  signers = known.signatures(number).map(signature => signature.signer)
  access.require_other_manager(tx, report.authors + signers)
  report
}

fn record(edit state: State, edit tx: Tx, number: Str, take change: Change, reason: Reason) {
  correction = Correction {
    change,
    reason,
    recorded_by: access.signed_in_name(tx),
    recorded_at: state.advance_clock(tx.now),
  }

  state.corrections.insert((number, tx.new_id()), correction)
}
