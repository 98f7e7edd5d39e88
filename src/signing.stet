// The routes that record signatures.
import error
import json { Json }
import time { Timestamp }
import server/http { Created, Reply, Request, Response }
import server/saved_state { Tx }
import server/verbs { Verbs }
import ./access { Insider, Manager }
import ./authority { Code }
import ./knowledge { Knowledge }
import ./state { database }
import ./support { Report, ReportNumber, Signature }

pub fn add_routes(edit router: http.Router<Text>) {
  router.write("POST /reports/:number/signatures", sign)
  router.write("POST /reports/:number/paper-signatures", record_paper)
}

// How far past the machine's time a signature may be dated.
const max_lead = 5m

// `tx.now` alone won't do, since it stands still if the clock is set back by a minute or less.
fn machine_time(tx: Tx) -> Moment { min(Clock.now(), tx.now) }

data NewSignature is Json { discipline: Code }

// The signer can't choose the time, or they could date it before a withdrawal.
fn sign(insider: Insider, request: Request, number: ReportNumber, new: NewSignature) -> Response {
  database.write(request, insider.caller, (state, tx) => {
    (signer, now) = (access.signed_in_name(tx), state.advance_clock(tx.now))
    signature = Signature {
      signer,
      discipline: new.discipline,
      signed_at: now,
      recorded_by: signer,
      recorded_at: now,
    }

    known = Knowledge(state)
    scope = report_to_sign(known, number, signature).scope(new.discipline)
    history = known.history(signer)
    if not authority.is_authorized(history, scope, now) {
      fail error.forbidden("you have no authority to sign that", code: "no_authority")
    }

    if earlier_times(known, number, signature)
        .any(at => authority.is_authorized(history, scope, at)) {
      fail error.conflict("your earlier signature is still valid", code: "already_signed")
    }

    require_clocks_agree(now, machine_time(tx))
    state.signatures.insert((number, tx.new_id()), signature)
    Created(signature).respond()
  })
}

// There's no telling which clock is right, and a false date is worse than a delay.
fn require_clocks_agree(by_records: Moment, by_machine: Moment) {
  if by_records > by_machine + max_lead {
    refusal = error.unavailable(
      "signing has to wait: the records' clock says {by_records}, and the machine's {by_machine}",
      code: "clock_ahead",
    )
    fail error.with_public_reason(refusal)
  }
}

data PaperSignature is Json { signer: Text, discipline: Code, signed_at: Timestamp }

// This records something that has already happened, so it doesn't ask for authority. If the signer
// had none, the signature shows as unsupported.
fn record_paper(
  manager: Manager,
  request: Request,
  number: ReportNumber,
  paper: PaperSignature,
) -> Response {
  signed_at = paper.signed_at.moment()
  database.write(request, manager, (state, tx) => {
    signer = access.person(tx.members, paper.signer).name
    access.require_other_manager(tx, [signer])
    now = state.advance_clock(tx.now)
    latest = min(now, machine_time(tx) + max_lead)
    error.check(signed_at <= latest, "signed_at must be in the past", code: "not_past")
    signature = Signature {
      signer,
      discipline: paper.discipline,
      signed_at,
      recorded_by: access.signed_in_name(tx),
      recorded_at: now,
    }

    known = Knowledge(state)
    report = report_to_sign(known, number, signature)
    if earlier_times(known, number, signature).has(signed_at) {
      fail error.conflict("that signature is already recorded", code: "already_signed")
    }

    // This comes last, since it sends them to another manager, who'd get any other refusal too.
    access.require_other_manager(tx, report.authors)
    state.signatures.insert((number, tx.new_id()), signature)
    Created(signature).respond()
  })
}

// Fails unless the report exists and can take this signature.
fn report_to_sign(known: Knowledge, number: Str, signature: Signature) -> Report {
  report = error.found(known.report(number))
  if report.authors.has(signature.signer) {
    fail error.forbidden("nobody may approve a report that they wrote", code: "own_report")
  }

  if not report.disciplines.has(signature.discipline) {
    fail error.conflict("the report doesn't require that discipline", code: "not_required")
  }

  report
}

// When the same person has signed this report for the same discipline before.
fn earlier_times(known: Knowledge, number: Str, signature: Signature) -> List<Moment> {
  known.signatures(number)
    .filter(
      earlier => earlier.signer == signature.signer and earlier.discipline == signature.discipline
    )
    .map(earlier => earlier.signed_at)
}
