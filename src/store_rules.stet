// The rules that `State.rules` lists, in the same order. Each compares the state before a change
// with the state after it. They check the routes, so no route may share them.
//
// They're inline so that each `proved require` is proved of the routes, and not of any two states.
part of state

inline fn no_record_is_edited_or_removed(before: State, after: State, edit tx: Tx) {
  // A new table won't compile until it's listed here, and in `all_new_stamps`.
  State { decisions, reports, signatures, corrections, clock: _ } = after
  holds = decisions.all_old_rows(before.decisions, _ => false)
    and reports.all_old_rows(before.reports, _ => false)
    and signatures.all_old_rows(before.signatures, _ => false)
    and corrections.all_old_rows(before.corrections, _ => false)
  kept = tx.keeps_rule("no record is edited or removed", holds)
  proved require kept
}

inline fn nothing_is_recorded_in_the_past(before: State, after: State, edit tx: Tx) {
  holds = after.clock >= before.clock and all_new_stamps(before, after, at => at == after.clock)
  kept = tx.keeps_rule("nothing is recorded in the past", holds)
  proved require kept
}

// The other rules take the clock to be now. Settling the present puts it a millisecond ahead.
inline fn records_keep_the_machines_time(before: State, after: State, edit tx: Tx) {
  holds = after.clock <= max(before.clock, tx.now + 1ms)
    and all_new_stamps(before, after, at => at >= tx.now)
  kept = tx.keeps_rule("the records keep the machine's time", holds)
  proved require kept
}

fn all_new_stamps(before: State, after: State, is_allowed: pure fn(Moment) -> Bool) -> Bool {
  State { decisions, reports, signatures, corrections, clock: _ } = after
  decisions.all_new_values(before.decisions, it => it.recorded_at, is_allowed)
    and reports.all_new_values(before.reports, it => it.recorded_at, is_allowed)
    and signatures.all_new_values(before.signatures, it => it.recorded_at, is_allowed)
    and corrections.all_new_values(before.corrections, it => it.recorded_at, is_allowed)
}

inline fn authority_is_decided_by_another_manager(before: State, after: State, edit tx: Tx) {
  holds = after.decisions.all_changes(before.decisions, ((engineer, _), _, decision) => {
    caller = access.caller_name(tx)
    is_by_manager(tx) and caller != engineer and decision?.recorded_by == caller
  })

  kept = tx.keeps_rule("authority is decided by a manager, and never their own", holds)
  proved require kept
}

fn is_by_manager(tx: Tx) -> Bool { tx.role >= access.manager_rank }

inline fn new_reports_cite_earlier_ones(before: State, after: State, edit tx: Tx) {
  holds = after.reports.all_changes(before.reports, (_, _, row) => {
    row is some(report) and report.cites.all(number => before.reports.has(number))
  })

  kept = tx.keeps_rule("a report comes after those that it cites", holds)
  proved require kept
}

inline fn signatures_are_not_postdated(before: State, after: State, edit tx: Tx) {
  holds =
    after.signatures.all_new_values(before.signatures, it => it.signed_at, at => at <= tx.now + 5m)
  kept = tx.keeps_rule("no signature is dated over five minutes ahead", holds)
  proved require kept
}

inline fn signatures_come_from_their_signer_or_a_manager(before: State, after: State, edit tx: Tx) {
  holds = after.signatures.all_changes(before.signatures, (_, _, row) => {
    caller = access.caller_name(tx)
    row is some(signature)
      and caller == signature.recorded_by
      and if caller == signature.signer {
        signature.signed_at == after.clock
      } else {
        is_by_manager(tx)
      }
  })

  kept = tx.keeps_rule("a signature is made now by its signer, or recorded by a manager", holds)
  proved require kept
}

inline fn signatures_never_come_from_an_author(before: State, after: State, edit tx: Tx) {
  holds = after.signatures.all_changes(before.signatures, ((number, _), _, row) => {
    row is some(signature)
      and Knowledge(after).report(number) is some(report)
      and not report.authors.has(signature.signer)
      and not report.authors.has(signature.recorded_by)
  })

  kept = tx.keeps_rule("no author makes or records a signature on their report", holds)
  proved require kept
}

// A paper signature has already been made, so it's recorded even without authority.
inline fn signatures_made_now_have_authority(before: State, after: State, edit tx: Tx) {
  holds = after.signatures.all_changes(before.signatures, ((number, _), _, row) => {
    signature = row else return false
    if access.caller_name(tx) != signature.signer { return true }
    history = tables.values_under(after.decisions, signature.signer, _ => true)
    Knowledge(after).report(number) is some(report)
      and authority.is_authorized(history, report.scope(signature.discipline), after.clock)
  })

  kept = tx.keeps_rule("whoever signs now has authority now", holds)
  proved require kept
}

inline fn corrections_come_from_an_impartial_manager(before: State, after: State, edit tx: Tx) {
  holds = after.corrections.all_changes(before.corrections, ((number, _), _, row) => {
    correction = row else return false
    known = Knowledge(before)
    is_by_manager(tx)
      and access.caller_name(tx) == correction.recorded_by
      and known.report(number) is some(report)
      and not report.authors.has(correction.recorded_by)
      and known.signatures(number).all(signature => signature.signer != correction.recorded_by)
  })

  kept = tx.keeps_rule("a report is corrected by a manager who didn't write or sign it", holds)
  proved require kept
}

inline fn corrections_void_only_paper_signatures(before: State, after: State, edit tx: Tx) {
  holds = after.corrections.all_changes(before.corrections, ((number, _), _, row) => {
    if row?.change is not some(:void(id, signature)) { return true }
    before.signatures.get((number, id)) == signature and signature.recorded_by != signature.signer
  })

  kept = tx.keeps_rule("only a paper signature is voided", holds)
  proved require kept
}

// A new report can't close a cycle, since nothing cites it yet.
inline fn corrections_make_no_cycle(before: State, after: State, edit tx: Tx) {
  holds = after.corrections.all_changes(before.corrections, ((number, _), _, row) => {
    cites = row?.new_citations() else return true
    cites.all(cited => before.reports.has(cited)) and not Knowledge(after).rests_on_itself(number)
  })

  kept = tx.keeps_rule("corrected citations are registered, and make no cycle", holds)
  proved require kept
}

// This one is only checked, since a proof can't tell which roles a change has set.
fn outsiders_lose_their_sessions(edit tx: Tx) {
  holds = tx.members.new_roles().all(it => {
    it.role >= access.engineer_rank or not tx.members.has_session(it.id)
  })

  tx.guard_rule("whoever is made an outsider has no session left", holds)
}
