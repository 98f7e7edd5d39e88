// The stored records, and the rules that every change to them follows.
import server/saved_state { Tx }
import server/store
import ./access
import ./authority { Decision }
import ./corrections { Correction }
import ./knowledge { Knowledge }
import ./records
import ./support { Report, Signature }
import ./tables

// People are recorded by their account's name, so an account must never be renamed or removed.
pub type State {
  // By engineer, and then in the order that they were recorded.
  pub decisions: store.Table<(Text, Text), Decision> = store.Table(),
  pub reports: store.Table<Text, Report> = store.Table(),  // By number.
  // By report, and then in the order that they were recorded.
  pub signatures: store.Table<(Text, Text), Signature> = store.Table(),
  // By report, and then in the order that they were recorded.
  pub corrections: store.Table<(Text, Text), Correction> = store.Table(),
  // No record will ever be stamped earlier than this. Unlike the machine's clock, it can't go back.
  pub readonly clock: Moment = Moment.epoch(),
}

pub State is store.Tables

pub const database = saved_state.Database<State>.new()

// The time by the records' own clock.
pub fn State.now(self, machine_time: Moment) -> Moment { max(@clock, machine_time) }

// Returns the time to stamp a new record with.
pub fn State.advance_clock(edit self, machine_time: Moment) -> Moment {
  @clock = @now(machine_time)
  @clock
}

// Whether all that will ever be stamped with this moment, or an earlier one, is already here.
pub fn State.is_settled(self, moment: Moment) -> Bool { moment < @clock }

// This is true of a new store, and `State.rules` proves that every change keeps it so.
pub spec fn State.is_valid(self) -> Bool {
  every number: Text {
    if @reports.row(number) is some(report) {
      report.disciplines.all_distinct(discipline => discipline) and @has_reports(report.cites)
    }
  }
    and every key: (Text, Text) {
      if @corrections.row(key)?.change is some(:details(_, after)) {
        (if after.disciplines is some(codes) { codes.all_distinct(code => code) })
          and (if after.cites is some(cites) { @has_reports(cites) })
      }
    }
}

pub spec fn State.has_reports(self, numbers: [Text]) -> Bool {
  every number in numbers { @reports.row(number) is not none }
}

pub proof fn new_state_is_valid() {
  claim State {}.is_valid() and records.made_by(State {}, none).have_no_cycle()
}

// This is true of a state and any earlier one. `State.rules` proves it for one change, and
// `follows_in_turn` for any number of them.
pub spec fn State.follows(self, earlier: State) -> Bool {
  @clock >= earlier.clock
    and only_adds(@decisions, earlier.decisions, it => it.recorded_at >= earlier.clock)
    and only_adds(@reports, earlier.reports, it => it.recorded_at >= earlier.clock)
    and only_adds(@signatures, earlier.signatures, it => it.recorded_at >= earlier.clock)
    and only_adds(@corrections, earlier.corrections, it => it.recorded_at >= earlier.clock)
}

pub spec fn only_adds<K: store.SavedKey, V: Copy + Owned>(
  table: store.Table<K, V>,
  earlier: store.Table<K, V>,
  is_new: fn(V) -> Bool,
) -> Bool {
  every key: K {
    identical(table.row(key), earlier.row(key))
      or (earlier.row(key) is none and table.row(key) is some(added) and is_new(added))
  }
}

// Each new citation is of an earlier report, and no report with corrected ones is on a cycle.
pub spec fn State.cites_soundly(self, before: State) -> Bool {
  every number: Text {
    if before.reports.row(number) is none and @reports.row(number) is some(report) {
      before.has_reports(report.cites)
    }
  }
    and every key: (Text, Text) {
      if before.corrections.row(key) is none
          and @corrections.row(key)?.change is some(:details(_, after))
          and after.cites is some(cites) {
        before.has_reports(cites) and records.made_by(self, none).have_no_cycle_through(key.0)
      }
    }
}

pub proof fn follows_in_turn(first: State, second: State, third: State) {
  require second.follows(first), third.follows(second)
  claim third.follows(first)
}

pub State is saved_state.Stored {
  keeps_members = true

  fn rules(before: State, after: State, edit tx: Tx) {
    // A new table won't compile until it's listed here.
    State { decisions, reports, signatures, corrections, clock } = after
    caller = access.caller_name(tx)
    is_manager = tx.role >= access.manager_rank

    is_append_only = decisions.all_old_rows(before.decisions, _ => false)
      and reports.all_old_rows(before.reports, _ => false)
      and signatures.all_old_rows(before.signatures, _ => false)
      and corrections.all_old_rows(before.corrections, _ => false)
    kept_is_append_only = tx.keeps_rule("no record is edited or removed", is_append_only)
    proved require kept_is_append_only

    leaves_the_past = clock >= before.clock
      and decisions.all_new_values(before.decisions, it => it.recorded_at, at => at == clock)
      and reports.all_new_values(before.reports, it => it.recorded_at, at => at == clock)
      and signatures.all_new_values(before.signatures, it => it.recorded_at, at => at == clock)
      and corrections.all_new_values(before.corrections, it => it.recorded_at, at => at == clock)
    kept_leaves_the_past = tx.keeps_rule("nothing is recorded in the past", leaves_the_past)
    proved require kept_leaves_the_past

    // The rules below take `clock` to be now. Settling the present puts it a millisecond ahead.
    keeps_time = clock <= max(before.clock, tx.now + 1ms)
      and decisions.all_new_values(before.decisions, it => it.recorded_at, at => at >= tx.now)
      and reports.all_new_values(before.reports, it => it.recorded_at, at => at >= tx.now)
      and signatures.all_new_values(before.signatures, it => it.recorded_at, at => at >= tx.now)
      and corrections.all_new_values(before.corrections, it => it.recorded_at, at => at >= tx.now)
    kept_keeps_time = tx.keeps_rule("the records keep the machine's time", keeps_time)
    proved require kept_keeps_time

    not_postdated =
      signatures.all_new_values(before.signatures, it => it.signed_at, at => at <= tx.now + 5m)
    kept_not_postdated =
      tx.keeps_rule("no signature is dated over five minutes ahead", not_postdated)
    proved require kept_not_postdated

    by_another_manager = decisions.all_changes(before.decisions, ((engineer, _), _, decision) => {
      is_manager and caller != engineer and decision?.recorded_by == caller
    })

    kept_by_another_manager =
      tx.keeps_rule("authority is decided by a manager, and never their own", by_another_manager)
    proved require kept_by_another_manager

    cites_earlier = reports.all_changes(before.reports, (_, _, row) => {
      row is some(report) and report.cites.all(number => before.reports.has(number))
    })

    kept_cites_earlier = tx.keeps_rule("a report comes after those that it cites", cites_earlier)
    proved require kept_cites_earlier

    is_genuine = signatures.all_changes(before.signatures, (_, _, row) => {
      row is some(signature)
        and caller == signature.recorded_by
        and if caller == signature.signer { signature.signed_at == clock } else { is_manager }
    })

    kept_is_genuine =
      tx.keeps_rule("a signature is made now by its signer, or recorded by a manager", is_genuine)
    proved require kept_is_genuine

    is_independent = signatures.all_changes(before.signatures, ((number, _), _, row) => {
      row is some(signature)
        and Knowledge(after).report(number) is some(report)
        and not report.authors.has(signature.signer)
        and not report.authors.has(signature.recorded_by)
    })

    kept_is_independent =
      tx.keeps_rule("no author makes or records a signature on their report", is_independent)
    proved require kept_is_independent

    // A paper signature has already been made, so it's recorded even without authority.
    has_authority = signatures.all_changes(before.signatures, ((number, _), _, row) => {
      signature = row else return false
      if caller != signature.signer { return true }
      history = tables.values_under(decisions, signature.signer, _ => true)
      Knowledge(after).report(number) is some(report)
        and authority.is_authorized(history, report.scope(signature.discipline), clock)
    })

    kept_has_authority = tx.keeps_rule("whoever signs now has authority now", has_authority)
    proved require kept_has_authority

    is_impartial = corrections.all_changes(before.corrections, ((number, _), _, row) => {
      correction = row else return false
      known = Knowledge(before)
      is_manager
        and caller == correction.recorded_by
        and known.report(number) is some(report)
        and not report.authors.has(correction.recorded_by)
        and known.signatures(number).all(signature => signature.signer != correction.recorded_by)
    })

    kept_is_impartial =
      tx.keeps_rule("a report is corrected by a manager who didn't write or sign it", is_impartial)
    proved require kept_is_impartial

    voids_paper = corrections.all_changes(before.corrections, ((number, _), _, row) => {
      if row?.change is not some(:void(id, signature)) { return true }
      before.signatures.get((number, id)) == signature and signature.recorded_by != signature.signer
    })

    kept_voids_paper = tx.keeps_rule("only a paper signature is voided", voids_paper)
    proved require kept_voids_paper

    // A new report can't close a cycle, since nothing cites it yet.
    has_no_cycle = corrections.all_changes(before.corrections, ((number, _), _, row) => {
      cites = row?.new_citations() else return true
      cites.all(cited => before.reports.has(cited)) and not Knowledge(after).rests_on_itself(number)
    })

    kept_has_no_cycle =
      tx.keeps_rule("corrected citations are registered, and make no cycle", has_no_cycle)
    proved require kept_has_no_cycle

    // This one is only checked, since a proof can't tell which roles a change has set.
    signs_out = tx.members.new_roles().all(it => {
      it.role >= access.engineer_rank or not tx.members.has_session(it.id)
    })

    tx.guard_rule("whoever is made an outsider has no session left", signs_out)

    // Only tests can skip a proof, since package.stet forbids it.
    if not tx.skips_proof {
      proved require if before.is_valid() { after.is_valid() }
      proved require after.follows(before)
      proved require after.cites_soundly(before)
    }
  }
}
