// The stored records, their clock, and the list of rules that every change to them follows.
part store_rules

import server/saved_state { Tx }
import server/store
import ./access
import ./authority { Decision }
import ./corrections { Correction }
import ./knowledge { Knowledge }
import ./records
import ./support { Report, Signature }
import ./tables

// People are recorded by their account's name, so an account must never be renamed or removed.
pub type State {
  // By engineer, and then in the order that they were recorded.
  pub decisions: store.Table<(Text, Text), Decision> = store.Table(),
  pub reports: store.Table<Text, Report> = store.Table(),  // By number.
  // By report, and then in the order that they were recorded.
  pub signatures: store.Table<(Text, Text), Signature> = store.Table(),
  // By report, and then in the order that they were recorded.
  pub corrections: store.Table<(Text, Text), Correction> = store.Table(),
  // No record will ever be stamped earlier than this. Unlike the machine's clock, it can't go back.
  pub readonly clock: Moment = Moment.epoch(),
}

pub State is store.Tables

pub const database = saved_state.Database<State>.new()

// The time by the records' own clock.
pub fn State.now(self, machine_time: Moment) -> Moment { max(@clock, machine_time) }

// Returns the time to stamp a new record with.
pub fn State.advance_clock(edit self, machine_time: Moment) -> Moment {
  @clock = @now(machine_time)
  @clock
}

// Whether all that will ever be stamped with this moment, or an earlier one, is already here.
pub fn State.is_settled(self, moment: Moment) -> Bool { moment < @clock }

// This is true of a new store, and `State.rules` proves that every change keeps it so.
pub spec fn State.is_valid(self) -> Bool {
  every number: Text {
    if @reports.row(number) is some(report) {
      report.disciplines.all_distinct(discipline => discipline) and @has_reports(report.cites)
    }
  }
    and every key: (Text, Text) {
      if @corrections.row(key)?.change is some(:details(_, after)) {
        (if after.disciplines is some(codes) { codes.all_distinct(code => code) })
          and (if after.cites is some(cites) { @has_reports(cites) })
      }
    }
}

pub spec fn State.has_reports(self, numbers: [Text]) -> Bool {
  every number in numbers { @reports.row(number) is not none }
}

pub proof fn new_state_is_valid() {
  claim State {}.is_valid() and records.made_by(State {}, none).have_no_cycle()
}

// This is true of a state and any earlier one. `State.rules` proves it for one change, and
// `follows_in_turn` for any number of them.
pub spec fn State.follows(self, earlier: State) -> Bool {
  @clock >= earlier.clock
    and only_adds(@decisions, earlier.decisions, it => it.recorded_at >= earlier.clock)
    and only_adds(@reports, earlier.reports, it => it.recorded_at >= earlier.clock)
    and only_adds(@signatures, earlier.signatures, it => it.recorded_at >= earlier.clock)
    and only_adds(@corrections, earlier.corrections, it => it.recorded_at >= earlier.clock)
}

pub spec fn only_adds<K: store.SavedKey, V: Copy + Owned>(
  table: store.Table<K, V>,
  earlier: store.Table<K, V>,
  is_new: fn(V) -> Bool,
) -> Bool {
  every key: K {
    identical(table.row(key), earlier.row(key))
      or (earlier.row(key) is none and table.row(key) is some(added) and is_new(added))
  }
}

// Each new citation is of an earlier report, and no report with corrected ones is on a cycle.
pub spec fn State.cites_soundly(self, before: State) -> Bool {
  every number: Text {
    if before.reports.row(number) is none and @reports.row(number) is some(report) {
      before.has_reports(report.cites)
    }
  }
    and every key: (Text, Text) {
      if before.corrections.row(key) is none
          and @corrections.row(key)?.change is some(:details(_, after))
          and after.cites is some(cites) {
        before.has_reports(cites) and records.made_by(self, none).have_no_cycle_through(key.0)
      }
    }
}

pub proof fn follows_in_turn(first: State, second: State, third: State) {
  require second.follows(first), third.follows(second)
  claim third.follows(first)
}

pub State is saved_state.Stored {
  keeps_members = true

  fn rules(before: State, after: State, edit tx: Tx) {
    no_record_is_edited_or_removed(before, after, edit tx)
    nothing_is_recorded_in_the_past(before, after, edit tx)
    records_keep_the_machines_time(before, after, edit tx)

    authority_is_decided_by_another_manager(before, after, edit tx)
    new_reports_cite_earlier_ones(before, after, edit tx)

    signatures_are_not_postdated(before, after, edit tx)
    signatures_come_from_their_signer_or_a_manager(before, after, edit tx)
    signatures_never_come_from_an_author(before, after, edit tx)
    signatures_made_now_have_authority(before, after, edit tx)

    corrections_come_from_an_impartial_manager(before, after, edit tx)
    corrections_void_only_paper_signatures(before, after, edit tx)
    corrections_make_no_cycle(before, after, edit tx)

    outsiders_lose_their_sessions(edit tx)

    // Only tests can skip a proof, since package.stet forbids it.
    if not tx.skips_proof {
      proved require if before.is_valid() { after.is_valid() }
      proved require after.follows(before)
      proved require after.cites_soundly(before)
    }
  }
}
