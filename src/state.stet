// The stored records, and the rules that every change to them follows.
import server/saved_state { Tx }
import server/store
import ./access
import ./authority { Decision }

// People are recorded by their account's name, so an account must never be renamed or removed.
pub type State {
  // By engineer, and then in the order that they were recorded.
  pub decisions: store.Table<(Text, Text), Decision> = store.Table(),
}

pub State is store.Tables

pub const database = saved_state.Database<State>.new()

pub fn State.history(self, engineer: Str) -> List<Decision> {
  @decisions.all().under(engineer).values()
}

pub State is saved_state.Stored {
  keeps_members = true

  fn rules(before: State, after: State, edit tx: Tx) {
    // A new table won't compile until it's listed here.
    State { decisions } = after
    caller = access.caller_name(tx)
    is_manager = tx.role >= access.manager_rank

    is_append_only = decisions.all_old_rows(before.decisions, _ => false)
    tx.guard_rule("no record is edited or removed", is_append_only)

    by_another_manager = decisions.all_changes(before.decisions, ((engineer, _), _, decision) => {
      is_manager and caller != engineer and decision?.recorded_by == caller
    })

    tx.guard_rule("authority is decided by a manager, and never their own", by_another_manager)
  }
}
