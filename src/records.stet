// What claims mean by "the records that had been made by a time", and what follows from them.
// Nothing here runs. It checks `Knowledge`, so it mustn't call it.
import ./authority { Decision }
import ./state { State }
import ./support { Report, Signature }

// The rows of each table, in the order of their keys.
pub spec data Records {
  decisions: List<((Text, Text), Decision)>,
  reports: List<(Text, Report)>,
  signatures: List<((Text, Text), Signature)>,
}

// The records that had been made by `as_of`, or all of them if that's none.
pub spec fn made_by(state: State, as_of: Moment?) -> Records {
  Records {
    decisions: state.decisions.entries().filter(row => is_by(row.1.recorded_at, as_of)),
    reports: state.reports.entries().filter(row => is_by(row.1.recorded_at, as_of)),
    signatures: state.signatures.entries().filter(row => is_by(row.1.recorded_at, as_of)),
  }
}

pub spec fn is_by(recorded_at: Moment, as_of: Moment?) -> Bool {
  not (as_of is some(moment) and moment < recorded_at)
}

pub spec fn Records.history(self, engineer: Str) -> [Decision] {
  @decisions.filter(row => row.0.0 == engineer).map(row => row.1)
}

pub spec fn Records.signatures_on(self, number: Str) -> [Signature] {
  @signatures.filter(row => row.0.0 == number).map(row => row.1)
}
