// Sample records, for tests that need no server. Each test changes the fields that it's about.
import time
import ./authority { Decision }
import ./corrections { Change, Correction }
import ./support { Report, Signature }

pub fn new_year(year: Int) -> Moment {
  time.Date.of(year, 1, 1)?.start_of_day() else panic("there's no such year")
}

// Max, a manager, recorded all of them at this moment.
pub const today = new_year(2027) + 24h

// A grant of stress on wings, for one day.
pub fn decision() -> Decision {
  Decision {
    kind: :grant,
    discipline: "stress",
    part_family: "wing",
    from: today,
    until: today + 24h,
    reason: "trained",
    recorded_by: "max",
    recorded_at: today,
  }
}

pub fn report() -> Report {
  Report {
    title: "Load test",
    part_family: "wing",
    disciplines: ["stress"],
    authors: ["wes"],
    cites: [],
    recorded_by: "max",
    recorded_at: today,
  }
}

// Ann made it on paper, an hour before it was recorded.
pub fn signature() -> Signature {
  Signature {
    signer: "ann",
    discipline: "stress",
    signed_at: today - 1h,
    recorded_by: "max",
    recorded_at: today,
  }
}

pub fn correction(take change: Change = :void("1", signature())) -> Correction {
  Correction { change, reason: "mistyped", recorded_by: "max", recorded_at: today }
}
