// Corrections to reports. Each is a new record, and what it corrects stays as it was recorded.
import ./authority { Reason }
import ./support { Signature }

pub data Correction { change: Change, reason: Reason, recorded_by: Text, recorded_at: Moment }

// A void names its signature by id, since the same details may be entered anew.
pub type Change = void(signature_id: Text, signature: Signature)

pub fn Correction.voided_id(self) -> Text? {
  if @change is :void(signature_id, _) { signature_id } else { none }
}
