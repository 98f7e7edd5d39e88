// Who may sign what, and when. An engineer's authority is never stored as such. It's worked out
// from the decisions that quality managers have recorded about them.

import json { Json }

const code_characters = ascii_set_where(c => c is 'a'..='z' | '0'..='9' | '-' | '_' | '.')

// A discipline or a part family. It has no capitals or spaces, so that it has only one spelling.
pub type Code = Text
  where 1 <= it.size <= 64 and it.bytes.all(byte => code_characters.has(byte)),
    "must be 1 to 64 lower-case letters, digits, hyphens, underscores or dots"

pub type Reason = Text
  where it.size <= 2_000 and not it.is_blank(), "must be 1 to 2,000 bytes, and not blank"

// `from` and `until` say when it applies, and `recorded_at` when it became known.
pub data Decision {
  discipline: Code,
  part_family: Code,
  from: Moment,
  until: Moment?,  // This moment isn't included. None means that there's no end.
  reason: Reason,
  recorded_by: Text,
  recorded_at: Moment,
}

pub Decision is Json { writes_null = true }
