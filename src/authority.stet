// Who may sign what, and when. An engineer's authority is never stored as such. It's worked out
// from the decisions that quality managers have recorded about them.

import json { Json }

const code_characters = ascii_set_where(c => c is 'a'..='z' | '0'..='9' | '-' | '_' | '.')

// A discipline or a part family. It has no capitals or spaces, so that it has only one spelling.
pub type Code = Text
  where 1 <= it.size <= 64 and it.bytes.all(byte => code_characters.has(byte)),
    "must be 1 to 64 lower-case letters, digits, hyphens, underscores or dots"

pub type Reason = Text
  where it.size <= 2_000 and not it.is_blank(), "must be 1 to 2,000 bytes, and not blank"

// What one signature vouches for.
pub data Scope is Json { discipline: Code, part_family: Code }

pub type Kind = grant | withdrawal

// `from` and `until` say when it applies, and `recorded_at` when it became known.
pub data Decision {
  kind: Kind,
  discipline: Code?,   // None means every discipline.
  part_family: Code?,  // None means every part family.
  from: Moment,
  until: Moment?,  // This moment isn't included. None means that there's no end.
  reason: Reason,
  recorded_by: Text,
  recorded_at: Moment,
} where kind is :withdrawal or (discipline is not none and part_family is not none)

pub Decision is Json { writes_null = true }

fn Decision.is_about(self, scope: Scope) -> Bool {
  (@discipline is none or @discipline == scope.discipline)
    and (@part_family is none or @part_family == scope.part_family)
}

fn Decision.covers(self, scope: Scope, at: Moment) -> Bool {
  has_ended = @until is some(until) and until <= at
  @from <= at and not has_ended and @is_about(scope)
}

// `history` has the decisions about one engineer, in the order that they were recorded. Where
// several cover the same moment, the last one corrects the others.
pub fn is_authorized(history: [Decision], scope: Scope, at: Moment) -> Bool {
  claim result == has_standing_grant(history, scope, at)

  history.last_where(decision => decision.covers(scope, at)) is some(last) and last.kind is :grant
}

// The authority was granted, and hasn't been withdrawn since.
pub spec fn has_standing_grant(history: [Decision], scope: Scope, at: Moment) -> Bool {
  any i in 0..history.size {
    decides(history[i], :grant, scope, at)
      and every later in i + 1..history.size { not decides(history[later], :withdrawal, scope, at) }
  }
}

// This checks `covers`, so it mustn't call it.
spec fn decides(decision: Decision, kind: Kind, scope: Scope, at: Moment) -> Bool {
  decision.kind == kind
    and decision.from <= at
    and (if decision.until is some(until) { at < until } else { true })
    and (decision.discipline else scope.discipline) == scope.discipline
    and (decision.part_family else scope.part_family) == scope.part_family
}

// The histories of several engineers, by name.
pub data Authorities { histories: Map<Text, List<Decision>> = Map() }

pub fn Authorities.allow(self, engineer: Str, scope: Scope, at: Moment) -> Bool {
  claim result == (@histories.get(engineer) is some(own) and has_standing_grant(own, scope, at))

  @histories.get(engineer) is some(history) and is_authorized(history, scope, at)
}

// Those who may sign for a scope, in the order of their names.
pub fn Authorities.holders(self, scope: Scope, at: Moment) -> List<Text> {
  claim every name: Text { result.has(name) == @allow(name, scope, at) }

  @histories.keys().filter(engineer => @allow(engineer, scope, at)).sorted()
}

// Every scope that was ever granted, in alphabetical order.
fn granted_scopes(history: [Decision]) -> List<Scope> {
  claim every scope: Scope {
    every decision in history {
      if decision.kind is :grant and decision.is_about(scope) { result.has(scope) }
    }
  }

  claim result.all_distinct(scope => scope)

  scopes = history.filter_map(decision => {
    if decision.kind is not :grant { return none }
    Scope { discipline: try decision.discipline, part_family: try decision.part_family }
  })

  Set.of(scopes).keys().sorted_by(scope => (scope.discipline[..], scope.part_family[..]))
}

pub fn held_scopes(history: [Decision], at: Moment) -> List<Scope> {
  claim every scope: Scope { result.has(scope) == has_standing_grant(history, scope, at) }
  claim result.all_distinct(scope => scope)

  granted_scopes(history).filter(scope => is_authorized(history, scope, at))
}

pub fn was_ever_granted(history: [Decision], withdrawal: Decision) -> Bool {
  // A withdrawal that would take any authority away is never mistaken for a misspelling.
  claim every scope: Scope {
    every at: Moment {
      if has_standing_grant(history, scope, at) and decides(withdrawal, :withdrawal, scope, at) {
        result
      }
    }
  }

  granted_scopes(history).any(scope => withdrawal.is_about(scope))
}
