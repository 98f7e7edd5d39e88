// Who may sign what, and when. An engineer's authority is never stored as such. It's worked out
// from the decisions that quality managers have recorded about them.
//
// There's one rule, `has_standing_grant`, and two ways to run it that are both proved to follow it.
// `is_authorized` scans a history, which is quicker than indexing it for the few questions that one
// request to sign asks. Anything that asks about many scopes or signatures uses an `Index`, since a
// scan for each would take time in the square of the records.

import json { Json }

const code_characters = ascii_set_where(c => c is 'a'..='z' | '0'..='9' | '-' | '_' | '.')

// A discipline or a part family. It has no capitals or spaces, so that it has only one spelling.
pub type Code = Text
  where 1 <= it.size <= 64 and it.bytes.all(byte => code_characters.has(byte)),
    "must be 1 to 64 lower-case letters, digits, hyphens, underscores or dots"

pub type Reason = Text
  where it.size <= 2_000 and not it.is_blank(), "must be 1 to 2,000 bytes, and not blank"

// What one signature vouches for.
pub data Scope is Json { discipline: Code, part_family: Code }

pub type Kind = grant | withdrawal

// `from` and `until` say when it applies, and `recorded_at` when it became known.
pub data Decision {
  kind: Kind,
  discipline: Code?,   // None means every discipline.
  part_family: Code?,  // None means every part family.
  from: Moment,
  until: Moment?,  // This moment isn't included. None means that there's no end.
  reason: Reason,
  recorded_by: Text,
  recorded_at: Moment,
} where kind is :withdrawal or (discipline is not none and part_family is not none)

pub Decision is Json { writes_null = true }

fn Decision.is_about(self, scope: Scope) -> Bool {
  (@discipline is none or @discipline == scope.discipline)
    and (@part_family is none or @part_family == scope.part_family)
}

data Period { from: Moment, until: Moment? }

fn Decision.period(self) -> Period { Period { from: @from, until: @until } }

fn Period.includes(self, at: Moment) -> Bool {
  @from <= at and not (@until is some(until) and until <= at)
}

fn Decision.covers(self, scope: Scope, at: Moment) -> Bool {
  @period().includes(at) and @is_about(scope)
}

// `history` has the decisions about one engineer, in the order that they were recorded. Where
// several cover the same moment, the last one corrects the others.
pub fn is_authorized(history: [Decision], scope: Scope, at: Moment) -> Bool {
  claim result == has_standing_grant(history, scope, at)

  history.last_where(decision => decision.covers(scope, at)) is some(last) and last.kind is :grant
}

// The authority was granted, and hasn't been withdrawn since.
pub spec fn has_standing_grant(history: [Decision], scope: Scope, at: Moment) -> Bool {
  any i in 0..history.size {
    decides(history[i], :grant, scope, at)
      and every later in i + 1..history.size { not decides(history[later], :withdrawal, scope, at) }
  }
}

// This checks `covers` and `Period.includes`, so it mustn't call them.
spec fn decides(decision: Decision, kind: Kind, scope: Scope, at: Moment) -> Bool {
  decision.kind == kind
    and decision.from <= at
    and (if decision.until is some(until) { at < until } else { true })
    and (decision.discipline else scope.discipline) == scope.discipline
    and (decision.part_family else scope.part_family) == scope.part_family
}

// A decision's discipline and part family.
data Subject { discipline: Code?, part_family: Code? }

// The rest of what an `Index` needs of a decision, and its position in the history.
data Term { position: Size, kind: Kind, period: Period }

// One engineer's history, arranged so that a question reads only the decisions about its scope.
type Index { history: ProofOnly<List<Decision>>, terms: Map<Subject, List<Term>> }
  claim is_index_of(@terms, @history, @history.size)

// It has each of the first `count` decisions under its subject, in order, and nothing else.
spec fn is_index_of(terms: Map<Subject, List<Term>>, history: [Decision], count: Int) -> Bool {
  every subject, list in terms {
    list.strictly_sorted((a, b) => a.position < b.position) and every term in list {
      term.position < count
        and history.get(term.position) is some(decision)
        and subject == decision.subject()
        and term == decision.term(term.position)
    }
  }
    and every position, decision in history {
      if position < count {
        terms.get(decision.subject()) is some(list)
          and any term in list { term.position == position }
      }
    }
}

fn Decision.subject(self) -> Subject {
  Subject { discipline: @discipline, part_family: @part_family }
}

fn Decision.term(self, position: Size) -> Term { Term { position, kind: @kind, period: @period() } }

fn Index.new(history: [Decision]) -> Index {
  claim result.history == history

  var terms = Map<Subject, List<Term>>()
  for position, decision in history {
    invariant is_index_of(terms, history, position)

    terms.get_or_insert(decision.subject(), []).push(decision.term(position))
  }

  Index { history: proof_only(history), terms }
}

fn Index.holds(self, scope: Scope, at: Moment) -> Bool {
  claim result == has_standing_grant(@history, scope, at)

  // Only a withdrawal can leave out its discipline or its part family.
  Scope { discipline, part_family } = scope
  @last_term(Subject { discipline, part_family }, at) is some(last)
    and last.kind is :grant
    and not @has_later(last, Subject { discipline, part_family: none }, at)
    and not @has_later(last, Subject { discipline: none, part_family }, at)
    and not @has_later(last, Subject { discipline: none, part_family: none }, at)
}

fn Index.has_later(self, term: Term, subject: Subject, at: Moment) -> Bool {
  @last_term(subject, at) is some(other) and other.position > term.position
}

// The last decision with just this subject whose period includes `at`.
fn Index.last_term(self, subject: Subject, at: Moment) -> Term? {
  claim if result is some(last) {
    @history.get(last.position) is some(decision)
      and decision.subject() == subject
      and last == decision.term(last.position)
      and last.period.includes(at)
  }

  claim every position, decision in @history {
    if decision.subject() == subject and decision.period().includes(at) {
      result is some(last) and position <= last.position
    }
  }

  (try @terms.get(subject)).last_where(term => term.period.includes(at))
}

// The authority of several engineers, with an `Index` for each.
pub type Authorities { indexes: Map<Text, Index> }

pub fn Authorities.new() -> Authorities {
  claim every engineer: Text { result.history(engineer) is none }

  Authorities { indexes: Map() }
}

// The history that they were added with, or none if they haven't been added.
pub spec fn Authorities.history(self, engineer: Str) -> [Decision]? {
  (try @indexes.get(engineer)).history
}

pub fn Authorities.has(self, engineer: Str) -> Bool {
  claim result == (@history(engineer) is not none)

  @indexes.has(engineer)
}

pub fn Authorities.engineers(self) -> List<Text> { @indexes.keys() }

pub fn Authorities.add(edit self, engineer: Str, history: [Decision]) {
  claim @history(engineer) is some(own) and own == history
  claim every other: Text {
    other == engineer or @history(other) == (old self).history(other)
  }

  @indexes[engineer] = Index(history)
}

// Someone who hasn't been added has no authority.
pub fn Authorities.is_authorized(self, engineer: Str, scope: Scope, at: Moment) -> Bool {
  claim result == (@history(engineer) is some(own) and has_standing_grant(own, scope, at))

  @indexes.get(engineer) is some(index) and index.holds(scope, at)
}

// Every scope that was ever granted, in alphabetical order.
fn granted_scopes(history: [Decision]) -> List<Scope> {
  claim every scope: Scope {
    every decision in history {
      if decision.kind is :grant and decision.is_about(scope) { result.has(scope) }
    }
  }

  claim result.all_distinct(scope => scope)

  scopes = history.filter_map(decision => {
    if decision.kind is not :grant { return none }
    Scope { discipline: try decision.discipline, part_family: try decision.part_family }
  })

  Set.of(scopes).keys().sorted_by(scope => (scope.discipline[..], scope.part_family[..]))
}

pub fn held_scopes(history: [Decision], at: Moment) -> List<Scope> {
  claim every scope: Scope { result.has(scope) == has_standing_grant(history, scope, at) }
  claim result.all_distinct(scope => scope)

  index = Index(history)
  granted_scopes(history).filter(scope => index.holds(scope, at))
}

pub fn was_ever_granted(history: [Decision], withdrawal: Decision) -> Bool {
  // A withdrawal that would take any authority away is never mistaken for a misspelling.
  claim every scope: Scope {
    every at: Moment {
      if has_standing_grant(history, scope, at) and decides(withdrawal, :withdrawal, scope, at) {
        result
      }
    }
  }

  granted_scopes(history).any(scope => withdrawal.is_about(scope))
}
