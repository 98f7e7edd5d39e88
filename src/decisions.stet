// The routes for engineers' authority.
import error
import json { Json }
import time { Timestamp }
import server/http { Created, Reply, Request, Response }
import server/verbs { Verbs }
import ./access { Insider, Manager }
import ./as_of_query { AsOfQuery }
import ./authority { Code, Decision, Kind, Reason, Scope }
import ./knowledge { Knowledge }
import ./record_lemmas
import ./records
import ./state { database, State }

pub fn add_routes(edit router: http.Router<Text>) {
  router.write("POST /people/:name/grants", grant)
  router.write("POST /people/:name/withdrawals", withdraw)

  // This is a write, since settling an `as_of` may move the records' clock.
  router.write("GET /people/:name/authority", show)
}

// Times come in as Timestamps, since a Moment may be in a year that RFC 3339 can't write.
data NewDecision is Json {
  discipline: Code?,
  part_family: Code?,
  from: Timestamp,
  until: Timestamp?,
  reason: Reason,
}

fn grant(manager: Manager, request: Request, name: Str, new: NewDecision) -> Response {
  _ = error.check_field("discipline", new.discipline, "is needed")
  _ = error.check_field("part_family", new.part_family, "is needed")
  decide(manager, request, name, :grant, new)
}

fn withdraw(manager: Manager, request: Request, name: Str, new: NewDecision) -> Response {
  decide(manager, request, name, :withdrawal, new)
}

fn decide(manager: Manager, request: Request, name: Str, kind: Kind, new: NewDecision) -> Response {
  (from, until) = (new.from.moment(), new.until?.moment())
  if until is some(end) and end <= from {
    fail error.bad_request("until must be later than from", code: "empty_period")
  }

  database.write(request, manager, (state, tx) => {
    engineer = access.person(tx.members, name).name
    access.require_other_manager(tx, [engineer])
    decision = Decision {
      kind,
      discipline: new.discipline,
      part_family: new.part_family,
      from,
      until,
      reason: new.reason,
      recorded_by: access.signed_in_name(tx),
      recorded_at: state.advance_clock(tx.now),
    }

    // Otherwise a misspelled withdrawal would seem to work, and leave the authority in place.
    if kind is :withdrawal
        and not authority.was_ever_granted(Knowledge(state).history(engineer), decision) {
      fail error.conflict("they were never granted that authority", code: "never_granted")
    }

    state.decisions.insert((engineer, tx.new_id()), decision)
    Created(decision).respond()
  })
}

// An empty `at` is refused, since its sender meant to name a time.
data AuthorityQuery { at: Timestamp? }
AuthorityQuery is http.Query { null_is_none = false }

data AuthorityReply {
  name: Text,
  as_of: Moment?,
  at: Moment,
  holds: List<Scope>,
  decisions: List<Decision>,
}

AuthorityReply is Json { writes_null = true }

fn show(
  insider: Insider,
  request: Request,
  name: Str,
  query: AuthorityQuery,
  asked: AsOfQuery,
) -> AuthorityReply {
  as_of = asked.settle(insider)

  // An unknown name gets the same answer as one with no decisions, so that joining can't change it.
  no_decisions = error.new(404, "no authority is recorded under that name", code: "no_decisions")
  engineer = database.members().by_name(name)?.name else fail no_decisions
  (at, machine_time) = (query.at?.moment(), Clock.now())
  database.read(request, state => authority_of(state, engineer, at, as_of, machine_time))
    else fail no_decisions
}

// Returns none if nothing had been decided about them.
fn authority_of(
  state: State,
  name: Str,
  asked_at: Moment?,
  as_of: Moment?,
  machine_time: Moment,
) -> AuthorityReply? {
  spec known = records.made_by(state, as_of).history(name)
  claim (result is none) == known.is_empty()
  claim if result is some(reply) {
    reply.decisions == known and every scope: Scope {
      reply.holds.has(scope) == authority.has_standing_grant(known, scope, reply.at)
    }
  }

  history = Knowledge(state, as_of).history(name)
  if history.is_empty() { return none }
  at = asked_at else as_of else state.now(machine_time)
  AuthorityReply { name, as_of, at, holds: authority.held_scopes(history, at), decisions: history }
}

pub proof fn past_authority_stands(
  earlier: State,
  later: State,
  name: Str,
  at: Moment?,
  as_of: Moment,
  then: Moment,
  now: Moment,
) {
  require earlier.is_settled(as_of), later.follows(earlier)
  claim if authority_of(earlier, name, at, as_of, then) returns first
      and authority_of(later, name, at, as_of, now) returns second {
    first == second
  }

  record_lemmas.past_is_fixed(earlier, later, as_of)
}
