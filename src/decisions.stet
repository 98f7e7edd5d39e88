// The routes for engineers' authority.
import error
import json { Json }
import server/http { Created, Reply, Request, Response }
import server/verbs { Verbs }
import ./access { Insider, Manager }
import ./authority { Code, Decision, Kind, Reason, Scope }
import ./state { database }

pub fn add_routes(edit router: http.Router<Text>) {
  router.write("POST /people/:name/grants", grant)
  router.write("POST /people/:name/withdrawals", withdraw)
  router.read("GET /people/:name/authority", show)
}

data NewDecision is Json {
  discipline: Code?,
  part_family: Code?,
  from: Moment,
  until: Moment?,
  reason: Reason,
}

fn grant(manager: Manager, request: Request, name: Str, new: NewDecision) -> Response {
  _ = error.check_field("discipline", new.discipline, "is needed")
  _ = error.check_field("part_family", new.part_family, "is needed")
  decide(manager, request, name, :grant, new)
}

fn withdraw(manager: Manager, request: Request, name: Str, new: NewDecision) -> Response {
  decide(manager, request, name, :withdrawal, new)
}

fn decide(manager: Manager, request: Request, name: Str, kind: Kind, new: NewDecision) -> Response {
  if new.until is some(until) and until <= new.from {
    fail error.bad_request("until must be later than from", code: "empty_period")
  }

  database.write(request, manager, (state, tx) => {
    engineer = access.person(tx.members, name).name
    access.refuse_own_record(tx, engineer)
    decision = Decision {
      kind,
      discipline: new.discipline,
      part_family: new.part_family,
      from: new.from,
      until: new.until,
      reason: new.reason,
      recorded_by: access.signed_in_name(tx),
      recorded_at: tx.now,
    }

    // Otherwise a misspelled withdrawal would seem to work, and leave the authority in place.
    if kind is :withdrawal and not authority.was_ever_granted(state.history(engineer), decision) {
      fail error.conflict("they were never granted that authority", code: "never_granted")
    }

    state.decisions.insert((engineer, tx.new_id()), decision)
    Created(decision).respond()
  })
}

data AuthorityQuery is http.Query { at: Moment? }

data AuthorityReply is Json {
  name: Text,
  at: Moment,
  holds: List<Scope>,
  decisions: List<Decision>,
}

fn show(_: Insider, request: Request, name: Str, query: AuthorityQuery) -> AuthorityReply {
  engineer = access.person(database.members(), name).name
  at = query.at else Clock.now()
  database.read(request, state => {
    history = state.history(engineer)
    AuthorityReply {
      name: engineer,
      at,
      holds: authority.held_scopes(history, at),
      decisions: history,
    }
  })
}
