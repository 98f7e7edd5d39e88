// The routes for engineers' authority.
import error
import json { Json }
import server/http { Created, Reply, Request, Response }
import server/verbs { Verbs }
import ./access { Manager }
import ./authority { Code, Decision, Reason }
import ./state { database }

pub fn add_routes(edit router: http.Router<Text>) {
  router.write("POST /people/:name/grants", grant)
}

data NewGrant is Json {
  discipline: Code,
  part_family: Code,
  from: Moment,
  until: Moment?,
  reason: Reason,
}

fn grant(manager: Manager, request: Request, name: Str, new: NewGrant) -> Response {
  if new.until is some(until) and until <= new.from {
    fail error.bad_request("until must be later than from", code: "empty_period")
  }

  database.write(request, manager, (state, tx) => {
    engineer = access.person(tx.members, name).name
    access.refuse_own_record(tx, engineer)
    decision = Decision {
      discipline: new.discipline,
      part_family: new.part_family,
      from: new.from,
      until: new.until,
      reason: new.reason,
      recorded_by: access.signed_in_name(tx),
      recorded_at: tx.now,
    }

    state.decisions.insert((engineer, tx.new_id()), decision)
    Created(decision).respond()
  })
}
