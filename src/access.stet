// Who may do what.
import error
import server/http
import server/members { Member, Members }
import server/saved_state { Tx }
import server/verbs

pub const engineer_rank = 1
pub const manager_rank = 2
pub const admin_rank = 3

// Each role may do all that those with a lower rank may. An outsider has joined but hasn't been
// admitted, or has left, and can't see any records.
pub table Role | rank: Int {
  outsider     | 0
  engineer     | engineer_rank
  manager      | manager_rank
  admin        | admin_rank
}

pub fn role_of(member: Member) -> Role {
  Role.all.first_where(role => role.rank == member.role) else panic("a member's rank has no role")
}

// A caller who is at least an engineer.
pub type Insider = verbs.HasRole<Text, engineer_rank>

// A caller who is a quality manager or an admin.
pub type Manager = http.Staff<Text>

// The name of whoever is making this change, or none if they aren't signed in.
pub fn caller_name(tx: Tx) -> Text? { tx.members.get(tx.user_id)?.name }

// The same, for a route that needs a signed-in caller.
pub fn signed_in_name(tx: Tx) -> Text { caller_name(tx) else panic("the caller has no account") }

// Names ignore case, so record the result's name and not the one that was asked for.
pub fn person(everyone: Members, name: Str) -> Member {
  everyone.by_name(name) else fail error.new(404, "nobody has that name", code: "unknown_person")
}

// Each of these people once, as their account spells their name.
pub fn account_names(everyone: Members, names: [Text]) -> List<Text> {
  Set.of(names.map(name => person(everyone, name).name)).keys()
}

// Everyone whose role lets them sign, which leaves out those who have left.
pub fn insider_names(everyone: Members) -> List<Text> {
  everyone.list().items.filter(member => member.role >= engineer_rank).map(member => member.name)
}

// An admin may give anyone else any role. Otherwise the library's rule applies, which covers only
// those below the caller, and roles up to the caller's own.
//
// So whoever removes an admin stays one. Two can't remove each other, because changes take turns,
// and the library refuses one whose caller has been demoted meanwhile.
pub fn permission_over(tx: Tx, manager: Manager, member: Member) -> members.Permission {
  if tx.role == admin_rank and member.id != tx.user_id {
    members.allowed_by_app()
  } else {
    members.as_staff(manager)
  }
}

// Keeps a manager from vouching for themselves. It tests their role inside the change, so that the
// store's rules are proved whichever callers a route lets in.
pub fn require_other_manager(tx: Tx, subjects: [Text]) {
  if tx.role < manager_rank { fail error.forbidden() }
  if subjects.has(signed_in_name(tx)) {
    fail error.forbidden("another quality manager has to record this", code: "own_record")
  }
}

// Keeps an engineer from leaving their own name off a report, so as to sign it.
pub fn require_author_or_manager(tx: Tx, authors: [Text]) {
  if tx.role < manager_rank and not authors.has(signed_in_name(tx)) {
    fail error.forbidden(
      "only its author or a quality manager may register a report",
      code: "not_author",
    )
  }
}
