// The routes for accounts. People choose their own passwords, so nobody else can sign as them.
import error
import json { Json }
import server/account
import server/http { Anyone, NoLimit, Request, Response, SignedIn }
import server/members { Member }
import server/verbs { Verbs }
import ./access { Insider, Manager, Role }
import ./state { database }

pub fn add_routes(edit router: http.Router<Text>) {
  router.read("GET /people", list)
  router.write("PUT /people/:name/role", change_role)
  router.write("POST /logout", log_out)

  // These hash a password, so they get a longer time limit.
  router.with(members.slow, group => {
    group.write("POST /join", join)
    group.write("POST /login", log_in)
    group.write("PUT /me/password", change_password)
  })
}

data Person is Json { name: Text, role: Role }

fn Person.of(member: Member) -> Person {
  Person { name: member.name, role: access.role_of(member) }
}

// server/members limits the rate of this and of `log_in`.
fn join(_: Anyone<NoLimit>, request: Request) -> Response {
  members.sign_up_and_log_in(request, members.login_in(request, "name"), database, (_, member) => {
    // The library would hide such an account until its address was confirmed by mail.
    error.check(not member.unconfirmed, "a name can't be an email address", code: "bad_name")
    http.json_of(201, Person.of(member.to_member()))
  })
}

fn log_in(_: Anyone<NoLimit>, request: Request) -> Response {
  members.log_in(request, members.login_in(request, "name"), database, (_, member) => {
    http.json_of(200, Person.of(member))
  })
}

fn log_out(caller: SignedIn<Text>, request: Request) -> Response {
  members.log_out(request, caller, database)
}

data PasswordChange is Json { old_password: account.Password, new_password: account.Password }

fn change_password(caller: SignedIn<Text>, request: Request, change: PasswordChange) -> Response {
  members.new_password(
    request,
    caller,
    change.old_password,
    change.new_password,
    database,
    (_, member) => http.json_of(200, Person.of(member)),
  )
}

const people_per_page = 200

data PeopleQuery is http.Query { cursor: Text = "" }
data People { people: List<Person>, next: Text? }
People is Json { writes_null = true }

fn list(_: Insider, query: PeopleQuery) -> People {
  page = database.members().list(query.cursor, people_per_page)
  People { people: page.items.map(Person.of), next: page.next }
}

data RoleChange is Json { role: Role }

fn change_role(manager: Manager, request: Request, name: Str, change: RoleChange) -> Response {
  database.write(request, manager, (_, tx) => {
    member = access.person(tx.members, name)
    permission = access.permission_over(tx, manager, member)
    members.set_role(edit tx, member.id, change.role.rank, permission, database)

    // Otherwise a stolen token would work again once they were readmitted.
    if change.role is :outsider {
      members.end_sessions(edit tx, member.id, permission, database)
    }

    http.json_of(200, Person { name: member.name, role: change.role })
  })
}
