// Signing up, logging in and out, changing a password, and being admitted to the collective.
import json { Json }
import server/account
import server/http { Anyone, NoLimit, Request, Response, SignedIn }
import server/members
import server/verbs { Verbs }
import ./access { Role, Steward }
import ./paging { Listing, Wanted }
import ./state { database }

pub fn add_routes(edit router: http.Router<Text>) {
  router.write("POST /logout", log_out)
  router.read("GET /members", list)
  router.write("PUT /members/:id/role", set_role)

  // These hash a password, so they get a longer time limit.
  router.with(members.slow, group => {
    group.write("POST /join", join)
    group.write("POST /login", log_in)
    group.write("POST /password", change_password)
  })
}

// server/members limits the rate of these two itself.
fn join(_: Anyone<NoLimit>, request: Request) -> Response {
  members.sign_up_by_name(request, database)
}

fn log_in(_: Anyone<NoLimit>, request: Request) -> Response {
  members.log_in_by_name(request, database)
}

fn log_out(caller: SignedIn<Text>, request: Request) -> Response {
  members.log_out(request, caller, database)
}

// The library ends the account's sessions, and adds a new one's token to the reply.
fn change_password(caller: SignedIn<Text>, request: Request) -> Response {
  was = account.password_in(request, "old_password")
  wanted = account.password_in(request, "new_password")
  members.new_password(request, caller, was, wanted, database, (_, member) => member.to_response())
}

data Person is Json { id: Text, name: Text, role: Role }

fn list(_: Steward, wanted: Wanted) -> Listing<Person> {
  page = database.members().list(wanted.from, wanted.limit)
  people = page.items.map(member => {
    Person { id: member.id, name: member.name, role: access.role_with_rank(member.role) }
  })

  Listing { items: people, next: page.next }
}

data NewRole is Json { role: Role }

fn set_role(steward: Steward, request: Request, id: Str, new: NewRole) -> Response {
  database.write(request, steward, (_, tx) => {
    access.check_may_set_role(tx, id)
    members.set_role(edit tx, id, new.role.rank, members.allowed_by_app(), database)
    http.empty(204)
  })
}
