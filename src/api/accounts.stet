// Signing up, logging in and out, and giving members their roles.
import json { Json }
import server/http { Anyone, NoLimit, Request, Response, SignedIn }
import server/members
import server/verbs { Verbs }
import /src/access { Dispatcher, Role }
import /src/state { database }
import ./paging { PageQuery }

pub fn add_routes(edit router: http.Router<Text>) {
  router.write("POST /logout", log_out)
  router.read("GET /members", list)
  router.write("PUT /members/:id/role", set_role)

  // These hash a password, so they get a longer time limit.
  router.with(members.slow, group => {
    group.write("POST /join", join)
    group.write("POST /login", log_in)
  })
}

// server/members limits the rate of these two itself.
fn join(_: Anyone<NoLimit>, request: Request) -> Response {
  members.sign_up_by_name(request, database)
}

fn log_in(_: Anyone<NoLimit>, request: Request) -> Response {
  members.log_in_by_name(request, database)
}

fn log_out(caller: SignedIn<Text>, request: Request) -> Response {
  members.log_out(request, caller, database)
}

data MemberView { id: Text, name: Text, role: Role }
data MemberPage { members: List<MemberView>, next: Text? }
MemberPage is Json { writes_null = true }

fn list(_: Dispatcher, query: PageQuery) -> MemberPage {
  page = database.members().list(query.from, query.limit)
  views = page.items.map(member => {
    role = Role.all.first_where(it => it.rank == member.role) else panic("every rank has a role")
    MemberView { id: member.id, name: member.name, role }
  })

  MemberPage { members: views, next: page.next }
}

data NewRole is Json { role: Role }

// The library refuses a role above the caller's, and a member who isn't below the caller.
fn set_role(caller: Dispatcher, request: Request, id: Str, new: NewRole) -> Response {
  database.write(request, caller, (_, tx) => {
    members.set_role(edit tx, id, new.role.rank, members.as_staff(caller), database)
    http.empty(204)
  })
}
