// The firm's accounts. Nobody signs up by themselves: an admin adds each member. An account is
// disabled and never removed, so the name on an old record still means one person.
import json { Json }
import server/account { Password }
import server/http { Anyone, Created, NoLimit, Reply, Request, Response, SignedIn, Staff }
import server/members
import server/verbs { Verbs }
import ./access { Role }
import ./state { database }

pub fn add_routes(edit router: http.Router<Text>) {
  router.write("POST /logout", log_out)
  router.read("GET /members", list)
  router.write("DELETE /members/:member", disable)

  // These hash a password, so they get a longer time limit.
  router.with(members.slow, group => {
    group.write("POST /login", log_in)
    group.write("POST /members", add)
    group.write("PUT /me/password", change_password)
  })
}

// Adds the admin that ADMIN_NAME names, unless it was added before. An admin can disable only those
// of a lower rank, so this one outranks everyone so far, or an admin who left could never be shut
// out.
pub fn add_operators_admin() {
  highest = database.members().list().items.map(member => member.role).max() else 0
  rank = max(highest + 1, Role.admin.rank)
  members.add_admin_from_env("ADMIN_NAME", "ADMIN_PASSWORD", database, rank)
}

// server/members limits the rate of logins itself.
fn log_in(_: Anyone<NoLimit>, request: Request) -> Response {
  members.log_in_by_name(request, database)
}

fn log_out(caller: SignedIn<Text>, request: Request) -> Response {
  members.log_out(request, caller, database)
}

data MemberView is Json { id: Text, name: Text, role: Role, disabled: Bool }
data MemberList is Json { members: List<MemberView> }

fn list(_: Staff<Text>) -> MemberList {
  everyone = database.members().list().items
  MemberList {
    members: everyone.map((members.Member { id, name, role, disabled, .. }) => {
      MemberView { id, name, role: Role.of_rank(role), disabled }
    }),
  }
}

data NewMember is Json { name: Text, password: Text, role: Role }

fn add(admin: Staff<Text>, request: Request, new: NewMember) -> Response {
  password = members.hash_password(new.password, database)
  database.write(request, admin, (_, tx) => {
    member = members.add_account(edit tx, new.name, password, database)
    members.set_role(edit tx, member.id, new.role.rank, members.as_staff(admin), database)
    Created(MemberView { id: member.id, name: member.name, role: new.role, disabled: false })
      .respond()
  })
}

fn disable(admin: Staff<Text>, request: Request, member: Str) -> Response {
  database.write(request, admin, (_, tx) => {
    members.disable(edit tx, member, members.as_staff(admin), database)
    http.empty(204)
  })
}

data NewPassword is Json { old_password: Password, new_password: Password }

fn change_password(caller: SignedIn<Text>, request: Request, sent: NewPassword) -> Response {
  NewPassword { old_password, new_password } = sent
  members.new_password(request, caller, old_password, new_password, database, (_, member) => {
    member.to_response()
  })
}
