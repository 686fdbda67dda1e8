// The team's accounts. Nobody can sign themselves up, since an account can command spacecraft.
import error
import json { Json }
import server/account
import server/http { Anyone, Created, NoLimit, Reply, Request, Response }
import server/members
import server/verbs { Verbs }
import ./access { Admin, Observer, Role }
import ./state { database }

pub fn add_routes(edit router: http.Router<Text>) {
  router.write("POST /logout", log_out)
  router.read("GET /members", list)
  router.write("DELETE /members/:id", remove)

  // These hash a password, so they get a longer time limit.
  router.with(members.slow, group => {
    group.write("POST /login", log_in)
    group.write("POST /me/password", change_password)
    group.write("POST /members", add)
  })
}

// server/members limits the rate of logins itself.
fn log_in(_: Anyone<NoLimit>, request: Request) -> Response {
  members.log_in_by_name(request, database)
}

fn log_out(caller: Observer, request: Request) -> Response {
  members.log_out(request, caller, database)
}

data PasswordChange is Json { old_password: account.Password, new_password: account.Password }

fn change_password(caller: Observer, request: Request, take change: PasswordChange) -> Response {
  PasswordChange { old_password, new_password } = take change
  members.new_password(request, caller, old_password, new_password, database, (_, member) => {
    http.json_of(200, member_view(member))
  })
}

data MemberView is Json { id: Text, name: Text, role: Role }
data MemberList is Json { members: List<MemberView> }

fn member_view(member: members.Member) -> MemberView {
  MemberView { id: member.id, name: member.name, role: Role.all[member.role] }
}

fn list(_: Admin) -> MemberList {
  MemberList { members: database.members().list().items.map(member_view) }
}

data NewMember is Json { name: Text, password: Text, role: Role }

fn add(admin: Admin, request: Request, new: NewMember) -> Response {
  password = members.hash_password(new.password, database)
  database.write(request, admin, (_, tx) => {
    member = members.add_account(edit tx, new.name, password, database)
    members.set_role(edit tx, member.id, Int(new.role), members.as_staff(admin), database)
    Created(MemberView { id: member.id, name: member.name, role: new.role }).respond()
  })
}

// Admins may remove each other, or one who left the team would keep their access for good. None may
// remove themselves, so one always remains.
fn remove(admin: Admin, request: Request, id: Str) -> Response {
  database.write(request, admin, (_, tx) => {
    if id == tx.user_id {
      fail error.conflict("ask another admin to remove you", code: "is_you")
    }

    members.remove_account(edit tx, id, members.allowed_by_app(), database)
    http.empty(204)
  })
}
