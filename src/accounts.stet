// Accounts. Nobody signs themselves up, since one person with two accounts could give their own
// reading its second look.
import error
import json { Json }
import server/account { Password }
import server/http { Anyone, Created, NoLimit, Request, Response, SignedIn, Staff }
import server/members
import server/verbs { Verbs }
import ./role { Role }
import ./state { database }

pub fn add_routes(edit router: http.Router<Text>) {
  router.write("POST /logout", log_out)
  router.write("PUT /members/:name/access", set_access)

  // These hash a password, so they get a longer time limit.
  router.with(members.slow, group => {
    group.write("POST /login", log_in)
    group.write("POST /password", change_password)
    group.write("POST /members", add_member)
    group.write("PUT /members/:name/password", reset_password)
  })
}

// server/members limits the rate of this itself.
fn log_in(_: Anyone<NoLimit>, request: Request) -> Response {
  members.log_in_by_name(request, database)
}

fn log_out(caller: SignedIn<Text>, request: Request) -> Response {
  members.log_out(request, caller, database)
}

data NewPassword is Json { old_password: Password, password: Password }

fn change_password(caller: SignedIn<Text>, request: Request, new: NewPassword) -> Response {
  members.new_password(request, caller, new.old_password, new.password, database, (_, member) => {
    http.json_of(200, member)
  })
}

data NewMember is Json { name: Text, password: Text, role: Role = :analyst }
data AddedMember is Json { name: Text, role: Role }

fn add_member(caller: Staff<Text>, request: Request, new: NewMember) -> Response {
  hash = members.hash_password(new.password, database)
  database.write(request, caller, (_, tx) => {
    member = members.add_account(edit tx, new.name, hash, database)

    // `by_name` wouldn't find a member whose name is an email address until that's confirmed.
    members.confirm_address(edit tx, member.id, member.name, members.as_staff(caller), database)
    members.set_role(edit tx, member.id, new.role.rank, members.as_staff(caller), database)
    Created(AddedMember { name: member.name, role: new.role }).respond()
  })
}

data Access is Json { enabled: Bool }

// Accounts are disabled and never removed, so that each reading keeps its analyst's name.
fn set_access(caller: Staff<Text>, request: Request, name: Str, access: Access) -> Response {
  database.write(request, caller, (_, tx) => {
    member = error.found(tx.members.by_name(name))
    if access.enabled {
      members.enable(edit tx, member.id, members.as_staff(caller), database)
    } else {
      members.disable(edit tx, member.id, members.as_staff(caller), database)
    }

    http.empty(204)
  })
}

data Reset is Json { password: Text }

// `as_staff` covers only members whose role is lower than the caller's.
fn reset_password(caller: Staff<Text>, request: Request, name: Str, reset: Reset) -> Response {
  hash = members.hash_password(reset.password, database)
  database.write(request, caller, (_, tx) => {
    member = error.found(tx.members.by_name(name))
    members.set_password(edit tx, member.id, hash, members.as_staff(caller), database)
    http.empty(204)
  })
}
