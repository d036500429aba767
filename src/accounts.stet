// Signing up, logging in and leaving, and the roles that an admin gives to members.
import error
import json { Json }
import server/account
import server/http { Anyone, NoLimit, Request, Response, SignedIn, Staff }
import server/members
import server/verbs { Verbs }
import ./room
import ./state { database, Role, State }

pub fn add_routes(edit router: http.Router<Text>) {
  router.read("GET /me", show_me)
  router.write("POST /logout", log_out)
  router.write("PUT /members/:name/role", set_role)

  // These hash a password, so they get a longer time limit.
  router.with(members.slow, group => {
    group.write("POST /join", join)
    group.write("POST /login", log_in)
    group.write("DELETE /me", leave)
  })

  members.on_removed(edit router, database, State.remove_member)
}

// server/members limits the rate of these two itself.
fn join(_: Anyone<NoLimit>, request: Request) -> Response {
  room.check(room.measure().fits_key_or_member())
  members.sign_up_by_name(request, database)
}

fn log_in(_: Anyone<NoLimit>, request: Request) -> Response {
  members.log_in_by_name(request, database)
}

fn log_out(caller: SignedIn<Text>, request: Request) -> Response {
  members.log_out(request, caller, database)
}

// Ten minutes after logging in, a member has to send their password to do this.
fn leave(caller: SignedIn<Text>, request: Request) -> Response {
  password = account.password_if_sent(request)
  members.delete_account(request, caller, password, database, password_grace: 600s)
}

data Me { id: Text, role: Role? }
Me is Json { writes_null = true }

fn show_me(caller: SignedIn<Text>) -> Me {
  Me { id: caller.id, role: database.state().roles.get(caller.id) }
}

// The role has to be sent, and a null takes it away.
data NewRole is Json { role: Role?? }

fn set_role(admin: Staff<Text>, request: Request, name: Str, new: NewRole) -> Response {
  wanted = error.check_field("role", new.role, "is needed")
  database.write(request, admin, (state, tx) => {
    // No name is confirmed here, so an email address is a name like any other.
    member = error.found(tx.members.any_by_name(name))
    match wanted {
      some(role) => state.roles.put(member.id, role)
      none => state.roles.remove(member.id)
    }

    http.empty(204)
  })
}
