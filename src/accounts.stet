// Signing up, logging in, leaving, and appointing moderators.
import error
import server/account
import server/http { Anyone, NoLimit, Request, Response, SignedIn, Staff }
import server/members
import server/rules
import server/saved_state { Tx }
import server/verbs { Verbs }
import ./state { admin_role, database, moderator_role }

pub fn add_routes(edit router: http.Router<Text>) {
  router.write("POST /logout", log_out)
  router.write("PUT /moderators/:id", appoint)
  router.write("DELETE /moderators/:id", dismiss)

  // These hash a password, so they get a longer time limit.
  router.with(members.slow, group => {
    group.write("POST /join", join)
    group.write("POST /login", log_in)
    group.write("DELETE /me", leave)
  })
}

// server/members limits the rate of these two itself.
fn join(_: Anyone<NoLimit>, request: Request) -> Response {
  members.sign_up_by_name(request, database)
}

fn log_in(_: Anyone<NoLimit>, request: Request) -> Response {
  members.log_in_by_name(request, database)
}

fn log_out(caller: SignedIn<Text>, request: Request) -> Response {
  members.log_out(request, caller, database)
}

// Ten minutes after logging in, a member has to send their password to do this. Their charts
// stay in the library, with their name.
fn leave(caller: SignedIn<Text>, request: Request) -> Response {
  password = account.password_if_sent(request)
  if not has_just_logged_in(caller) {
    members.confirm_password(request, caller, password else account.Password(""), database)
  }

  database.write(request, caller, (_, tx) => {
    remove_caller(edit tx)
    http.empty(204)
  })
}

fn has_just_logged_in(caller: SignedIn<Text>) -> Bool {
  now = Clock.now()
  sessions = database.members().list_sessions(rules.caller(caller))
  sessions.any(session => session.is_current and now - session.started_at < 10m)
}

// The check is in the same change as the removal, so two admins can't each count on the other.
fn remove_caller(edit tx: Tx) {
  if is_last_admin(tx) {
    fail error.conflict(
      "the last admin can't leave, since nobody could then choose the moderators",
      code: "last_admin",
    )
  }

  members.remove_account(edit tx, tx.user_id, members.as_self(), database)
}

fn is_last_admin(tx: Tx) -> Bool {
  tx.role >= admin_role
    and not tx.members.list().items
      .any(other => other.role >= admin_role and other.id != tx.user_id)
}

fn appoint(caller: Staff<Text>, request: Request, id: Str) -> Response {
  set_role(caller, request, id, moderator_role)
}

fn dismiss(caller: Staff<Text>, request: Request, id: Str) -> Response {
  set_role(caller, request, id, 0)
}

fn set_role(caller: Staff<Text>, request: Request, id: Str, role: Int) -> Response {
  if caller.role < admin_role { fail error.forbidden("only an admin chooses the moderators") }
  database.write(request, caller, (_, tx) => {
    member = error.found(tx.members.get(id))
    members.set_role(edit tx, member.id, role, members.as_staff(caller), database)
    http.empty(204)
  })
}
