// Signing up, logging in, changing a password and leaving.
import error
import json { Json }
import server/account
import server/http { Anyone, NoLimit, Request, Response, SignedIn }
import server/members
import server/verbs { Verbs }
import ./access
import ./join_code
import ./state { database, State }

pub fn add_routes(edit router: http.Router<Text>) {
  router.write("POST /logout", log_out)

  // These hash a password, so they get a longer time limit.
  router.with(members.slow, group => {
    group.write("POST /join", join)
    group.write("POST /login", log_in)
    group.write("POST /password", change_password)
    group.write("DELETE /me", leave)
  })

  members.on_removed(edit router, database, State.remove_member)
}

// server/members limits the rate of these two itself, and join_code that of wrong codes.
fn join(_: Anyone<NoLimit>, request: Request) -> Response {
  join_code.check(request)
  members.sign_up_by_name(request, database)
}

fn log_in(_: Anyone<NoLimit>, request: Request) -> Response {
  members.log_in_by_name(request, database)
}

fn log_out(caller: SignedIn<Text>, request: Request) -> Response {
  members.log_out(request, caller, database)
}

data NewPassword is Json { old_password: account.Password, new_password: account.Password }

fn change_password(caller: SignedIn<Text>, request: Request, body: NewPassword) -> Response {
  members.new_password(
    request,
    caller,
    body.old_password,
    body.new_password,
    database,
    (_, member) => { member.to_response() },
  )
}

// This long after logging in, a member has to send their password to leave.
const password_grace = 10m

fn leave(caller: SignedIn<Text>, request: Request) -> Response {
  password = account.password_if_sent(request)
  if caller.role < access.principal_role {
    return members.delete_account(request, caller, password, database, password_grace)
  }

  // The successor is looked for in the same change, or two principals could both leave at once.
  members.confirm_caller(request, caller, password, database, password_grace)
  database.write(request, caller, (_, tx) => {
    has_successor = tx.members.list().items.any(member => {
      member.role >= access.principal_role and member.id != tx.user_id
    })

    if not has_successor {
      fail error.conflict("the only principal can't leave", code: "last_principal")
    }

    id = copy tx.user_id
    members.remove_account(edit tx, id, members.as_self(), database)
    http.empty(204)
  })
}
