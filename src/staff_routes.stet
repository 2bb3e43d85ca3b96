// The principal appoints office staff from among those who have signed up. They're named by the id
// that signing up gave them, since anyone could have signed up under a colleague's name.
import error
import json { Json }
import server/http { Request, Response }
import server/members { Member }
import server/verbs { Verbs }
import ./access { Principal }
import ./state { database }

pub fn add_routes(edit router: http.Router<Text>) {
  router.read("GET /staff", list)
  router.write("PUT /staff/:id", appoint)
  router.write("DELETE /staff/:id", dismiss)
}

data StaffList is Json { staff: List<Member> }

fn list(_: Principal, request: Request) -> StaffList {
  everyone = database.members()
  request.compute(() => {
    StaffList { staff: everyone.list().items.filter(member => member.role >= access.office_role) }
  })
}

fn appoint(principal: Principal, request: Request, id: Str) -> Response {
  set_role(principal, request, id, access.office_role)
}

fn dismiss(principal: Principal, request: Request, id: Str) -> Response {
  set_role(principal, request, id, access.family_role)
}

// A new principal has to be able to dismiss the old one, which the library's own rule for staff
// wouldn't allow. Nobody may change their own role, and `accounts.leave` refuses the only
// principal, so one always remains.
fn set_role(principal: Principal, request: Request, id: Str, role: Int) -> Response {
  database.write(request, principal.caller, (_, tx) => {
    if id == tx.user_id {
      fail error.conflict("you can't change your own role", code: "own_role")
    }

    _ = error.found(tx.members.get(id))
    members.set_role(edit tx, id, role, members.allowed_by_app(), database)
    tx.withhold_stored_responses(id)
    http.empty(204)
  })
}
