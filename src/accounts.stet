// Signing up, logging in, and the roles that auditors hand out. Accounts are never deleted or
// renamed, because the evidence names them.
import error
import json { Json }
import server/http { Anyone, NoLimit, Request, Response, SignedIn }
import server/members
import server/verbs { Verbs }
import ./access
import ./state { database, founder_rank, Role }

pub fn add_routes(edit router: http.Router<Text>) {
  router.write("POST /logout", log_out)
  router.write("PUT /members/:name/role", set_role)

  // These hash a password, so they get a longer time limit.
  router.with(members.slow, group => {
    group.write("POST /join", join)
    group.write("POST /login", log_in)
  })
}

// Adds the auditor who is named in the settings, unless that was done at an earlier start.
pub fn add_first_auditor() {
  members.add_admin_from_env_with(
    "AUDITOR_NAME",
    "AUDITOR_PASSWORD",
    database,
    founder_rank,
    (draft, auditor) => { draft.state.roles.insert(auditor.id, :auditor) },
  )
}

// server/members limits the rate of `join` and `log_in` itself.
fn join(_: Anyone<NoLimit>, request: Request) -> Response {
  // The library won't find a member by an email address until it's confirmed, and we send no mail.
  login = members.login_in(request, "name")
  error.check(not login.name.has('@'), "a name can't have an @", code: "bad_name")
  members.sign_up_by_name(request, database)
}

fn log_in(_: Anyone<NoLimit>, request: Request) -> Response {
  members.log_in_by_name(request, database)
}

fn log_out(caller: SignedIn<Text>, request: Request) -> Response {
  members.log_out(request, caller, database)
}

// `role` has to be sent, and null takes the member's role away.
data NewRole is Json { role: Role?? }

fn set_role(caller: SignedIn<Text>, request: Request, name: Str, new: NewRole) -> Response {
  database.write(request, caller, (state, tx) => {
    auditor = access.permit(state, caller, :admit)
    role = error.check_field("role", new.role, "is needed")
    member = error.found(tx.members.by_name(name))
    if member.id == auditor.id {
      fail error.conflict("you can't change your own role", code: "own_role")
    }

    if role is some(given) {
      state.roles.put(member.id, given)
    } else {
      state.roles.remove(member.id)
    }

    tx.withhold_stored_responses(member.id)
    http.empty(204)
  })
}
