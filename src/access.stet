// Who may do what. Handlers don't test the caller themselves.
import error
import server/http
import ./state { Role, State }

// Who is asking, with the role that they have in the state being read or changed.
pub check Viewer { pub readonly id: Text, pub readonly role: Role }

pub type Action = admit | upload

table may(role: Role, action: Action) -> Bool {
  :auditor | :admit  => true
  :factory | :upload => true
  _        | _       => false
}

// Fails with 403 unless the caller's role allows the action.
pub fn permit(state: State, caller: http.SignedIn<Text>, action: Action) -> Viewer {
  claim if succeeds {
    result.id == caller.id and state.roles.row(caller.id) == result.role
  }

  role = state.roles.get(caller.id)
    else fail error.forbidden("an auditor has to give you a role first", code: "no_role")
  if not may(role, action) {
    fail error.forbidden("your role can't do that", code: "wrong_role")
  }

  Viewer { id: caller.id, role }
}
