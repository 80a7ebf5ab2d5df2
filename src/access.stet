// Who may do what. Handlers don't test the caller themselves.
import error
import server/http
import ./state { Role, State }
import ./upload { Upload, auditors }

// Who is asking, with the role that they have in the state being read or changed.
pub check Viewer { pub readonly id: Text, pub readonly role: Role }

pub type Action = admit | upload | see_uploads

table may(role: Role, action: Action) -> Bool {
  :auditor | :admit or :see_uploads  => true
  :factory | :upload or :see_uploads => true
  _        | _                       => false
}

// Fails with 403 unless the caller's role allows the action.
pub fn permit(state: State, caller: http.SignedIn<Text>, action: Action) -> Viewer {
  claim if succeeds {
    result.id == caller.id and state.roles.row(caller.id) == result.role
  }

  role = state.roles.get(caller.id)
    else fail error.forbidden("an auditor has to give you a role first", code: "no_role")
  if not may(role, action) {
    fail error.forbidden("your role can't do that", code: "wrong_role")
  }

  Viewer { id: caller.id, role }
}

// The key that the viewer's rows have in a `reader` index.
pub fn Viewer.reader(self) -> Str {
  if @role is :auditor { auditors } else { @id }
}

// A buyer reaches an upload only through an order that cites it.
pub fn Viewer.sees_upload(self, upload: Upload) -> Bool {
  match @role {
    :auditor => true
    :factory => upload.factory.id == @id
    :buyer => false
  }
}

// Someone else's upload is none, as if it didn't exist.
pub fn find_upload(state: State, viewer: Viewer, id: Str) -> Upload? {
  upload = try state.uploads.get(id)
  if viewer.sees_upload(upload) { upload } else { none }
}
