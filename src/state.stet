// The stored data, and the rules that every change to it has to pass.
import json
import server/saved_state { Tx }
import server/store
import ./ledger { Ledger }
import ./upload { Uploads }

pub type Role = factory | buyer | auditor
pub Role is json.Json

// The library's role for the auditor who is named in the settings. Nobody else is given one.
pub const founder_rank = 1

pub type State {
  pub roles: store.Table<Text, Role> = store.Table(),  // by member id
  pub uploads: Uploads = store.Table(),
  pub ledger: Ledger = Ledger.new(),
}

pub State is store.Tables

pub const database = saved_state.Database<State>.new()

pub State is saved_state.Stored {
  keeps_members = true
  keeps_files = true

  fn rules(before: State, after: State, edit tx: Tx) {
    // A new table won't compile until it's listed here.
    State { roles, uploads, ledger } = after
    role = before.roles.get(tx.user_id)

    // Since nobody changes their own role, there's always an auditor left.
    by_auditor = roles.all_changes(before.roles, (member, old_role, _) => {
      if member == tx.user_id {
        old_role is none and tx.role == founder_rank
      } else {
        role == :auditor
      }
    })

    tx.guard_rule("a role is changed only by an auditor, and not their own", by_auditor)

    tx.guard_rule(
      "an upload is never changed or removed",
      uploads.all_old_rows(before.uploads, _ => false),
    )

    own_uploads = uploads.all_new_values(
      before.uploads,
      row => row.factory.id,
      id => id == tx.user_id and role == :factory,
    )
    tx.guard_rule("an upload belongs to the factory that made it", own_uploads)

    fixed_terms = ledger.certificates.all_old_rows(before.ledger.certificates, _ => false)
    tx.guard_rule("a certificate keeps its terms", fixed_terms)
  }
}
