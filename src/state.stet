// The stored data, and the rules that every change to it has to pass.
import json
import server/saved_state { Tx }
import server/store

pub type Role = factory | buyer | auditor
pub Role is json.Json

// The library's role for the auditor who is named in the settings. Nobody else is given one.
pub const founder_rank = 1

pub type State {
  pub roles: store.Table<Text, Role> = store.Table(),  // by member id
}

pub State is store.Tables

pub const database = saved_state.Database<State>.new()

pub State is saved_state.Stored {
  keeps_members = true

  fn rules(before: State, after: State, edit tx: Tx) {
    // A new table won't compile until it's listed here.
    State { roles } = after
    role = before.roles.get(tx.user_id)

    // Since nobody changes their own role, there's always an auditor left.
    by_auditor = roles.all_changes(before.roles, (member, old_role, _) => {
      if member == tx.user_id {
        old_role is none and tx.role == founder_rank
      } else {
        role == :auditor
      }
    })

    tx.guard_rule("a role is changed only by an auditor, and not their own", by_auditor)
  }
}
