// The stored data, and the rules that every change to it has to follow.
import json { Json }
import server/saved_state { Tx }
import server/store

// The library's role for an admin. It's apart from a `Role`, which an admin hands out.
pub const admin_role = 1

pub type Role = customer | station | quality
pub Role is Json

pub type State {
  pub roles: store.Table<Text, Role> = store.Table(),  // by member id
}

pub State is store.Tables

pub const database = saved_state.Database<State>.new()

// Deletes what belongs to a member who has left. The library calls it as that member.
pub fn State.remove_member(edit self, edit tx: Tx, _member_id: Str) {
  State { roles: _ } = self  // A new table won't compile until it's listed here.
  @roles.remove(tx.user_id)
}

pub State is saved_state.Stored {
  keeps_members = true

  // This runs after every change, whichever route made it. If a rule is broken, nothing is saved.
  fn rules(before: State, after: State, edit tx: Tx) {
    State { roles } = after  // A new table won't compile until it's listed here.

    given_by_admin = roles.all_changes(before.roles, (member, _, role) => {
      tx.role >= admin_role or (member == tx.user_id and role is none)
    })

    tx.guard_rule("only an admin gives roles", given_by_admin)
  }
}
