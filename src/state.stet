// The stored data, and the rules that it follows. Each change is synced to disk before its response
// is sent.
import json { Json }
import server/saved_state { Tx }
import server/store
import ./lab/alloy { Alloy }
import ./lab/furnace { Furnace }

// The library's rank for a manager's account. Everyone else has 0, and a Role.
pub const manager_rank = 1

pub type Role = metallurgist | technician
pub Role is Json

pub type State {
  pub roles: store.Table<Text, Role> = store.Table(),        // by member id
  pub furnaces: store.Table<Text, Furnace> = store.Table(),  // by name
  pub alloys: store.Table<Text, Alloy> = store.Table(),      // by name
}

pub State is store.Tables

pub const database = saved_state.Database<State>.new()

pub State is saved_state.Stored {
  keeps_members = true

  // This runs after every change, whichever route made it. If a rule is broken, nothing is saved.
  fn rules(before: State, after: State, edit tx: Tx) {
    // A new table won't compile until it's listed here.
    State { roles, furnaces, alloys } = after

    roles_by_manager = roles.all_changes(before.roles, (_, _, _) => tx.role >= manager_rank)
    tx.guard_rule("only a manager gives roles", roles_by_manager)

    furnaces_by_manager =
      furnaces.all_changes(before.furnaces, (_, _, _) => tx.role >= manager_rank)
    tx.guard_rule("only a manager changes a furnace", furnaces_by_manager)

    // These are quotas. They have a message, so going over one gets 409.
    tx.guard_rule(
      "furnace quota",
      furnaces.size() <= 200,
      message: "There are already 200 furnaces.",
    )

    tx.guard_rule("alloy quota", alloys.size() <= 500, message: "There are already 500 alloys.")
  }
}
