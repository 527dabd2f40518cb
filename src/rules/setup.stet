// The rules for how the lab is set up: its roles, its furnaces and its alloys.
part of state

fn keep_setup_rules(before: State, after: State, edit tx: Tx) {
  roles_by_manager = after.roles.all_changes(before.roles, (_, _, _) => tx.role >= manager_rank)
  kept_roles_by_manager = tx.keeps_rule("only a manager gives roles", roles_by_manager)
  proved require kept_roles_by_manager

  furnaces_by_manager =
    after.furnaces.all_changes(before.furnaces, (_, _, _) => tx.role >= manager_rank)
  kept_furnaces_by_manager = tx.keeps_rule("only a manager changes a furnace", furnaces_by_manager)
  proved require kept_furnaces_by_manager

  pairs_stay_apart = after.alloys.all_changes(before.alloys, (_, old_row, new_row) => {
    was = old_row else return true
    tx.role >= manager_rank
      or (new_row is some(now) and now.incompatible_with.has_all(was.incompatible_with))
  })

  kept_pairs_stay_apart = tx.keeps_rule("only a manager lifts an incompatibility", pairs_stay_apart)
  proved require kept_pairs_stay_apart

  // This judges what a change adds, since a proof starts from any rows at all.
  none_lists_itself = after.alloys.all_changes(before.alloys, (name, old_row, new_row) => {
    now = new_row else return true
    not now.incompatible_with.has(name)
      or (old_row is some(was) and was.incompatible_with.has(name))
  })

  kept_none_lists_itself = tx.keeps_rule("no alloy is incompatible with itself", none_lists_itself)
  proved require kept_none_lists_itself
}
