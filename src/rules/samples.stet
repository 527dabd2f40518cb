// The rules for samples and their histories.
part of state

fn keep_sample_rules(before: State, after: State, edit tx: Tx) {
  requests_are_fixed = after.samples.all_changes(before.samples, (_, old_row, new_row) => {
    was = old_row else return true
    new_row is some(now) and moves.keeps_request(was, now)
  })

  kept_requests_are_fixed =
    tx.keeps_rule("a request only changes in the durations ahead", requests_are_fixed)
  proved require kept_requests_are_fixed

  durations_by_owner = after.samples.all_changes(before.samples, (_, old_row, new_row) => {
    (some(was), some(now)) = (old_row, new_row) else return true
    now.steps == was.steps or was.metallurgist == tx.user_id
  })

  kept_durations_by_owner =
    tx.keeps_rule("only its metallurgist changes a duration", durations_by_owner)
  proved require kept_durations_by_owner

  held_moved_by_owner = after.samples.all_changes(before.samples, (_, old_row, new_row) => {
    was = old_row else return true
    was.status is not :held
      or was.metallurgist == tx.user_id
      or new_row?.progress() == was.progress()
  })

  kept_held_moved_by_owner =
    tx.keeps_rule("only its metallurgist moves a held sample", held_moved_by_owner)
  proved require kept_held_moved_by_owner

  withdrawn_by_owner = after.samples.all_changes(before.samples, (_, old_row, new_row) => {
    was = old_row else return true
    was.status is :withdrawn or new_row?.status != :withdrawn or was.metallurgist == tx.user_id
  })

  kept_withdrawn_by_owner =
    tx.keeps_rule("only its metallurgist withdraws a sample", withdrawn_by_owner)
  proved require kept_withdrawn_by_owner

  moves_are_allowed = after.samples.all_changes(before.samples, (_, old_row, new_row) => {
    now = new_row else return false
    if old_row is some(was) { moves.is_allowed(was, now) } else { moves.is_untreated(now) }
  })

  kept_moves_are_allowed = tx.keeps_rule("a sample only makes the allowed moves", moves_are_allowed)
  proved require kept_moves_are_allowed

  handovers_by_manager = after.samples.all_changes(before.samples, (_, old_row, new_row) => {
    was = old_row else return true
    new_row?.metallurgist == was.metallurgist or tx.role >= manager_rank
  })

  kept_handovers_by_manager =
    tx.keeps_rule("only a manager hands a sample over", handovers_by_manager)
  proved require kept_handovers_by_manager

  owners_have_role = after.samples.all_changes(before.samples, (_, old_row, new_row) => {
    now = new_row else return true
    old_row?.metallurgist == now.metallurgist or after.roles.get(now.metallurgist) == :metallurgist
  })

  kept_owners_have_role = tx.keeps_rule("a sample only goes to a metallurgist", owners_have_role)
  proved require kept_owners_have_role
}

fn keep_history_rules(before: State, after: State, edit tx: Tx) {
  changes_are_recorded = after.samples.all_changes(before.samples, (id, _, _) => {
    after.history.count_under(id) > before.history.count_under(id)
  })

  kept_changes_are_recorded =
    tx.keeps_rule("each change to a sample is recorded", changes_are_recorded)
  proved require kept_changes_are_recorded

  history_is_fixed = after.history.all_old_rows(before.history, _ => false)
  kept_history_is_fixed = tx.keeps_rule("history is never rewritten", history_is_fixed)
  proved require kept_history_is_fixed

  decisions_are_followed = after.history.all_changes(before.history, ((id, _), _, new_row) => {
    entry = new_row else return true
    moves.agrees_on_decision(before.samples.get(id), after.samples.get(id), entry)
  })

  kept_decisions_are_followed =
    tx.keeps_rule("a held sample moves as was decided", decisions_are_followed)
  proved require kept_decisions_are_followed

  durations_match_history = after.history.all_changes(before.history, ((id, _), _, new_row) => {
    entry = new_row else return true
    moves.agrees_on_duration(before.samples.get(id), after.samples.get(id), entry)
  })

  kept_durations_match_history =
    tx.keeps_rule("durations change as the history says", durations_match_history)
  proved require kept_durations_match_history
}
