// The rules for what a load's ending does to its samples, and for the log that judges them.
part of state

fn keep_judgment_rules(before: State, after: State, edit tx: Tx) {
  endings_are_followed = after.loads.all_changes(before.loads, (_, old_row, new_row) => {
    old_row is none or (new_row is some(load) and samples_follow_ending(before, after, load))
  })

  kept_endings_are_followed =
    tx.keeps_rule("a load's samples follow how it ended", endings_are_followed)
  proved require kept_endings_are_followed

  logs_go_with_loads = after.loads.all_changes(before.loads, (id, _, new_row) => {
    new_row?.status != :judged or (after.logs.has(id) and not before.logs.has(id))
  })
    and after.logs.all_changes(before.logs, (id, _, new_row) => {
      readings = new_row else return true
      before.loads.get(id)?.status == :running
        and after.loads.get(id) is some(load)
        and load.is_judged_by(readings)
    })

  kept_logs_go_with_loads =
    tx.keeps_rule("a load is judged by the log that's saved", logs_go_with_loads)
  proved require kept_logs_go_with_loads

  logs_are_fixed = after.logs.all_old_rows(before.logs, _ => false)
  kept_logs_are_fixed = tx.keeps_rule("a log is never rewritten", logs_are_fixed)
  proved require kept_logs_are_fixed
}

fn samples_follow_ending(before: State, after: State, load: Load) -> Bool {
  load.places.all(place => {
    before.samples.get(place.sample) is some(was)
      and after.samples.get(place.sample) is some(now)
      and moves.follows_ending(was, now, place.judgment, load)
  })
}

spec fn judgments_count_the_log(before: State, after: State) -> Bool {
  every id: Text {
    if before.logs.row(id) is none and after.logs.row(id) is some(readings) {
      before.loads.row(id) is some(claimed)
        and after.loads.row(id) is some(load)
        and every place in load.places {
          before.samples.row(place.sample) is some(was)
            and after.samples.row(place.sample) is some(now)
            and place.judgment is some(judgment)
            and moves.counts_log(was, now, judgment, readings, claimed.rates)
        }
    }
  }
}
