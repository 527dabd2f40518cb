// The rules for who changes a load, how and when, and for which samples the running loads have.
part of state

fn keep_load_rules(before: State, after: State, edit tx: Tx) {
  loads_by_technician =
    after.loads.all_changes(before.loads, (_, _, _) => before.roles.get(tx.user_id) == :technician)
  kept_loads_by_technician =
    tx.keeps_rule("only a technician starts or ends a load", loads_by_technician)
  proved require kept_loads_by_technician

  ended_loads_are_fixed = after.loads.all_old_rows(before.loads, load => load.status is :running)
  kept_ended_loads_are_fixed =
    tx.keeps_rule("a load that has ended never changes", ended_loads_are_fixed)
  proved require kept_ended_loads_are_fixed

  plans_are_fixed = after.loads.all_changes(before.loads, (_, old_row, new_row) => {
    was = old_row else return true
    new_row is some(now) and now.status is not :running and now.has_same_plan(was)
  })

  kept_plans_are_fixed = tx.keeps_rule("a load only changes by ending", plans_are_fixed)
  proved require kept_plans_are_fixed

  no_late_cancellation = after.loads.all_changes(before.loads, (_, old_row, new_row) => {
    was = old_row else return true
    tx.now - was.claimed_at <= 10m or new_row?.status is some(:judged | :log_lost)
  })

  kept_no_late_cancellation =
    tx.keeps_rule("after 10 minutes, a load ends by a log or a hold", no_late_cancellation)
  proved require kept_no_late_cancellation

  // This can be broken from either side. It's only guarded here, since its proof has to start from
  // a valid state, and so goes by `is_valid`.
  samples_agree =
    after.samples.all_changes(before.samples, (id, _, _) => after.status_fits_loads(id))
  loads_agree = after.loads.all_changes(before.loads, (_, _, new_row) => {
    load = new_row else return false
    load.places.all(place => after.status_fits_loads(place.sample))
  })

  both_agree = samples_agree and loads_agree
  tx.guard_rule("a sample is in_load exactly when a running load has it", both_agree)
}

fn State.status_fits_loads(self, id: Str) -> Bool {
  is_in_load = @samples.get(id)?.status == :in_load
  @loads.count_by(it => it.sample, id) == if is_in_load { 1 } else { 0 }
}

pub spec fn State.is_valid(self) -> Bool { @statuses_fit_loads() and @running_loads_are_apart() }

spec fn State.statuses_fit_loads(self) -> Bool {
  every id: Text {
    (@samples.row(id)?.status == :in_load) == any load_id: Text {
      @loads.row(load_id) is some(load) and load.is_running_with(id)
    }
  }
}

// No two running loads have the same furnace or the same sample.
spec fn State.running_loads_are_apart(self) -> Bool {
  every first: Text {
    every second: Text {
      if first != second and @loads.row(first) is some(a) and @loads.row(second) is some(b) {
        not (a.status is :running and b.occupies(a.furnace))
          and every id: Text { not (a.is_running_with(id) and b.is_running_with(id)) }
      }
    }
  }
}

pub proof fn new_state_is_valid() { claim State {}.is_valid() }
