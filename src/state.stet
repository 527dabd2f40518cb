// The stored data, and the rules that it follows. Each change is synced to disk before its response
// is sent.
import json { Json }
import server/saved_state { Tx }
import server/store
import ./harms
import ./lab/alloy { Alloy }
import ./lab/furnace { Furnace }
import ./lab/history { Entry, Event }
import ./lab/load { Load }
import ./lab/moves
import ./lab/sample { Run, Sample, Status }
import ./lab/setting { Setting }
import ./lab/temperature_log { Readings }

// The library's rank for a manager's account is at least this. Everyone else has 0, and a Role.
pub const manager_rank = 1

pub type Role = metallurgist | technician
pub Role is Json

pub data SampleIndexes { status: store.Index<Text> }

pub SampleIndexes is store.Indexes<Text, Sample> {
  fn add_keys(edit self, _id: Text, sample: Sample) { @status.add(sample.status.name) }
}

// These only have the loads that are running.
pub data LoadIndexes { furnace: store.Index<Text>, sample: store.Index<Text> }

pub LoadIndexes is store.Indexes<Text, Load> {
  fn add_keys(edit self, _id: Text, load: Load) {
    claim every name: Text {
      @furnace.has(name) == ((old @furnace).has(name) or load.occupies(name))
    }

    claim every id: Text {
      @sample.has(id) == ((old @sample).has(id) or load.is_running_with(id))
    }

    if load.status is :running {
      @furnace.add_unique(load.furnace)
      for place in load.places { @sample.add_unique(place.sample) }
    }
  }
}

pub type State {
  pub roles: store.Table<Text, Role> = store.Table(),        // by member id
  pub furnaces: store.Table<Text, Furnace> = store.Table(),  // by name
  pub alloys: store.Table<Text, Alloy> = store.Table(),      // by name
  // Ids sort in the order that they were made, so the oldest request comes first.
  pub samples: store.Table<Text, Sample, store.InMemory, SampleIndexes> = store.Table(),
  pub history: store.Table<(Text, Text), Entry> = store.Table(),  // by sample and entry id
  pub loads: store.Table<Text, Load, store.InMemory, LoadIndexes> = store.Table(),
  // These are by load id. They're large and seldom read, so they aren't kept in memory.
  pub logs: store.Table<Text, Readings, store.OnDisk> = store.Table(),
}

pub State is store.Tables

pub const database = saved_state.Database<State>.new()

// This is for an id that came from the store.
pub fn State.sample(self, id: Str) -> Sample {
  @samples.get(id) else panic("samples are never removed")
}

// Returns the id of the load that's in the furnace.
pub fn State.running_load(self, furnace: Str) -> Text? {
  claim (result is not none) == @is_busy(furnace)

  @loads.find(it => it.furnace, furnace).map(((id, _)) => id)
}

pub spec fn State.is_busy(self, furnace: Str) -> Bool {
  any id: Text { @loads.row(id) is some(load) and load.occupies(furnace) }
}

// Returns none unless a running load has the sample. Its ramp is the one from the claim, whatever
// has become of the furnace.
pub fn State.run_of(self, id: Str) -> Run? {
  (_, load) = try @loads.find(it => it.sample, id)
  place =
    load.places.first_where(it => it.sample == id) else panic("a load is indexed by its places")
  Run { minutes: load.setting.minutes, ramp_minutes: place.ramp_minutes }
}

// Returns the id of the load that held the sample, or none if it isn't held. Only a judgment holds
// a sample, and it isn't judged again while it's held, so that's the last one in its history.
pub fn State.held_by(self, id: Str) -> Text? {
  claim (result is not none) == (@samples.row(id)?.status == :held)
  claim if result is some(load) { @was_last_judged_in(id, load) }

  if @sample(id).status is not :held { return none }
  for row in @history.all().under(id).reversed() {
    if row.value().event is :judged(judged) { return judged.load }
  }

  panic("a held sample has been judged")
}

pub spec fn State.was_last_judged_in(self, id: Str, load: Str) -> Bool {
  any key: (Text, Text) {
    key.0 == id
      and @history.row(key)?.event is some(:judged(judged))
      and judged.load == load
      and every later: (Text, Text) {
        if later.0 == id and later.1 > key.1 { @history.row(later)?.event is not some(:judged(_)) }
      }
  }
}

pub spec fn State.entry_count(self, sample_id: Text) -> Int { @history.count_in(:under(sample_id)) }

pub fn State.record(edit self, edit tx: Tx, sample_id: Str, take event: Event) {
  claim every id: Text {
    @entry_count(id) == (old self).entry_count(id) + (if id == sample_id { 1 } else { 0 })
  }

  claim every key: (Text, Text) {
    @history.row(key) == (old @history).row(key)
      or ((old @history).row(key) is none
        and key.0 == sample_id
        and @history.row(key) == Entry { at: tx.now, by: tx.user_id, event: old event })
  }

  entry_id = tx.new_id()
  @history.insert((sample_id, entry_id), Entry { at: tx.now, by: tx.user_id, event })
}

pub State is saved_state.Stored {
  keeps_members = true

  // This runs after every change, whichever route made it. If a rule is broken, nothing is saved.
  fn rules(before: State, after: State, edit tx: Tx) {
    // A new table won't compile until it's listed here.
    State { roles, furnaces, alloys, samples, history, loads, logs } = after

    roles_by_manager = roles.all_changes(before.roles, (_, _, _) => tx.role >= manager_rank)
    kept_roles = tx.keeps_rule("only a manager gives roles", roles_by_manager)
    proved require kept_roles

    furnaces_by_manager =
      furnaces.all_changes(before.furnaces, (_, _, _) => tx.role >= manager_rank)
    kept_furnaces = tx.keeps_rule("only a manager changes a furnace", furnaces_by_manager)
    proved require kept_furnaces

    pairs_stay_apart = alloys.all_changes(before.alloys, (_, old_row, new_row) => {
      was = old_row else return true
      tx.role >= manager_rank
        or (new_row is some(now) and now.incompatible_with.has_all(was.incompatible_with))
    })

    kept_pairs = tx.keeps_rule("only a manager lifts an incompatibility", pairs_stay_apart)
    proved require kept_pairs

    // This judges what a change adds, since a proof starts from any rows at all.
    pairs_are_of_two = alloys.all_changes(before.alloys, (name, old_row, new_row) => {
      now = new_row else return true
      not now.incompatible_with.has(name)
        or (old_row is some(was) and was.incompatible_with.has(name))
    })

    kept_two = tx.keeps_rule("no alloy is incompatible with itself", pairs_are_of_two)
    proved require kept_two

    requests_are_fixed = samples.all_changes(before.samples, (_, old_row, new_row) => {
      was = old_row else return true
      new_row is some(now) and moves.keeps_request(was, now)
    })

    kept_requests =
      tx.keeps_rule("a request only changes in the durations ahead", requests_are_fixed)
    proved require kept_requests

    durations_by_owner = samples.all_changes(before.samples, (_, old_row, new_row) => {
      (some(was), some(now)) = (old_row, new_row) else return true
      now.steps == was.steps or was.metallurgist == tx.user_id
    })

    kept_durations = tx.keeps_rule("only its metallurgist changes a duration", durations_by_owner)
    proved require kept_durations

    holds_are_kept = samples.all_changes(before.samples, (_, old_row, new_row) => {
      was = old_row else return true
      was.status is not :held
        or was.metallurgist == tx.user_id
        or new_row?.progress() == was.progress()
    })

    kept_holds = tx.keeps_rule("only its metallurgist moves a held sample", holds_are_kept)
    proved require kept_holds

    withdrawn_by_owner = samples.all_changes(before.samples, (_, old_row, new_row) => {
      was = old_row else return true
      was.status is :withdrawn or new_row?.status != :withdrawn or was.metallurgist == tx.user_id
    })

    kept_withdrawals = tx.keeps_rule("only its metallurgist withdraws a sample", withdrawn_by_owner)
    proved require kept_withdrawals

    moves_in_order = samples.all_changes(before.samples, (_, old_row, new_row) => {
      now = new_row else return false
      if old_row is some(was) { moves.is_allowed(was, now) } else { moves.is_untreated(now) }
    })

    kept_moves = tx.keeps_rule("a sample only makes the allowed moves", moves_in_order)
    proved require kept_moves

    owners_by_manager = samples.all_changes(before.samples, (_, old_row, new_row) => {
      was = old_row else return true
      new_row?.metallurgist == was.metallurgist or tx.role >= manager_rank
    })

    kept_owners = tx.keeps_rule("only a manager hands a sample over", owners_by_manager)
    proved require kept_owners

    owners_have_role = samples.all_changes(before.samples, (_, old_row, new_row) => {
      now = new_row else return true
      old_row?.metallurgist == now.metallurgist or roles.get(now.metallurgist) == :metallurgist
    })

    kept_owner_roles = tx.keeps_rule("a sample only goes to a metallurgist", owners_have_role)
    proved require kept_owner_roles

    is_recorded = samples.all_changes(before.samples, (id, _, _) => {
      history.count_under(id) > before.history.count_under(id)
    })

    kept_records = tx.keeps_rule("each change to a sample is recorded", is_recorded)
    proved require kept_records

    history_is_fixed = history.all_old_rows(before.history, _ => false)
    kept_history = tx.keeps_rule("history is never rewritten", history_is_fixed)
    proved require kept_history

    decisions_are_followed = history.all_changes(before.history, ((id, _), _, new_row) => {
      entry = new_row else return true
      moves.agrees_on_decision(before.samples.get(id), samples.get(id), entry)
    })

    kept_decisions = tx.keeps_rule("a held sample moves as was decided", decisions_are_followed)
    proved require kept_decisions

    changes_are_shown = history.all_changes(before.history, ((id, _), _, new_row) => {
      entry = new_row else return true
      moves.agrees_on_duration(before.samples.get(id), samples.get(id), entry)
    })

    kept_changes = tx.keeps_rule("durations change as the history says", changes_are_shown)
    proved require kept_changes

    loads_by_technician =
      loads.all_changes(before.loads, (_, _, _) => before.roles.get(tx.user_id) == :technician)
    kept_loads = tx.keeps_rule("only a technician starts or ends a load", loads_by_technician)
    proved require kept_loads

    loads_start_ready = loads.all_changes(before.loads, (_, old_row, new_row) => {
      old_row is not none or (new_row is some(load) and before.is_ready_for(load))
    })

    kept_starts = tx.keeps_rule("a new load has waiting samples that fit", loads_start_ready)
    proved require kept_starts

    settings_suit = loads.all_changes(before.loads, (_, old_row, new_row) => {
      old_row is not none or (new_row is some(load) and before.setting_suits_all(load))
    })

    kept_settings = tx.keeps_rule("a load's setting suits every sample", settings_suit)
    proved require kept_settings

    rates_are_copied = loads.all_changes(before.loads, (_, old_row, new_row) => {
      old_row is not none or (new_row is some(load) and before.has_rates_of(load))
    })

    kept_rates = tx.keeps_rule("a new load has its furnace's rates", rates_are_copied)
    proved require kept_rates

    ramps_are_true = loads.all_changes(before.loads, (_, old_row, new_row) => {
      old_row is not none or (new_row is some(load) and before.has_ramps_of(load))
    })

    kept_ramps = tx.keeps_rule("each new place has its sample's ramp", ramps_are_true)
    proved require kept_ramps

    alloys_can_share = loads.all_changes(before.loads, (_, old_row, new_row) => {
      old_row is not none or (new_row is some(load) and not before.mixes_incompatible(load))
    })

    kept_alloys = tx.keeps_rule("incompatible alloys never share a load", alloys_can_share)
    proved require kept_alloys

    ends_once = loads.all_old_rows(before.loads, load => load.status is :running)
    kept_ends_once = tx.keeps_rule("a load that has ended never changes", ends_once)
    proved require kept_ends_once

    plans_are_fixed = loads.all_changes(before.loads, (_, old_row, new_row) => {
      was = old_row else return true
      new_row is some(now) and now.status is not :running and now.has_same_plan(was)
    })

    kept_plans = tx.keeps_rule("a load only changes by ending", plans_are_fixed)
    proved require kept_plans

    claims_are_timed = loads.all_changes(before.loads, (_, old_row, new_row) => {
      old_row is not none or new_row?.claimed_at == tx.now
    })

    kept_times = tx.keeps_rule("a load records when it was claimed", claims_are_timed)
    proved require kept_times

    heat_is_judged = loads.all_changes(before.loads, (_, old_row, new_row) => {
      was = old_row else return true
      tx.now - was.claimed_at <= 10m or new_row?.status is some(:judged | :log_lost)
    })

    kept_heat = tx.keeps_rule("after 10 minutes, a load ends by a log or a hold", heat_is_judged)
    proved require kept_heat

    places_agree = samples.all_changes(before.samples, (id, _, _) => after.status_fits_loads(id))
      and loads.all_changes(before.loads, (_, _, new_row) => {
        load = new_row else return false
        load.places.all(place => after.status_fits_loads(place.sample))
      })

    tx.guard_rule("a sample is in_load exactly when a running load has it", places_agree)

    endings_are_followed = loads.all_changes(before.loads, (_, old_row, new_row) => {
      old_row is none or (new_row is some(load) and samples_follow_ending(before, after, load))
    })

    kept_endings = tx.keeps_rule("a load's samples follow how it ended", endings_are_followed)
    proved require kept_endings

    logs_go_with_loads = loads.all_changes(before.loads, (id, _, new_row) => {
      new_row?.status != :judged or (logs.has(id) and not before.logs.has(id))
    })
      and logs.all_changes(before.logs, (id, _, new_row) => {
        readings = new_row else return true
        before.loads.get(id)?.status == :running
          and loads.get(id) is some(load)
          and load.is_judged_by(readings)
      })

    kept_judged = tx.keeps_rule("a load is judged by the log that's saved", logs_go_with_loads)
    proved require kept_judged

    logs_are_fixed = logs.all_old_rows(before.logs, _ => false)
    kept_logs = tx.keeps_rule("a log is never rewritten", logs_are_fixed)
    proved require kept_logs

    // These are quotas. They have a message, so going over one gets 409.
    tx.guard_rule(
      "furnace quota",
      furnaces.size() <= 200,
      message: "There are already 200 furnaces.",
    )

    tx.guard_rule("alloy quota", alloys.size() <= 500, message: "There are already 500 alloys.")

    // This only stops new requests, since a sample has to be able to come back from a load.
    queue_has_room = samples.size() == before.samples.size()
      or samples.count_by(it => it.status, Status.waiting.name) <= 10_000
    tx.guard_rule("queue quota", queue_has_room, message: "10,000 samples are already waiting.")

    // These would be too slow to check at each change, so they're only proved.
    if not tx.skips_proof {
      proved require if before.is_valid() { after.is_valid() }
      proved require judgments_count_the_log(before, after)
      proved require new_loads_serve_the_oldest(before, after)
      proved require harms.are_avoided(before, after, tx.user_id)
    }
  }
}

pub spec fn State.is_valid(self) -> Bool { @statuses_fit_loads() and @running_loads_are_apart() }

spec fn State.statuses_fit_loads(self) -> Bool {
  every id: Text {
    (@samples.row(id)?.status == :in_load) == any load_id: Text {
      @loads.row(load_id) is some(load) and load.is_running_with(id)
    }
  }
}

// No two running loads have the same furnace or the same sample.
spec fn State.running_loads_are_apart(self) -> Bool {
  every first: Text {
    every second: Text {
      if first != second and @loads.row(first) is some(a) and @loads.row(second) is some(b) {
        not (a.status is :running and b.occupies(a.furnace))
          and every id: Text { not (a.is_running_with(id) and b.is_running_with(id)) }
      }
    }
  }
}

pub proof fn new_state_is_valid() { claim State {}.is_valid() }

spec fn judgments_count_the_log(before: State, after: State) -> Bool {
  every id: Text {
    if before.logs.row(id) is none and after.logs.row(id) is some(readings) {
      before.loads.row(id) is some(claimed)
        and after.loads.row(id) is some(load)
        and every place in load.places {
          before.samples.row(place.sample) is some(was)
            and after.samples.row(place.sample) is some(now)
            and place.judgment is some(judgment)
            and moves.counts_log(was, now, judgment, readings, claimed.rates)
        }
    }
  }
}

spec fn new_loads_serve_the_oldest(before: State, after: State) -> Bool {
  every id: Text {
    if before.loads.row(id) is none and after.loads.row(id) is some(load) {
      before.oldest_leads(load)
    }
  }
}

pub spec fn State.oldest_leads(self, load: Load) -> Bool {
  load.places.size > 0 and every id: Text {
    if @is_work_for(load.furnace, id) { load.places[0].sample <= id }
  }
}

// Whether the sample is waiting, and some setting of this furnace would suit it.
pub spec fn State.is_work_for(self, furnace_name: Str, sample_id: Str) -> Bool {
  @furnaces.row(furnace_name) is some(furnace)
    and @samples.row(sample_id) is some(sample)
    and sample.status is :waiting
    and any setting: Setting { setting.suits(furnace, sample) }
}

fn samples_follow_ending(before: State, after: State, load: Load) -> Bool {
  load.places.all(place => {
    before.samples.get(place.sample) is some(was)
      and after.samples.get(place.sample) is some(now)
      and moves.follows_ending(was, now, place.judgment, load)
  })
}

fn State.status_fits_loads(self, id: Str) -> Bool {
  is_in_load = @samples.get(id)?.status == :in_load
  @loads.count_by(it => it.sample, id) == if is_in_load { 1 } else { 0 }
}

pub fn State.is_ready_for(self, load: Load) -> Bool {
  furnace = @furnaces.get(load.furnace) else return false
  load.status is :running
    and load.log is none
    and furnace.in_service
    and 1 <= load.places.size <= furnace.capacity
    and not load.repeats_a_sample()
    and load.places.all(place => {
      @samples.get(place.sample) is some(sample) and place.is_new_place_of(sample)
    })
}

pub fn State.setting_suits_all(self, load: Load) -> Bool {
  furnace = @furnaces.get(load.furnace) else return false
  load.places.all(place => {
    @samples.get(place.sample) is some(sample) and load.setting.suits(furnace, sample)
  })
}

pub fn State.has_rates_of(self, load: Load) -> Bool {
  furnace = @furnaces.get(load.furnace) else return false
  load.rates.heating_per_minute == furnace.heating_per_minute
    and load.rates.cooling_per_minute == furnace.cooling_per_minute
}

pub fn State.has_ramps_of(self, load: Load) -> Bool {
  furnace = @furnaces.get(load.furnace) else return false
  load.places.all(place => {
    @samples.get(place.sample) is some(sample)
      and place.ramp_minutes == load.setting.ramp_minutes(furnace, sample)
  })
}

// `is_ready_for` sees to it that each place has its sample's alloy.
pub fn State.mixes_incompatible(self, load: Load) -> Bool {
  any at, place in load.places {
    @alloys.get(place.alloy) is some(alloy) and any other_at, other in load.places {
      other_at != at and alloy.incompatible_with.has(other.alloy)
    }
  }
}
