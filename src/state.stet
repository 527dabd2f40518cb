// The stored data and its lookups. Each change has to pass the rules in src/rules/, and is synced
// to disk before its response is sent.
part rules/setup, rules/samples, rules/new_loads, rules/loads, rules/judgments, rules/quotas

import json { Json }
import server/saved_state { Tx }
import server/store
import ./harms
import ./lab/alloy { Alloy }
import ./lab/furnace { Furnace }
import ./lab/history { Entry, Event }
import ./lab/load { Load }
import ./lab/moves
import ./lab/sample { Run, Sample, Status }
import ./lab/setting { Setting }
import ./lab/temperature_log { Readings }

// The library's rank for a manager's account is at least this. Everyone else has 0, and a Role.
pub const manager_rank = 1

pub type Role = metallurgist | technician
pub Role is Json

pub data SampleIndexes { status: store.Index<Text> }

pub SampleIndexes is store.Indexes<Text, Sample> {
  fn add_keys(edit self, _id: Text, sample: Sample) { @status.add(sample.status.name) }
}

// These only have the loads that are running.
pub data LoadIndexes { furnace: store.Index<Text>, sample: store.Index<Text> }

pub LoadIndexes is store.Indexes<Text, Load> {
  fn add_keys(edit self, _id: Text, load: Load) {
    claim every name: Text {
      @furnace.has(name) == ((old @furnace).has(name) or load.occupies(name))
    }

    claim every id: Text {
      @sample.has(id) == ((old @sample).has(id) or load.is_running_with(id))
    }

    if load.status is :running {
      @furnace.add_unique(load.furnace)
      for place in load.places { @sample.add_unique(place.sample) }
    }
  }
}

pub type State {
  pub roles: store.Table<Text, Role> = store.Table(),        // by member id
  pub furnaces: store.Table<Text, Furnace> = store.Table(),  // by name
  pub alloys: store.Table<Text, Alloy> = store.Table(),      // by name
  // Ids sort in the order that they were made, so the oldest request comes first.
  pub samples: store.Table<Text, Sample, store.InMemory, SampleIndexes> = store.Table(),
  pub history: store.Table<(Text, Text), Entry> = store.Table(),  // by sample and entry id
  pub loads: store.Table<Text, Load, store.InMemory, LoadIndexes> = store.Table(),
  // These are by load id. They're large and seldom read, so they aren't kept in memory.
  pub logs: store.Table<Text, Readings, store.OnDisk> = store.Table(),
}

pub State is store.Tables

pub const database = saved_state.Database<State>.new()

// This is for an id that came from the store.
pub fn State.sample(self, id: Str) -> Sample {
  @samples.get(id) else panic("samples are never removed")
}

// Returns the id of the load that's in the furnace.
pub fn State.running_load(self, furnace: Str) -> Text? {
  claim (result is not none) == @is_busy(furnace)

  @loads.find(it => it.furnace, furnace).map(((id, _)) => id)
}

pub spec fn State.is_busy(self, furnace: Str) -> Bool {
  any id: Text { @loads.row(id) is some(load) and load.occupies(furnace) }
}

// Returns none unless a running load has the sample. Its ramp is the one from the claim, whatever
// has become of the furnace.
pub fn State.run_of(self, id: Str) -> Run? {
  (_, load) = try @loads.find(it => it.sample, id)
  place =
    load.places.first_where(it => it.sample == id) else panic("a load is indexed by its places")
  Run { minutes: load.setting.minutes, ramp_minutes: place.ramp_minutes }
}

// Returns the id of the load that held the sample, or none if it isn't held. Only a judgment holds
// a sample, and it isn't judged again while it's held, so that's the last one in its history.
pub fn State.held_by(self, id: Str) -> Text? {
  claim (result is not none) == (@samples.row(id)?.status == :held)
  claim if result is some(load) { @was_last_judged_in(id, load) }

  if @sample(id).status is not :held { return none }
  for row in @history.all().under(id).reversed() {
    if row.value().event is :judged(judged) { return judged.load }
  }

  panic("a held sample has been judged")
}

pub spec fn State.was_last_judged_in(self, id: Str, load: Str) -> Bool {
  any key: (Text, Text) {
    key.0 == id
      and @history.row(key)?.event is some(:judged(judged))
      and judged.load == load
      and every later: (Text, Text) {
        if later.0 == id and later.1 > key.1 { @history.row(later)?.event is not some(:judged(_)) }
      }
  }
}

pub spec fn State.entry_count(self, sample_id: Text) -> Int { @history.count_in(:under(sample_id)) }

pub fn State.record(edit self, edit tx: Tx, sample_id: Str, take event: Event) {
  claim every id: Text {
    @entry_count(id) == (old self).entry_count(id) + (if id == sample_id { 1 } else { 0 })
  }

  claim every key: (Text, Text) {
    @history.row(key) == (old @history).row(key)
      or ((old @history).row(key) is none
        and key.0 == sample_id
        and @history.row(key) == Entry { at: tx.now, by: tx.user_id, event: old event })
  }

  entry_id = tx.new_id()
  @history.insert((sample_id, entry_id), Entry { at: tx.now, by: tx.user_id, event })
}

pub State is saved_state.Stored {
  keeps_members = true

  // This runs after every change, whichever route made it. If a rule is broken, nothing is saved,
  // and the first such rule is reported. A `proved require` can only ask for a value that has a
  // name, which is why each rule ends in the same two lines.
  fn rules(before: State, after: State, edit tx: Tx) {
    // A new table won't compile until it's listed here, as a reminder to give it rules.
    State { roles: _, furnaces: _, alloys: _, samples: _, history: _, loads: _, logs: _ } = after

    keep_setup_rules(before, after, edit tx)
    keep_sample_rules(before, after, edit tx)
    keep_history_rules(before, after, edit tx)
    keep_new_load_rules(before, after, edit tx)
    keep_load_rules(before, after, edit tx)
    keep_judgment_rules(before, after, edit tx)
    keep_quotas(before, after, edit tx)

    // These would be too slow to check at each change, so they're only proved.
    if not tx.skips_proof {
      proved require if before.is_valid() { after.is_valid() }
      proved require judgments_count_the_log(before, after)
      proved require new_loads_serve_the_oldest(before, after)
      proved require harms.are_avoided(before, after, tx.user_id)
    }
  }
}
