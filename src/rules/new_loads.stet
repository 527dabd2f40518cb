// The rules for a load that has just been claimed.
part of state

fn keep_new_load_rules(before: State, after: State, edit tx: Tx) {
  loads_start_ready = all_new_loads(before, after, load => before.is_ready_for(load))
  kept_loads_start_ready =
    tx.keeps_rule("a new load has waiting samples that fit", loads_start_ready)
  proved require kept_loads_start_ready

  settings_suit = all_new_loads(before, after, load => before.setting_suits_all(load))
  kept_settings_suit = tx.keeps_rule("a load's setting suits every sample", settings_suit)
  proved require kept_settings_suit

  rates_are_copied = all_new_loads(before, after, load => before.has_rates_of(load))
  kept_rates_are_copied = tx.keeps_rule("a new load has its furnace's rates", rates_are_copied)
  proved require kept_rates_are_copied

  ramps_match_samples = all_new_loads(before, after, load => before.has_ramps_of(load))
  kept_ramps_match_samples =
    tx.keeps_rule("each new place has its sample's ramp", ramps_match_samples)
  proved require kept_ramps_match_samples

  alloys_can_share = all_new_loads(before, after, load => not before.mixes_incompatible(load))
  kept_alloys_can_share = tx.keeps_rule("incompatible alloys never share a load", alloys_can_share)
  proved require kept_alloys_can_share

  claims_are_timed = all_new_loads(before, after, load => load.claimed_at == tx.now)
  kept_claims_are_timed = tx.keeps_rule("a load records when it was claimed", claims_are_timed)
  proved require kept_claims_are_timed
}

fn all_new_loads(before: State, after: State, is_allowed: fn(Load) -> Bool) -> Bool {
  after.loads.all_changes(before.loads, (_, old_row, new_row) => {
    old_row is not none or (new_row is some(load) and is_allowed(load))
  })
}

pub fn State.is_ready_for(self, load: Load) -> Bool {
  furnace = @furnaces.get(load.furnace) else return false
  load.status is :running
    and load.log is none
    and furnace.in_service
    and 1 <= load.places.size <= furnace.capacity
    and not load.repeats_a_sample()
    and load.places.all(place => {
      @samples.get(place.sample) is some(sample) and place.is_new_place_of(sample)
    })
}

pub fn State.setting_suits_all(self, load: Load) -> Bool {
  furnace = @furnaces.get(load.furnace) else return false
  load.places.all(place => {
    @samples.get(place.sample) is some(sample) and load.setting.suits(furnace, sample)
  })
}

pub fn State.has_rates_of(self, load: Load) -> Bool {
  furnace = @furnaces.get(load.furnace) else return false
  load.rates.heating_per_minute == furnace.heating_per_minute
    and load.rates.cooling_per_minute == furnace.cooling_per_minute
}

pub fn State.has_ramps_of(self, load: Load) -> Bool {
  furnace = @furnaces.get(load.furnace) else return false
  load.places.all(place => {
    @samples.get(place.sample) is some(sample)
      and place.ramp_minutes == load.setting.ramp_minutes(furnace, sample)
  })
}

// `is_ready_for` sees to it that each place has its sample's alloy.
pub fn State.mixes_incompatible(self, load: Load) -> Bool {
  any at, place in load.places {
    @alloys.get(place.alloy) is some(alloy) and any other_at, other in load.places {
      other_at != at and alloy.incompatible_with.has(other.alloy)
    }
  }
}

spec fn new_loads_serve_the_oldest(before: State, after: State) -> Bool {
  every id: Text {
    if before.loads.row(id) is none and after.loads.row(id) is some(load) {
      before.oldest_leads(load)
    }
  }
}

pub spec fn State.oldest_leads(self, load: Load) -> Bool {
  load.places.size > 0 and every id: Text {
    if @is_work_for(load.furnace, id) { load.places[0].sample <= id }
  }
}

// Whether the sample is waiting, and some setting of this furnace would suit it.
pub spec fn State.is_work_for(self, furnace_name: Str, sample_id: Str) -> Bool {
  @furnaces.row(furnace_name) is some(furnace)
    and @samples.row(sample_id) is some(sample)
    and sample.status is :waiting
    and any setting: Setting { setting.suits(furnace, sample) }
}
