// Claiming work for a furnace, which starts a load.
part of loads

// The plan is made inside the change, so that two furnaces can't be given the same sample.
fn claim_work(caller: SignedIn<Text>, request: Request, name: Str) -> Response {
  database.write(request, caller, (state, tx) => {
    access.require_role(state, tx, :technician)
    (id, load) = start_load(edit state, edit tx, name) else return http.empty(204)
    Created(view(id, load)).respond()
  })
}

// Returns the new load and its id, or none if the furnace can run nothing that's waiting.
fn start_load(edit state: State, edit tx: Tx, name: Str) -> (Text, Load)? {
  claim if (old state).is_valid() { state.is_valid() }
  claim if succeeds and result is some((id, load)) {
    state.loads.row(id) == load and load.furnace == name
  }

  claim if succeeds and result is some((_, load)) { (old state).is_ready_for(load) }
  claim if succeeds and result is some((_, load)) { (old state).setting_suits_all(load) }
  claim if succeeds and result is some((_, load)) { (old state).has_rates_of(load) }
  claim if succeeds and result is some((_, load)) { (old state).has_ramps_of(load) }
  claim if succeeds and result is some((_, load)) { not (old state).mixes_incompatible(load) }
  claim if succeeds and result is some((_, load)) { (old state).oldest_leads(load) }

  // The load has the whole plan, and is only called the fullest if the plan was.
  claim if succeeds and result is some((_, load)) {
    last planner.plan_load returned some(plan)
      and load.setting == plan.setting
      and load.places.size == plan.chosen.size
      and load.is_fullest == plan.is_fullest
  }

  // A free furnace that's in service gets work whenever there's any for it.
  claim succeeds
    == ((old state).furnaces.row(name)?.in_service == true and not (old state).is_busy(name))
  claim if succeeds and result is none {
    every id: Text { not (old state).is_work_for(name, id) }
  }

  furnace = error.found(state.furnaces.get(name))
  if not furnace.in_service {
    fail error.conflict("that furnace is out of service", code: "out_of_service")
  }

  if state.running_load(name) is not none {
    fail error.conflict("that furnace already has a load", code: "furnace_busy")
  }

  ids = state.samples.all_with_key(it => it.status, Status.waiting.name).keys()
  queue = ids.map(id => state.sample(id))

  // The queue has every waiting sample, oldest first.
  prove every i in 0..ids.size {
    every j in 0..i { ids[j] < ids[i] }
  }

  prove every id: Text {
    if state.samples.row(id)?.status == :waiting { ids.has(id) }
  }

  prove every at, id in ids { state.samples.row(id) == queue[at] }

  alloys = state.alloys.all().to_map()
  plan = try planner.plan_load(furnace, queue, alloys)

  load_id = tx.new_id()
  chosen = plan.chosen.map(at => ids[at])
  places = fill_furnace(edit state, edit tx, chosen, load_id, furnace, plan.setting)

  // These carry the planner's claim about alloys over to the stored rows.
  prove every alloy: Text { identical(alloys.get(alloy), (old state).alloys.row(alloy)) }
  prove every at, place in places { place.alloy == queue[plan.chosen[at]].alloy }

  load = Load {
    furnace: name,
    technician: tx.user_id,
    claimed_at: tx.now,
    setting: plan.setting,
    rates: furnace.rates(),
    places,
    is_fullest: plan.is_fullest,
  }

  state.loads.insert(load_id, load)
  (load_id, load)
}

fn fill_furnace(
  edit state: State,
  edit tx: Tx,
  ids: [Text],
  load_id: Str,
  furnace: Furnace,
  setting: Setting,
) -> List<Place> {
  claim result.size == ids.size and every at, place in result { place.sample == ids[at] }
  claim are_put_in(old state, state, result)
  claim have_ramps(old state, result, furnace, setting)

  var places = List<Place>()
  for id in ids {
    invariant are_put_in(old state, state, places)

    places.push(put_in(edit state, edit tx, id, load_id, furnace, setting))
  }

  places
}

fn put_in(
  edit state: State,
  edit tx: Tx,
  id: Str,
  load_id: Str,
  furnace: Furnace,
  setting: Setting,
) -> Place {
  var sample = state.sample(id)
  sample.enter_load()
  state.samples.put(id, sample)
  state.record(edit tx, id, :loaded(InLoad { load: load_id }))
  Place {
    sample: id,
    label: sample.label,
    alloy: sample.alloy,
    step: sample.step_index + 1,
    ramp_minutes: setting.ramp_minutes(furnace, sample),
  }
}

// These places' samples were waiting and are now in_load, and no other sample has changed.
spec fn are_put_in(before: State, after: State, places: [Place]) -> Bool {
  (every place in places {
    before.samples.row(place.sample) is some(was)
      and place.is_new_place_of(was)
      and after.samples.row(place.sample) == Sample { ..was, status: :in_load }
  })
    and are_others_unchanged(before, after, places)
    and are_recorded(before, after, places)
}

spec fn have_ramps(before: State, places: [Place], furnace: Furnace, setting: Setting) -> Bool {
  every place in places {
    before.samples.row(place.sample) is some(was)
      and place.ramp_minutes == setting.ramp_minutes(furnace, was)
  }
}
