// The routes by which technicians claim loads and end them.
import error
import format
import json { Json }
import server/http { Created, Reply, Request, Response, SignedIn }
import server/saved_state { Tx }
import server/verbs { Verbs }
import ./access
import ./harms
import ./lab/furnace { Furnace }
import ./lab/history { InLoad, Judged }
import ./lab/load { Load, LoadStatus, LogSummary, Place, are_same_places, has_sample }
import ./lab/moves
import ./lab/planner
import ./lab/rates { Rates }
import ./lab/sample { Judgment, Sample, Status }
import ./lab/setting { Setting }
import ./lab/temperature_log { Readings }
import ./paging { WantedPage }
import ./state { database, State }

pub fn add_routes(edit router: http.Router<Text>) {
  router.read("GET /loads", list)
  router.read("GET /loads/:id", show)
  router.read("GET /loads/:id/log", show_log)
  router.write("POST /loads/:id/cancel", cancel)
  router.write("POST /loads/:id/log-lost", report_lost_log)
  router.with(http.Options { cpu: 2s }, group => {
    group.write("POST /furnaces/:name/claim", claim_work)
  })

  router.with(http.Options { max_body: 10 << 20, cpu: 2s }, group => {
    // allow(mass-assignment): the technician supplies every field of a reading.
    group.write("POST /loads/:id/log", return_log)
  })
}

data LoadView is Json {
  id: Text,
  furnace: Text,
  technician: Text,
  claimed_at: Moment,
  status: LoadStatus,
  setting: Setting,
  rates: format.Flat<Rates>,
  places: List<Place>,
  is_fullest: Bool,
  log: LogSummary?,
}

fn view(id: Str, load: Load) -> LoadView {
  Load { furnace, technician, claimed_at, setting, places, is_fullest, status, log, .. } = load
  rates = format.Flat(load.rates)
  LoadView { id, furnace, technician, claimed_at, status, setting, rates, places, is_fullest, log }
}

data LoadList is Json { loads: List<LoadView>, next: Text? }

fn list(_: SignedIn<Text>, request: Request, wanted: WantedPage) -> LoadList {
  paging.refuse_unknown_parameters(request)
  database.read(request, state => {
    page =
      state.loads.all().reversed().page(wanted.from, wanted.limit, (id, load) => view(id, load))
    LoadList { loads: page.items, next: page.next }
  })
}

fn show(_: SignedIn<Text>, request: Request, id: Str) -> LoadView {
  database.read(request, state => view(id, error.found(state.loads.get(id))))
}

// The plan is made inside the change, so that two furnaces can't be given the same sample.
fn claim_work(caller: SignedIn<Text>, request: Request, name: Str) -> Response {
  database.write(request, caller, (state, tx) => {
    access.require_role(state, tx, :technician)
    (id, load) = start_load(edit state, edit tx, name) else return http.empty(204)
    Created(view(id, load)).respond()
  })
}

// Returns the new load and its id, or none if the furnace can run nothing that's waiting.
fn start_load(edit state: State, edit tx: Tx, name: Str) -> (Text, Load)? {
  claim if (old state).is_valid() { state.is_valid() }
  claim if succeeds and result is some((id, load)) {
    state.loads.row(id) == load and load.furnace == name
  }

  claim if succeeds and result is some((_, load)) { (old state).is_ready_for(load) }
  claim if succeeds and result is some((_, load)) { (old state).setting_suits_all(load) }
  claim if succeeds and result is some((_, load)) { (old state).has_rates_of(load) }
  claim if succeeds and result is some((_, load)) { (old state).has_ramps_of(load) }
  claim if succeeds and result is some((_, load)) { not (old state).mixes_incompatible(load) }
  claim if succeeds and result is some((_, load)) { (old state).oldest_leads(load) }

  // The load has the whole plan, and is only called the fullest if the plan was.
  claim if succeeds and result is some((_, load)) {
    last planner.plan_load returned some(plan)
      and load.setting == plan.setting
      and load.places.size == plan.chosen.size
      and load.is_fullest == plan.is_fullest
  }

  // A free furnace that's in service gets work whenever there's any for it.
  claim succeeds
    == ((old state).furnaces.row(name)?.in_service == true and not (old state).is_busy(name))
  claim if succeeds and result is none {
    every id: Text { not (old state).is_work_for(name, id) }
  }

  furnace = error.found(state.furnaces.get(name))
  if not furnace.in_service {
    fail error.conflict("that furnace is out of service", code: "out_of_service")
  }

  if state.running_load(name) is not none {
    fail error.conflict("that furnace already has a load", code: "furnace_busy")
  }

  ids = state.samples.all_with_key(it => it.status, Status.waiting.name).keys()
  queue = ids.map(id => state.sample(id))

  // The queue has every waiting sample, oldest first.
  prove every i in 0..ids.size {
    every j in 0..i { ids[j] < ids[i] }
  }

  prove every id: Text {
    if state.samples.row(id)?.status == :waiting { ids.has(id) }
  }

  prove every at, id in ids { state.samples.row(id) == queue[at] }

  alloys = state.alloys.all().to_map()
  plan = try planner.plan_load(furnace, queue, alloys)

  load_id = tx.new_id()
  chosen = plan.chosen.map(at => ids[at])
  places = fill_furnace(edit state, edit tx, chosen, load_id, furnace, plan.setting)

  // These carry the planner's claim about alloys over to the stored rows.
  prove every alloy: Text { identical(alloys.get(alloy), (old state).alloys.row(alloy)) }
  prove every at, place in places { place.alloy == queue[plan.chosen[at]].alloy }

  load = Load {
    furnace: name,
    technician: tx.user_id,
    claimed_at: tx.now,
    setting: plan.setting,
    rates: furnace.rates(),
    places,
    is_fullest: plan.is_fullest,
  }

  state.loads.insert(load_id, load)
  (load_id, load)
}

fn fill_furnace(
  edit state: State,
  edit tx: Tx,
  ids: [Text],
  load_id: Str,
  furnace: Furnace,
  setting: Setting,
) -> List<Place> {
  claim result.size == ids.size and every at, place in result { place.sample == ids[at] }
  claim are_put_in(old state, state, result)
  claim have_ramps(old state, result, furnace, setting)

  var places = List<Place>()
  for id in ids {
    invariant are_put_in(old state, state, places)

    places.push(put_in(edit state, edit tx, id, load_id, furnace, setting))
  }

  places
}

// These places' samples were waiting and are now in_load, and no other sample has changed.
spec fn are_put_in(before: State, after: State, places: [Place]) -> Bool {
  (every place in places {
    before.samples.row(place.sample) is some(was)
      and place.is_new_place_of(was)
      and after.samples.row(place.sample) == Sample { ..was, status: :in_load }
  })
    and are_others_unchanged(before, after, places)
    and are_recorded(before, after, places)
}

spec fn have_ramps(before: State, places: [Place], furnace: Furnace, setting: Setting) -> Bool {
  every place in places {
    before.samples.row(place.sample) is some(was)
      and place.ramp_minutes == setting.ramp_minutes(furnace, was)
  }
}

spec fn are_others_unchanged(before: State, after: State, places: [Place]) -> Bool {
  every id: Text {
    has_sample(places, id) or after.samples.row(id) == before.samples.row(id)
  }
}

// Each of these samples has a new entry in its history. No other has, and none is a decision.
spec fn are_recorded(before: State, after: State, places: [Place]) -> Bool {
  (every id: Text {
    added = after.entry_count(id) - before.entry_count(id)
    if has_sample(places, id) { added > 0 } else { added == 0 }
  })
    and every key: (Text, Text) {
      after.history.row(key) == before.history.row(key)
        or (before.history.row(key) is none
          and has_sample(places, key.0)
          and after.history.row(key)?.event is not some(:decided(_)))
    }
}

fn put_in(
  edit state: State,
  edit tx: Tx,
  id: Str,
  load_id: Str,
  furnace: Furnace,
  setting: Setting,
) -> Place {
  var sample = state.sample(id)
  sample.enter_load()
  state.samples.put(id, sample)
  state.record(edit tx, id, :loaded(InLoad { load: load_id }))
  Place {
    sample: id,
    label: sample.label,
    alloy: sample.alloy,
    step: sample.step_index + 1,
    ramp_minutes: setting.ramp_minutes(furnace, sample),
  }
}

// This is for a load that was never heated. Its samples get their places in the queue back.
fn cancel(caller: SignedIn<Text>, request: Request, id: Str, body: http.Body) -> Response {
  require_empty(body)
  end(caller, request, id, :canceled)
}

data TemperatureLog is Json { readings: Readings }

fn return_log(caller: SignedIn<Text>, request: Request, id: Str, log: TemperatureLog) -> Response {
  end(caller, request, id, :judged(log.readings))
}

fn report_lost_log(caller: SignedIn<Text>, request: Request, id: Str, body: http.Body) -> Response {
  require_empty(body)
  end(caller, request, id, :log_lost)
}

data NoFields is Json {}

// Anything else may be a log that was sent to the wrong route, and a load only ends once.
fn require_empty(body: http.Body) {
  if body.bytes.is_empty() { return }
  _ = json.decode_strict<NoFields>(body.bytes) catch _ {
    fail error.bad_request(
      "this takes no body but an empty object, and a log goes to /loads/:id/log"
    )
  }
}

type Ending = canceled | log_lost | judged(Readings)

table Ending.status(self) -> LoadStatus {
  :canceled  => :canceled
  :log_lost  => :log_lost
  :judged(_) => :judged
}

fn Ending.summary(self) -> LogSummary? {
  :judged(readings) = self else return none
  LogSummary.of(readings)
}

// Any technician may end a load, since a run can outlast a shift.
fn end(caller: SignedIn<Text>, request: Request, id: Str, ending: Ending) -> Response {
  database.write(request, caller, (state, tx) => {
    access.require_role(state, tx, :technician)
    http.json_of(200, view(id, end_load(edit state, edit tx, id, ending)))
  })
}

fn end_load(edit state: State, edit tx: Tx, id: Str, ending: Ending) -> Load {
  claim succeeds
    == ((old state).loads.row(id) is some(was)
      and was.status is :running
      and (ending is not :canceled or (old tx).now <= was.claimed_at + 10m))

  claim if (old state).is_valid() { state.is_valid() }

  // What's saved is what the technician reported.
  claim if succeeds { state.loads.row(id) == result }
  claim if succeeds {
    match ending {
      :canceled => result.status is :canceled
      :log_lost => result.status is :log_lost
      :judged(readings) => result.status is :judged and state.logs.row(id) == readings
    }
  }

  var load = error.found(state.loads.get(id))
  if load.status is not :running {
    fail error.conflict("that load has already ended", code: "load_ended")
  }

  // By now the furnace may have been heated, so the samples can't go on without being judged.
  if ending is :canceled and tx.now - load.claimed_at > 10m {
    fail error.conflict(
      "that load was claimed over 10 minutes ago, so return its log, or report it lost",
      code: "too_late_to_cancel",
    )
  }

  load.places = empty_furnace(edit state, edit tx, load.places, id, ending, load.rates)
  load.status = ending.status()
  load.log = ending.summary()
  state.loads.put(id, load)
  if ending is :judged(readings) { state.logs.insert(id, readings) }
  load
}

// Returns the same places, with their judgments.
fn empty_furnace(
  edit state: State,
  edit tx: Tx,
  places: [Place],
  load_id: Str,
  ending: Ending,
  rates: Rates,
) -> List<Place> {
  claim are_same_places(result, places)
  claim are_taken_out(old state, state, result, ending, rates)

  var emptied = List<Place>()
  for at, place in places {
    invariant are_same_places(emptied, places[..at])
    invariant are_taken_out(old state, state, emptied, ending, rates)

    judgment = take_out(edit state, edit tx, place.sample, load_id, ending, rates)
    emptied.push(Place { ..place, judgment })
  }

  emptied
}

// These places' samples have been taken out, and no other sample has changed.
spec fn are_taken_out(
  before: State,
  after: State,
  places: [Place],
  ending: Ending,
  rates: Rates,
) -> Bool {
  (every place in places {
    id = place.sample
    is_taken_out(before.samples.row(id), after.samples.row(id), place.judgment, ending, rates)
  })
    and are_others_unchanged(before, after, places)
    and are_recorded(before, after, places)
}

// The last two lines say again, of one sample, what src/harms.stet says of a whole change. The
// prover can't get there without that step.
spec fn is_taken_out(
  before: Sample?,
  after: Sample?,
  judgment: Judgment?,
  ending: Ending,
  rates: Rates,
) -> Bool {
  (some(was), some(now)) = (before, after) else return false
  was.status is :in_load
    and now.status is not :in_load
    and now.steps == was.steps
    and match ending {
      :canceled => moves.follows_cancellation(was, now, judgment)
      :log_lost => moves.follows_lost_log(was, now, judgment)
      :judged(readings) => moves.follows_log(was, now, judgment, LogSummary.of(readings))
        and judgment is some(given)
        and moves.counts_log(was, now, given, readings, rates)
        and given.minutes * 60 <= temperature_log.seconds_inside(readings, was.step())
        and (now.status is :held or not harms.calls_for_a_hold(readings, rates, was))
    }
}

fn take_out(
  edit state: State,
  edit tx: Tx,
  id: Str,
  load_id: Str,
  ending: Ending,
  rates: Rates,
) -> Judgment? {
  claim state.samples.differs_only_at(old state.samples, id)
  claim is_taken_out((old state).samples.row(id), state.samples.row(id), result, ending, rates)

  var sample = state.sample(id)
  var judgment: Judgment? = none
  match ending {
    :canceled => sample.leave_unheated()
    :log_lost => judgment = sample.judge_without_log()
    :judged(readings) => judgment = sample.judge(readings, rates)
  }

  state.samples.put(id, sample)
  state.record(edit tx, id, match judgment {
    some(given) => :judged(Judged { load: load_id, judgment: given })
    none => :load_canceled(InLoad { load: load_id })
  })

  judgment
}

fn show_log(_: SignedIn<Text>, request: Request, id: Str) -> TemperatureLog {
  database.read(request, state => TemperatureLog { readings: error.found(state.logs.get(id)) })
}
