// The routes by which technicians claim loads and end them.
import error
import json { Json }
import server/http { Created, Reply, Request, Response, SignedIn }
import server/saved_state { Tx }
import server/verbs { Verbs }
import ./access
import ./lab/history { InLoad, Judged }
import ./lab/load { Load, LoadStatus, LogSummary, Place }
import ./lab/planner
import ./lab/sample { Judgment, Sample, Status }
import ./lab/setting { Setting }
import ./lab/temperature_log { Readings }
import ./paging { PageSize }
import ./state { database, State }

pub fn add_routes(edit router: http.Router<Text>) {
  router.read("GET /loads", list)
  router.read("GET /loads/:id", show)
  router.read("GET /loads/:id/log", show_log)
  router.write("POST /loads/:id/cancel", cancel)
  router.write("POST /loads/:id/log-lost", report_lost_log)
  router.with(http.Options { cpu: 2s }, group => {
    group.write("POST /furnaces/:name/claim", claim_work)
  })

  router.with(http.Options { max_body: 10 << 20, cpu: 2s }, group => {
    // allow(mass-assignment): the technician supplies every field of a reading.
    group.write("POST /loads/:id/log", return_log)
  })
}

data LoadView is Json {
  id: Text,
  furnace: Text,
  technician: Text,
  claimed_at: Moment,
  status: LoadStatus,
  setting: Setting,
  places: List<Place>,
  is_fullest: Bool,
  log: LogSummary?,
}

fn view(id: Str, load: Load) -> LoadView {
  Load { furnace, technician, claimed_at, setting, places, is_fullest, status, log } = load
  LoadView { id, furnace, technician, claimed_at, status, setting, places, is_fullest, log }
}

data Wanted is http.Query { from: Text = "", limit: PageSize = paging.usual_size }
data LoadList is Json { loads: List<LoadView>, next: Text? }

fn list(_: SignedIn<Text>, request: Request, wanted: Wanted) -> LoadList {
  database.read(request, state => {
    page =
      state.loads.all().reversed().page(wanted.from, wanted.limit, (id, load) => view(id, load))
    LoadList { loads: page.items, next: page.next }
  })
}

fn show(_: SignedIn<Text>, request: Request, id: Str) -> LoadView {
  database.read(request, state => view(id, error.found(state.loads.get(id))))
}

// The plan is made inside the change, so that two furnaces can't be given the same sample.
fn claim_work(caller: SignedIn<Text>, request: Request, name: Str) -> Response {
  database.write(request, caller, (state, tx) => {
    access.require_role(state, tx, :technician)
    furnace = error.found(state.furnaces.get(name))
    if not furnace.in_service {
      fail error.conflict("that furnace is out of service", code: "out_of_service")
    }

    if state.running_load(name) is not none {
      fail error.conflict("that furnace already has a load", code: "furnace_busy")
    }

    ids = state.samples.all_with_key(it => it.status, Status.waiting.name).keys()
    queue = ids.map(id => state.sample(id))
    plan =
      planner.plan_load(furnace, queue, state.alloys.all().to_map()) else return http.empty(204)

    load_id = tx.new_id()
    places = plan.chosen.map(at => put_in(edit state, edit tx, ids[at], load_id))
    load = Load {
      furnace: name,
      technician: tx.user_id,
      claimed_at: tx.now,
      setting: plan.setting,
      places,
      is_fullest: plan.is_fullest,
    }

    state.loads.insert(load_id, load)
    Created(view(load_id, load)).respond()
  })
}

fn put_in(edit state: State, edit tx: Tx, id: Str, load_id: Str) -> Place {
  var sample = state.sample(id)
  sample.enter_load()
  state.samples.put(id, sample)
  state.record(edit tx, id, :loaded(InLoad { load: load_id }))
  Place { sample: id, label: sample.label, alloy: sample.alloy, step: sample.step_index + 1 }
}

// Any technician may end a load, since a run can outlast a shift.
fn load_to_end(state: State, tx: Tx, id: Str) -> Load {
  access.require_role(state, tx, :technician)
  load = error.found(state.loads.get(id))
  if load.status is not :running {
    fail error.conflict("that load has already ended", code: "load_ended")
  }

  load
}

// This is for a load that was never heated. Its samples get their places in the queue back.
fn cancel(caller: SignedIn<Text>, request: Request, id: Str) -> Response {
  database.write(request, caller, (state, tx) => {
    var load = load_to_end(state, tx, id)
    for place in load.places {
      var sample = state.sample(place.sample)
      sample.leave_unheated()
      state.samples.put(place.sample, sample)
      state.record(edit tx, place.sample, :load_canceled(InLoad { load: id }))
    }

    load.status = :canceled
    state.loads.put(id, load)
    http.json_of(200, view(id, load))
  })
}

data TemperatureLog is Json { readings: Readings }

fn return_log(caller: SignedIn<Text>, request: Request, id: Str, log: TemperatureLog) -> Response {
  summary = LogSummary {
    peak_celsius: temperature_log.peak(log.readings),
    unlogged_seconds: temperature_log.unlogged_seconds(log.readings),
  }

  database.write(request, caller, (state, tx) => {
    var load = load_to_end(state, tx, id)
    judge_each(edit state, edit tx, id, edit load, log.readings)
    load.status = :judged
    load.log = summary
    state.loads.put(id, load)
    state.logs.insert(id, log.readings)
    http.json_of(200, view(id, load))
  })
}

fn report_lost_log(caller: SignedIn<Text>, request: Request, id: Str) -> Response {
  database.write(request, caller, (state, tx) => {
    var load = load_to_end(state, tx, id)
    judge_each(edit state, edit tx, id, edit load, none)
    load.status = :log_lost
    state.loads.put(id, load)
    http.json_of(200, view(id, load))
  })
}

// `log` is none if it was lost.
fn judge_each(edit state: State, edit tx: Tx, load_id: Str, edit load: Load, log: read Readings?) {
  for edit place in load.places {
    invariant every id: Text {
      state.samples.row(id) == (old state).samples.row(id)
        or ((old state).samples.row(id)?.status == :in_load
          and state.samples.row(id)?.status is some(:waiting | :held | :finished))
    }

    var sample = state.sample(place.sample)
    judgment = if log is some(readings) {
      sample.judge(readings)
    } else {
      sample.judge_without_log()
    }

    place.judgment = judgment
    state.samples.put(place.sample, sample)
    state.record(edit tx, place.sample, :judged(Judged { load: load_id, judgment }))
  }
}

fn show_log(_: SignedIn<Text>, request: Request, id: Str) -> TemperatureLog {
  database.read(request, state => TemperatureLog { readings: error.found(state.logs.get(id)) })
}
