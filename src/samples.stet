// The routes by which metallurgists request treatments and follow them.
import error
import json { Json }
import server/http { Created, Reply, Request, Response, SignedIn, Staff }
import server/saved_state { Tx }
import server/verbs { Verbs }
import ./access
import ./lab/code { Code }
import ./lab/history { Decided, DurationChanged, Entry, HandedOver, Note }
import ./lab/sample { Decision, Label, Sample, Status, StepNumber, Steps }
import ./lab/setting { Obstacle, obstacle_to }
import ./lab/treatment { Minutes, TimeLimits }
import ./paging { PageSize, WantedPage }
import ./state { database, State }

pub fn add_routes(edit router: http.Router<Text>) {
  router.read("GET /samples", list)
  router.read("GET /samples/:id", show)
  router.read("GET /samples/:id/history", show_history)
  router.read("GET /samples/:id/furnaces", show_furnaces)
  router.write("POST /samples", create)
  router.write("POST /samples/:id/withdraw", withdraw)
  router.write("POST /samples/:id/decision", decide)
  router.write("POST /samples/:id/duration", change_duration)
  router.write("POST /samples/:id/handover", hand_over)
}

data SampleView is Json {
  id: Text,
  metallurgist: Text,
  label: Text,
  alloy: Text,
  status: Status,
  held_by: Text?,  // a load's id
  can_run: Bool?,  // only while it waits
  step: Int,       // counted from 1
  minutes_done: Int,
  steps: Steps,
}

fn view(state: State, id: Str, sample: Sample) -> SampleView {
  claim (result.can_run is not none) == (sample.status is :waiting)
  claim if result.can_run is some(can_run) and state.samples.row(id) == sample {
    can_run == any name: Text {
      state.furnaces.row(name)?.in_service == true and state.is_work_for(name, id)
    }
  }

  can_run: Bool? = if sample.status is :waiting {
    state.furnaces.all().any(row => obstacle_to(row.value(), sample) is none)
  } else {
    none
  }

  Sample { metallurgist, label, alloy, steps, status, step_index, minutes_done, .. } = sample
  (held_by, step) = (state.held_by(id), step_index + 1)
  SampleView { id, metallurgist, label, alloy, status, held_by, can_run, step, minutes_done, steps }
}

data WantedSamples is http.Query {
  status: Status?,
  from: Text = "",
  limit: PageSize = paging.usual_size,
}

data SampleList is Json { samples: List<SampleView>, next: Text? }

// The oldest come first, so the waiting ones are in the order of the queue.
fn list(_: SignedIn<Text>, request: Request, wanted: WantedSamples) -> SampleList {
  paging.refuse_unknown_parameters(request, filters: ["status"])
  database.read(request, state => {
    page = if wanted.status is some(status) {
      rows = state.samples.all_with_key(it => it.status, status.name)
      rows.page(wanted.from, wanted.limit, (id, sample) => view(state, id, sample))
    } else {
      state.samples.all().page(wanted.from, wanted.limit, (id, sample) => view(state, id, sample))
    }

    SampleList { samples: page.items, next: page.next }
  })
}

fn show(_: SignedIn<Text>, request: Request, id: Str) -> SampleView {
  database.read(request, state => view(state, id, error.found(state.samples.get(id))))
}

data History is Json { history: List<Entry>, next: Text? }

fn show_history(_: SignedIn<Text>, request: Request, id: Str, wanted: WantedPage) -> History {
  paging.refuse_unknown_parameters(request)
  database.read(request, state => {
    if not state.samples.has(id) { fail error.not_found() }
    page = state.history.all().under(id).page(wanted.from, wanted.limit, (_, entry) => entry)
    History { history: page.items, next: page.next }
  })
}

data FurnaceFit is Json { name: Text, can_run: Bool, reason: Obstacle? }
data FurnaceFits is Json { furnaces: List<FurnaceFit> }

fn show_furnaces(_: SignedIn<Text>, request: Request, id: Str) -> FurnaceFits {
  database.read(request, state => {
    sample = error.found(state.samples.get(id))
    if sample.status is not :waiting {
      fail error.conflict("that sample isn't waiting for a furnace", code: "not_waiting")
    }

    furnaces = state.furnaces.all().map(row => {
      reason = obstacle_to(row.value(), sample)
      FurnaceFit { name: row.key(), can_run: reason is none, reason }
    })

    FurnaceFits { furnaces }
  })
}

data NewSample is Json { label: Label, alloy: Code, steps: Steps }

fn create(caller: SignedIn<Text>, request: Request, new: NewSample) -> Response {
  database.write(request, caller, (state, tx) => {
    access.require_role(state, tx, :metallurgist)
    error.check(state.alloys.has(new.alloy), "there's no such alloy", code: "unknown_alloy")

    id = tx.new_id()
    sample = Sample {
      metallurgist: tx.user_id,
      label: new.label,
      alloy: new.alloy,
      steps: new.steps,
    }

    state.samples.insert(id, sample)
    state.record(edit tx, id, :requested)
    Created(view(state, id, sample)).respond()
  })
}

fn withdraw(caller: SignedIn<Text>, request: Request, id: Str) -> Response {
  database.write(request, caller, (state, tx) => {
    var sample = access.own_sample(state, tx, id)
    if sample.status is not :waiting {
      fail error.conflict("only a waiting sample can be withdrawn", code: "not_waiting")
    }

    sample.status = :withdrawn
    state.samples.put(id, sample)
    state.record(edit tx, id, :withdrawn)
    http.json_of(200, view(state, id, sample))
  })
}

data NewDecision is Json { decision: Decision, load: Text, note: Note = "" }

fn decide(caller: SignedIn<Text>, request: Request, id: Str, new: NewDecision) -> Response {
  database.write(request, caller, (state, tx) => {
    sample = carry_out(edit state, edit tx, id, new)
    http.json_of(200, view(state, id, sample))
  })
}

fn carry_out(edit state: State, edit tx: Tx, id: Str, new: NewDecision) -> Sample {
  // A decision applies only to the hold that it names.
  claim if succeeds { (old state).was_last_judged_in(id, new.load) }

  // Its metallurgist can always settle that hold.
  claim if (old state).samples.row(id) is some(was) and was.metallurgist == (old tx).user_id {
    succeeds
      == (was.status is :held
        and (old state).was_last_judged_in(id, new.load)
        and (new.decision is not :resume or was.minutes_done < was.step().min_minutes))
  }

  var sample = access.own_sample(state, tx, id)
  sample.decide(new.decision, new.load, state.held_by(id)) catch refusal {
    fail match refusal {
      :not_held => error.conflict("that sample isn't held", code: "not_held")
      :wrong_hold => error.conflict("that isn't the load that held the sample", code: "wrong_hold")
      :nothing_to_resume =>
        error.conflict("that step has all its minutes", code: "nothing_to_resume")
    }
  }

  state.samples.put(id, sample)
  state.record(edit tx, id, :decided(Decided { decision: new.decision, note: new.note }))
  sample
}

data NewDuration is Json { step: StepNumber, min_minutes: Minutes, max_minutes: Minutes }
  where min_minutes <= max_minutes, "min_minutes can't be above max_minutes"

fn change_duration(
  caller: SignedIn<Text>,
  request: Request,
  id: Str,
  new: NewDuration,
) -> Response {
  database.write(request, caller, (state, tx) => {
    sample = save_duration(edit state, edit tx, id, new)
    http.json_of(200, view(state, id, sample))
  })
}

fn save_duration(edit state: State, edit tx: Tx, id: Str, new: NewDuration) -> Sample {
  claim succeeds
    == ((old state).samples.row(id) is some(was)
      and was.metallurgist == (old tx).user_id
      and can_take(old state, id, was, new))

  // What's saved is what was asked for, and it ends the step just if that was waiting with enough.
  claim if succeeds and (old state).samples.row(id) is some(was) {
    is_done = was.status is :waiting
      and new.step == was.step_index + 1
      and was.minutes_done >= new.min_minutes
    state.samples.row(id) == result
      and result.steps.get(new.step - 1)?.min_minutes == new.min_minutes
      and result.steps.get(new.step - 1)?.max_minutes == new.max_minutes
      and (result.progress() != was.progress()) == is_done
  }

  var sample = access.own_sample(state, tx, id)
  to = TimeLimits { min_minutes: new.min_minutes, max_minutes: new.max_minutes }
  from = sample.change_duration(new.step, to, state.run_of(id)) catch refusal {
    fail match refusal {
      :treatment_ended =>
        error.conflict("that sample's treatment has ended", code: "treatment_ended")
      :no_such_step => error.conflict("that sample has no such step", code: "no_such_step")
      :step_passed => error.conflict("that sample is on a later step", code: "step_passed")
      :already_longer =>
        error.conflict("that step has had more than max_minutes", code: "already_longer")
      :conflicts_with_load => error.conflict(
        "that step is in a running load, which those limits wouldn't suit or wouldn't need",
        code: "conflicts_with_load",
      )
    }
  }

  state.samples.put(id, sample)
  state.record(edit tx, id, :duration_changed(DurationChanged { step: new.step, from, to }))
  sample
}

spec fn can_take(state: State, id: Str, sample: Sample, new: NewDuration) -> Bool {
  if sample.status is :finished | :scrapped | :withdrawn { return false }
  current = sample.step_index + 1
  if new.step != current { return current < new.step <= sample.steps.size }

  (least, most) = (new.min_minutes - sample.minutes_done, new.max_minutes - sample.minutes_done)
  most >= 0 and every load_id: Text {
    if state.loads.row(load_id) is some(load) and load.is_running_with(id) {
      least > 0 and load.gives_between(id, least, most)
    }
  }
}

data Successor is Json { metallurgist: Text }

// Without this, the held samples of someone who has left would stay held for good.
fn hand_over(caller: Staff<Text>, request: Request, id: Str, successor: Successor) -> Response {
  database.write(request, caller, (state, tx) => {
    var sample = error.found(state.samples.get(id))
    if access.is_active_metallurgist(state, tx, sample.metallurgist) {
      fail error.conflict("that sample's metallurgist hasn't left", code: "still_active")
    }

    is_able = access.is_active_metallurgist(state, tx, successor.metallurgist)
    error.check(is_able, "there's no such metallurgist", code: "unknown_metallurgist")

    handover = HandedOver { from: sample.metallurgist, to: successor.metallurgist }
    sample.metallurgist = successor.metallurgist
    state.samples.put(id, sample)
    state.record(edit tx, id, :handed_over(handover))
    http.json_of(200, view(state, id, sample))
  })
}
