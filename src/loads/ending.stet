// Ending a load: canceling it, returning its log or reporting that lost.
part of loads

// This is for a load that was never heated. Its samples get their places in the queue back.
fn cancel(caller: SignedIn<Text>, request: Request, id: Str, body: http.Body) -> Response {
  require_empty(body)
  end(caller, request, id, :canceled)
}

fn return_log(caller: SignedIn<Text>, request: Request, id: Str, log: TemperatureLog) -> Response {
  end(caller, request, id, :judged(log.readings))
}

fn report_lost_log(caller: SignedIn<Text>, request: Request, id: Str, body: http.Body) -> Response {
  require_empty(body)
  end(caller, request, id, :log_lost)
}

data NoFields is Json {}

// Anything else may be a log that was sent to the wrong route, and a load only ends once.
fn require_empty(body: http.Body) {
  if body.bytes.is_empty() { return }
  _ = json.decode_strict<NoFields>(body.bytes) catch _ {
    fail error.bad_request(
      "this takes no body but an empty object, and a log goes to /loads/:id/log"
    )
  }
}

type Ending = canceled | log_lost | judged(Readings)

table Ending.status(self) -> LoadStatus {
  :canceled  => :canceled
  :log_lost  => :log_lost
  :judged(_) => :judged
}

fn Ending.summary(self) -> LogSummary? {
  :judged(readings) = self else return none
  LogSummary.of(readings)
}

// Any technician may end a load, since a run can outlast a shift.
fn end(caller: SignedIn<Text>, request: Request, id: Str, ending: Ending) -> Response {
  database.write(request, caller, (state, tx) => {
    access.require_role(state, tx, :technician)
    http.json_of(200, view(id, end_load(edit state, edit tx, id, ending)))
  })
}

fn end_load(edit state: State, edit tx: Tx, id: Str, ending: Ending) -> Load {
  claim succeeds
    == ((old state).loads.row(id) is some(was)
      and was.status is :running
      and (ending is not :canceled or (old tx).now <= was.claimed_at + 10m))

  claim if (old state).is_valid() { state.is_valid() }

  // What's saved is what the technician reported.
  claim if succeeds { state.loads.row(id) == result }
  claim if succeeds {
    match ending {
      :canceled => result.status is :canceled
      :log_lost => result.status is :log_lost
      :judged(readings) => result.status is :judged and state.logs.row(id) == readings
    }
  }

  var load = error.found(state.loads.get(id))
  if load.status is not :running {
    fail error.conflict("that load has already ended", code: "load_ended")
  }

  // By now the furnace may have been heated, so the samples can't go on without being judged.
  if ending is :canceled and tx.now - load.claimed_at > 10m {
    fail error.conflict(
      "that load was claimed over 10 minutes ago, so return its log, or report it lost",
      code: "too_late_to_cancel",
    )
  }

  load.places = empty_furnace(edit state, edit tx, load.places, id, ending, load.rates)
  load.status = ending.status()
  load.log = ending.summary()
  state.loads.put(id, load)
  if ending is :judged(readings) { state.logs.insert(id, readings) }
  load
}

// Returns the same places, with their judgments.
fn empty_furnace(
  edit state: State,
  edit tx: Tx,
  places: [Place],
  load_id: Str,
  ending: Ending,
  rates: Rates,
) -> List<Place> {
  claim are_same_places(result, places)
  claim are_taken_out(old state, state, result, ending, rates)

  var emptied = List<Place>()
  for at, place in places {
    invariant are_same_places(emptied, places[..at])
    invariant are_taken_out(old state, state, emptied, ending, rates)

    judgment = take_out(edit state, edit tx, place.sample, load_id, ending, rates)
    emptied.push(Place { ..place, judgment })
  }

  emptied
}

fn take_out(
  edit state: State,
  edit tx: Tx,
  id: Str,
  load_id: Str,
  ending: Ending,
  rates: Rates,
) -> Judgment? {
  claim state.samples.differs_only_at(old state.samples, id)
  claim is_taken_out((old state).samples.row(id), state.samples.row(id), result, ending, rates)

  var sample = state.sample(id)
  var judgment: Judgment? = none
  match ending {
    :canceled => sample.leave_unheated()
    :log_lost => judgment = sample.judge_without_log()
    :judged(readings) => judgment = sample.judge(readings, rates)
  }

  state.samples.put(id, sample)
  state.record(edit tx, id, match judgment {
    some(given) => :judged(Judged { load: load_id, judgment: given })
    none => :load_canceled(InLoad { load: load_id })
  })

  judgment
}

// These places' samples have been taken out, and no other sample has changed.
spec fn are_taken_out(
  before: State,
  after: State,
  places: [Place],
  ending: Ending,
  rates: Rates,
) -> Bool {
  (every place in places {
    id = place.sample
    is_taken_out(before.samples.row(id), after.samples.row(id), place.judgment, ending, rates)
  })
    and are_others_unchanged(before, after, places)
    and are_recorded(before, after, places)
}

// The last two lines say again, of one sample, what src/harms.stet says of a whole change. The
// prover can't get there without that step.
spec fn is_taken_out(
  before: Sample?,
  after: Sample?,
  judgment: Judgment?,
  ending: Ending,
  rates: Rates,
) -> Bool {
  (some(was), some(now)) = (before, after) else return false
  was.status is :in_load
    and now.status is not :in_load
    and now.steps == was.steps
    and match ending {
      :canceled => moves.follows_cancellation(was, now, judgment)
      :log_lost => moves.follows_lost_log(was, now, judgment)
      :judged(readings) => moves.follows_log(was, now, judgment, LogSummary.of(readings))
        and judgment is some(given)
        and moves.counts_log(was, now, given, readings, rates)
        and given.minutes * 60 <= temperature_log.seconds_inside(readings, was.step())
        and (now.status is :held or not harms.calls_for_a_hold(readings, rates, was))
    }
}
