// Changing a step's duration.
import json
import tasks
import server/scenarios { kill, start }
import ../lab/fixtures { quenching_tube, ramped_log, ramping_tube, reading, step, tempering }
import ./helpers {
  Lab, duration, hire, plan_of, request, samples_in, send_duration, try_request, with_lab,
}

// Returns the id of a new sample that has had 20 minutes in a furnace with rates.
fn Lab.half_tempered(self, step_count: Size = 1) -> Text {
  @refit(ramping_tube)
  id = request(@mia, List.filled(step_count, tempering()))
  _ = @return_log(@claim_work(), ramped_log(510, 20m))
  expect @progress(id) == "waiting, step 1, 20 min"
  id
}

test "a longer maximum lets a sample run, from its old place in the queue" with scenarios {
  with_lab(lab => {
    lab.refit(ramping_tube)
    id = request(lab.mia, [tempering(32)])
    _ = request(lab.mia, [step((600, 640), (30, 60))])
    expect lab.can_run(id) == false
    expect lab.change(id, 1, 30, 33) == "waiting, step 1, 0 min"
    expect lab.can_run(id) == true

    load = lab.claim_work()
    expect samples_in(load) == [id] and plan_of(load) == "502.50 for 30, ramps [3]"

    kill()
    start([])
    expect lab.event_types(id) == ["requested", "duration_changed", "loaded"]
    history = lab.tom.get("/samples/{id}/history")
    expect history.text_at("history.1.by") == lab.tom.get("/samples/{id}").text_at("metallurgist")
    expect history.json_at("history.1.event")
      == `{"type":"duration_changed","step":1,"from":{"min_minutes":30,"max_minutes":32},`
        + `"to":{"min_minutes":30,"max_minutes":33}}`
  })
}

test "a sample keeps its minutes toward a longer minimum" with scenarios {
  with_lab(lab => {
    id = lab.half_tempered()
    expect lab.change(id, 1, 45, 46) == "waiting, step 1, 20 min"
    expect lab.can_run(id) == false and lab.claim_work().status() == 204
    expect lab.change(id, 1, 45, 55) == "waiting, step 1, 20 min"
    expect plan_of(lab.heat(ramped_log(510, 25m))) == "508.33 for 25, ramps [7]"
    expect lab.progress(id) == "finished, step 1, 45 min"
  })
}

test "a step that already has its new minimum is passed" with scenarios {
  with_lab(lab => {
    id = lab.half_tempered(step_count: 2)
    expect lab.change(id, 1, 10, 19) == "already_longer"
    expect lab.change(id, 1, 21, 31) == "waiting, step 1, 20 min"
    expect lab.change(id, 1, 20, 20) == "waiting, step 2, 0 min"
    expect lab.change(id, 1, 20, 20) == "step_passed"
    expect lab.event_types(id).count(name => name == "duration_changed") == 2
  })
}

test "a change can finish a sample, and none is accepted once its treatment has ended"
    with scenarios {
  with_lab(lab => {
    finished = lab.half_tempered()
    expect lab.change(finished, 1, 15, 40) == "finished, step 1, 20 min"
    expect lab.can_run(finished) is none

    withdrawn = request(lab.mia, [tempering()])
    expect lab.mia.post("/samples/{withdrawn}/withdraw", "").status() == 200
    for id in [finished, withdrawn] {
      for number in [1, 2] { expect lab.change(id, number, 30, 40) == "treatment_ended" }
    }
  })
}

test "the current step's minutes don't count toward a later one that's changed" with scenarios {
  with_lab(lab => {
    id = lab.half_tempered(step_count: 2)
    expect lab.change(id, 2, 5, 15) == "waiting, step 1, 20 min"
    expect lab.tom.get("/samples/{id}").json_at("steps.0") == json.encode(tempering())
    expect plan_of(lab.heat(ramped_log(510, 10m))) == "508.33 for 10, ramps [7]"
    expect plan_of(lab.claim_work()) == "508.33 for 5, ramps [7]"
  })
}

test "a change needs limits that make sense, a real step and the sample's metallurgist"
    with scenarios {
  with_lab(lab => {
    lab.refit(ramping_tube)
    requested = try_request(lab.mia, [tempering()], "nivarox")
    (id, good) = (requested.text_at("id"), duration(1, 30, 40))
    for bad in [
      duration(1, 0, 10),
      duration(1, 31, 30),
      duration(1, 30, 43_201),
      good.replace("30", "30.5"),
      duration(0, 30, 40),
      good.replace(`,"max_minutes":40`, ""),
      good.replace("40", `40,"max_celsius":540`),
    ] {
      expect send_duration(lab.mia, id, bad).status() == 400
      expect send_duration(lab.tom, "unknown", bad).status() == 400
    }

    for number in [2, 51, Int.max_value()] {
      expect lab.change(id, number, 30, 40) == "no_such_step"
    }

    for other in [hire(lab.boss, "max", "metallurgist"), lab.tom, lab.boss] {
      expect send_duration(other, id, good).status() == 403
      expect send_duration(other, id, duration(2, 30, 40)).status() == 403
      expect send_duration(other, "unknown", good).status() == 404
    }

    expect lab.tom.get("/samples/{id}").body == requested.body
    expect lab.event_types(id) == ["requested"]
    expect lab.change(id, 1, 30, 40) == "waiting, step 1, 0 min"
  })
}

test "a held sample takes new limits, and still waits for a decision" with scenarios {
  with_lab(lab => {
    id = lab.half_tempered()
    load = lab.heat([reading(0, 600)])
    expect lab.change(id, 1, 10, 19) == "already_longer"
    expect lab.change(id, 1, 15, 40) == "held, step 1, 20 min"
    expect lab.held_by(id) == load.text_at("id")
    expect lab.decide(id, "resume").text_at("error") == "nothing_to_resume"
    expect lab.decide(id, "repeat").status() == 200

    too_long = lab.heat(ramped_log(510, 41m))
    expect too_long.int_at("setting.minutes") == 15
    expect lab.change(id, 1, 15, 50) == "held, step 1, 41 min"
    expect lab.change(id, 1, 45, 55) == "held, step 1, 41 min"
    expect lab.decide(id, "resume").status() == 200
    expect plan_of(lab.claim_work()) == "508.33 for 4, ramps [7]"
  })
}

test "a step that's in a load only takes limits that the load suits, as it was claimed"
    with scenarios {
  with_lab(lab => {
    id = lab.half_tempered(step_count: 2)
    companion = request(lab.mia, [step((506, 540), (10, 40))])
    load = lab.claim_work()
    expect plan_of(load) == "511.33 for 10, ramps [8, 5]"

    lab.refit(quenching_tube)
    expect lab.change(id, 1, 10, 19) == "already_longer"
    for (least, most) in [(30, 37), (31, 40), (20, 40)] {
      expect lab.change(id, 1, least, most) == "conflicts_with_load"
    }

    expect lab.change(id, 1, 30, 40) == "in_load, step 1, 20 min"
    expect lab.change(id, 1, 21, 38) == "in_load, step 1, 20 min"
    expect lab.change(id, 2, 1, 1) == "in_load, step 1, 20 min"
    expect lab.change(companion, 1, 10, 14) == "conflicts_with_load"
    expect lab.change(companion, 1, 10, 15) == "in_load, step 1, 0 min"
    expect lab.tom.get("/loads/{load.text_at("id")}").body == load.body

    expect lab.cancel(load).status() == 200
    expect lab.change(id, 1, 20, 40) == "waiting, step 2, 0 min"
  })
}

test "a log is judged by limits that were changed during its load" with scenarios {
  with_lab(lab => {
    ids = List.filled_by(2, _ => request(lab.mia, [tempering()]))
    load = lab.claim_work()
    expect lab.change(ids[0], 1, 30, 50) == "in_load, step 1, 0 min"
    _ = lab.return_log(load, ramped_log(510, 50m))
    expect ids.map(id => lab.progress(id)) == ["finished, step 1, 50 min", "held, step 1, 50 min"]
  })
}

test "of a claim and a change that it wouldn't suit, at the same time, just one is made"
    with scenarios {
  (body, status) = each((duration(1, 30, 32), "waiting"), (duration(1, 20, 40), "finished"))
  with_lab(lab => {
    id = lab.half_tempered()
    statuses = simulate(only: [], () => tasks.map_index(2, i => {
      reply = if i == 0 { lab.claim_work() } else { send_duration(lab.mia, id, body) }
      reply.status()
    }))

    is_claimed = statuses[0] == 201
    expect statuses == if is_claimed { [201, 409] } else { [204, 200] }
    expect lab.progress(id) == "{if is_claimed { "in_load" } else { status }}, step 1, 20 min"
  })
}
