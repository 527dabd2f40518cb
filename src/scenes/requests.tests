// Requesting a treatment, and withdrawing it.
import json
import tasks
import server/scenarios { kill, start }
import ../lab/fixtures { aging, ramping_tube, tempering }
import ./helpers { hire, request, try_request, with_lab }

test "a request needs a metallurgist, a known alloy and steps that make sense" with scenarios {
  with_lab(lab => {
    expect try_request(lab.tom, [aging], "cube").status() == 403
    expect try_request(lab.mia, [aging], "brass").text_at("error") == "unknown_alloy"
    expect try_request(lab.mia, [], "cube").status() == 400

    good = `{"label":"a","alloy":"cube","steps":[` + json.encode(aging) + "]}"
    for (right, wrong) in [("300", "321"), ("60", "91"), ("60", "0"), ("argon", "smoke")] {
      expect lab.mia.post("/samples", good.replace(right, wrong)).status() == 400
    }

    expect lab.progress(lab.mia.post("/samples", good).text_at("id")) == "waiting, step 1, 0 min"
  })
}

test "a label has 1 to 500 bytes, and a request has at most 50 steps" with scenarios {
  with_lab(lab => {
    longest = "é".repeat(250)
    for (label, status) in [(longest, 201), (longest + "x", 400), ("", 400)] {
      sample = json.object().put("label", label).put("alloy", "cube").put("steps", [tempering(33)])
      expect lab.mia.post("/samples", sample.finish()).status() == status
    }

    expect try_request(lab.mia, List.filled(50, tempering(33)), "cube").status() == 201
    expect try_request(lab.mia, List.filled(51, tempering(33)), "cube").status() == 400
  })
}

test "requests queue in order, and only their metallurgist withdraws one" with scenarios {
  with_lab(lab => {
    ids = List.filled_by(3, _ => request(lab.mia, [aging]))
    max = hire(lab.boss, "max", "metallurgist")
    expect max.post("/samples/{ids[0]}/withdraw", "").status() == 403
    expect lab.mia.post("/samples/{ids[0]}/withdraw", "").text_at("status") == "withdrawn"
    expect lab.mia.post("/samples/{ids[0]}/withdraw", "").status() == 409
    expect max.get("/samples/{ids[0]}/history").text_at("history.1.event.type") == "withdrawn"

    first = lab.tom.get("/samples?status=waiting&limit=1")
    rest = lab.tom.get("/samples?status=waiting&from={first.text_at("next")}")
    expect first.text_at("samples.0.id") == ids[1] and rest.text_at("samples.0.id") == ids[2]
    expect lab.tom.get("/samples").int_at("samples.size") == 3
  })
}

test "a sample that's withdrawn as it's claimed goes just one way" with scenarios {
  with_lab(lab => {
    id = request(lab.mia, [aging])
    statuses = simulate(only: [], () => tasks.map_index(2, i => {
      reply = if i == 0 { lab.claim_work() } else { lab.mia.post("/samples/{id}/withdraw", "") }
      reply.status()
    }))

    is_claimed = statuses[0] == 201
    expect statuses == if is_claimed { [201, 409] } else { [204, 200] }
    expect lab.progress(id) == "{if is_claimed { "in_load" } else { "withdrawn" }}, step 1, 0 min"
  })
}

test "a withdrawal with a key runs again if it was refused, but not once it's done" with scenarios {
  with_lab(lab => {
    lab.refit(ramping_tube)
    id = request(lab.mia, [tempering(33)])
    (with_key, path) = (lab.mia.with_header("idempotency-key", "once"), "/samples/{id}/withdraw")
    load = lab.claim_work()
    refusal = with_key.post(path, "")
    expect refusal.status() == 409 and refusal.text_at("error") == "not_waiting"

    expect lab.cancel(load).status() == 200
    withdrawn = with_key.post(path, "")
    expect withdrawn.status() == 200

    kill()
    start([])
    repeated = with_key.post(path, "")
    expect repeated.status() == 200 and repeated.body == withdrawn.body
    without_key = lab.mia.post(path, "")
    expect without_key.status() == 409 and without_key.text_at("error") == "not_waiting"
    expect lab.event_types(id) == ["requested", "loaded", "load_canceled", "withdrawn"]
  })
}
