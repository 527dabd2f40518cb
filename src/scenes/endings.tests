// Ending a load without a log, by canceling it or reporting the log lost.
import json
import sim
import tasks
import server/scenarios { Reply, kill, move_clock, start }
import ../lab/fixtures { aging, annealing, reading, steady_log }
import ../lab/temperature_log { Reading }
import ./helpers { judgment_of, log_body, request, with_lab }

fn set_clock_after_claim(load: Reply, elapsed: Duration) {
  move_clock(json.decode<Moment>(load.json_at("claimed_at")) + elapsed - Clock.now())
}

test "a load can be canceled for exactly 10 minutes" with scenarios {
  sim.set_max_delay(0ms)  // so that the request arrives at the very moment
  with_lab(lab => {
    id = request(lab.mia, [annealing()])
    load = lab.claim_work()
    set_clock_after_claim(load, 10m)
    expect lab.cancel(load).status() == 200
    expect lab.progress(id) == "waiting, step 1, 0 min"

    canceled_at = lab.mia.get("/samples/{id}/history").json_at("history.2.at")
    expect json.decode<Moment>(canceled_at) == json.decode<Moment>(load.json_at("claimed_at")) + 10m
  })
}

test "after 10 minutes, a load can't be canceled, and its log still counts" with scenarios {
  with_lab(lab => {
    _ = request(lab.mia, [annealing()])
    _ = request(lab.mia, [annealing()], "cube")
    for (log, judgment) in [
      ([reading(0, 600)], "overheated, too_hot, 0 min"),
      ([reading(0, 20)], "needs_more_time, 0 min"),
    ] {
      load = lab.claim_work()
      set_clock_after_claim(load, 601s)
      refusal = lab.cancel(load)
      expect refusal.status() == 409 and refusal.text_at("error") == "too_late_to_cancel"
      expect refusal.text_at("message").contains("return its log, or report it lost")

      kill()
      start([])
      expect lab.cancel(load).text_at("error") == "too_late_to_cancel"
      expect lab.mia.get("/loads/{load.text_at("id")}").body == load.body
      expect judgment_of(lab.return_log(load, log)) == judgment
      expect lab.cancel(load).text_at("error") == "load_ended"
    }
  })
}

test "of a hot log and a cancellation at the same time, just one ends the load" with scenarios {
  with_lab(lab => {
    id = request(lab.mia, [aging])
    load = lab.claim_work().text_at("id")
    calls = [("log", log_body(steady_log(321, 1m))), ("cancel", "")]
    statuses = simulate(only: [], () => {
      tasks.map_index(2, i => lab.tom.post("/loads/{load}/{calls[i].0}", calls[i].1).status())
    })

    expect statuses.sorted() == [200, 409]
    status = if statuses[0] == 200 { "held" } else { "waiting" }
    expect lab.progress(id) == "{status}, step 1, 0 min"
  })
}

test "a lost log frees the furnace and holds the samples" with scenarios {
  with_lab(lab => {
    id = request(lab.mia, [aging])
    expect lab.heat(steady_log(310, 20m)).status() == 200
    lost = lab.report_lost_log(lab.claim_work())
    expect lost.text_at("places.0.judgment.cause") == "log_lost"
    expect lab.progress(id) == "held, step 1, 20 min"

    expect lab.decide(id, "resume").status() == 200
    expect lab.claim_work().int_at("setting.minutes") == 40
  })
}

test "a load that's too old to cancel can be reported lost" with scenarios {
  with_lab(lab => {
    id = request(lab.mia, [annealing()])
    load = lab.claim_work()
    set_clock_after_claim(load, 601s)
    expect lab.report_lost_log(load).status() == 200
    expect lab.progress(id) == "held, step 1, 0 min"
  })
}

test "a log that's sent to cancel a load or report it lost is refused, and can still be returned"
    with scenarios {
  route = each("cancel", "log-lost")
  with_lab(lab => {
    id = request(lab.mia, [annealing()])
    (load, log) = (lab.claim_work(), log_body([reading(0, 700)]))
    paths = ["/loads/{load.text_at("id")}", "/samples/{id}", "/samples/{id}/history"]
    was = paths.map(path => lab.mia.get(path).body)

    expect lab.tom.post("{paths[0]}/{route}", log).status() == 400
    expect paths.map(path => lab.mia.get(path).body) == was
    expect judgment_of(lab.send_log(load, log)) == "overheated, too_hot, 0 min"
  })
}

test "every route that writes to a load either judges a log or refuses it" with scenarios {
  readings = each<List<Reading>>([reading(0, 700)], steady_log(510, 50m, apart: 1s))
  (body, body_type) =
    (each(log_body(readings), json.encode(readings)), each(scenarios.BodyType.all))
  with_lab(lab => {
    for (method, pattern) in scenarios.served_routes() {
      if method == "GET" or not pattern.starts_with("/loads/:id") { continue }
      _ = request(lab.mia, [annealing()])
      load = lab.claim_work()
      id = load.text_at("id")
      if lab.tom.call(method, pattern.replace(":id", id), body, body_type).status() is 400 | 413
          | 415 {
        expect lab.mia.get("/loads/{id}").body == load.body
        expect lab.cancel(load).status() == 200
      } else {
        expect lab.mia.get("/loads/{id}").text_at("status") == "judged"
        expect lab.mia.get("/loads/{id}/log").body == log_body(readings)
      }
    }
  })
}

test "a cancellation or a lost log takes no body but an empty object" with scenarios {
  route = each("cancel", "log-lost")
  with_lab(lab => {
    for empty in ["", `{}`, " \{ }\n"] {
      _ = request(lab.mia, [annealing()])
      path = "/loads/{lab.claim_work().text_at("id")}/{route}"
      for other in [" ", "null", "[]", `""`, "0,700", `{`, `{}{}`, `{"readings":null}`] {
        expect lab.tom.post(path, other).status() == 400
      }

      expect lab.tom.post(path, log_body(steady_log(510, 50m, apart: 1s))).status() == 413
      expect lab.tom.post(path, empty).status() == 200
    }
  })
}
