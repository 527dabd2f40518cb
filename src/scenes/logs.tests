// Returning a load's log, which counts just once.
import tasks
import server/scenarios { kill, start }
import ../lab/fixtures { aging, steady_log, step }
import ./helpers { judgment_of, log_body, request, samples_in, with_lab }

test "one log gives three samples three different verdicts" with scenarios {
  with_lab(lab => {
    short = request(lab.mia, [step((300, 330), (60, 90))])
    enough = request(lab.mia, [step((300, 330), (45, 90)), step(atmosphere: :vacuum)])
    delicate = request(lab.mia, [step((300, 320), (45, 90))])
    younger = request(lab.mia, [aging], "cube")

    load = lab.heat(steady_log(325, 50m))
    expect judgment_of(load) == "needs_more_time, 50 min"
    expect judgment_of(load, at: 1) == "advances, 50 min"
    expect judgment_of(load, at: 2) == "overheated, too_hot, 0 min"

    kill()
    start([])
    expect lab.progress(short) == "waiting, step 1, 50 min"
    expect lab.progress(enough) == "waiting, step 2, 0 min"
    expect lab.progress(delicate) == "held, step 1, 0 min"
    expect lab.mia.get("/loads/{load.text_at("id")}/log").body == log_body(steady_log(325, 50m))

    // Each keeps its request's place in the queue, and the held one is never loaded.
    top_up = lab.heat(steady_log(315, 10m))
    expect samples_in(top_up) == [short] and top_up.int_at("setting.minutes") == 10
    expect lab.progress(short) == "finished, step 1, 60 min"
    for id in [enough, younger] { expect samples_in(lab.heat(steady_log(310, 60m))) == [id] }

    expect lab.claim_work().status() == 204
  })
}

test "a log that's empty, out of order or impossible is refused" with scenarios {
  with_lab(lab => {
    id = request(lab.mia, [aging])
    load = lab.claim_work()
    for readings in [
      "",
      `{"second":60,"celsius":310},{"second":0,"celsius":310}`,
      `{"second":0,"celsius":310},{"second":0,"celsius":310}`,
      `{"second":-1,"celsius":310}`,
      `{"second":9223372036854775807,"celsius":310}`,
      `{"second":0,"celsius":-274}`,
      `{"second":0,"celsius":320.001}`,
    ] {
      expect lab.send_log(load, `{"readings":[` + readings + "]}").status() == 400
    }

    expect lab.progress(id) == "in_load, step 1, 0 min"
  })
}

test "a log that's sent twice at once counts once" with scenarios {
  with_lab(lab => {
    id = request(lab.mia, [aging])
    load = lab.claim_work()
    statuses = simulate(only: [], () => {
      tasks.map_index(2, _ => lab.return_log(load, steady_log(310, 30m)).status())
    })

    expect statuses.sorted() == [200, 409]
    expect lab.progress(id) == "waiting, step 1, 30 min"
  })
}

test "whatever fails, an acknowledged log is kept, and a retry counts it once" with scenarios {
  set_time_limit(5m)
  with_lab(lab => {
    ids = List.filled_by(2, _ => request(lab.mia, [aging]))
    path = "/loads/{lab.claim_work().text_at("id")}/log"
    (tom, log) = (lab.tom.with_header("idempotency-key", "log"), log_body(steady_log(310, 30m)))
    reply = simulate(() => tom.post(path, log))
    if reply.end is :status(200) { expect lab.mia.get(path).body == log }

    expect tom.post(path, log).status() == 200
    for id in ids { expect lab.progress(id) == "waiting, step 1, 30 min" }
  })
}
