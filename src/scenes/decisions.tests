// A metallurgist's decision about a held sample.
import tasks
import server/scenarios { kill, move_clock, start }
import ../lab/fixtures { aging, annealing, reading, steady_log }
import ./helpers { hire, request, send_decision, with_lab }

test "an overheated sample waits for its own metallurgist" with scenarios {
  with_lab(lab => {
    id = request(lab.mia, [aging, aging])
    expect lab.decide(id, "advance").text_at("error") == "not_held"
    expect lab.heat(steady_log(321, 60m)).status() == 200

    for other in [lab.tom, lab.boss, hire(lab.boss, "max", "metallurgist")] {
      expect send_decision(other, id, lab.decision(id, "advance")).status() == 403
    }

    expect lab.claim_work().status() == 204
    expect lab.decide(id, "advance").status() == 200
    expect lab.progress(id) == "waiting, step 2, 0 min"

    history = lab.tom.get("/samples/{id}/history")
    expect List.filled_by(4, i => history.text_at("history.{i}.event.type"))
      == ["requested", "loaded", "judged", "decided"]
    expect history.text_at("history.3.event.note") == "hardness checked"
  })
}

test "a decision that's sent again doesn't pass a later hold" with scenarios {
  with_lab(lab => {
    id = request(lab.mia, [annealing(), annealing()])
    first = lab.heat([reading(0, 600)])
    expect lab.held_by(id) == first.text_at("id")
    expect send_decision(lab.mia, id, `{"decision":"advance"}`).status() == 400

    advance = lab.decision(id, "advance")
    accepted = send_decision(lab.mia, id, advance)
    expect accepted.status() == 200 and not accepted.contains("held_by")
    expect lab.progress(id) == "waiting, step 2, 0 min"
    expect send_decision(lab.mia, id, advance).text_at("error") == "not_held"

    second = lab.report_lost_log(lab.claim_work())
    expect lab.held_by(id) == second.text_at("id")
    expect send_decision(lab.tom, id, advance).status() == 403

    history = lab.mia.get("/samples/{id}/history")
    again = send_decision(lab.mia, id, advance)
    expect lab.progress(id) == "held, step 2, 0 min"
    expect again.status() == 409 and again.text_at("error") == "wrong_hold"
    expect lab.mia.get("/samples/{id}/history").body == history.body
    expect lab.decide(id, "advance").text_at("status") == "finished"
  })
}

test "lists show each held sample's own load, even after the clock goes back" with scenarios {
  with_lab(lab => {
    ids = ["nivarox", "cube"].map(alloy => request(lab.mia, [annealing()], alloy))
    _ = lab.heat([reading(0, 600)])
    cube_load = lab.heat([reading(0, 600)]).text_at("id")
    expect lab.decide(ids[0], "repeat").status() == 200

    move_clock(-1h)
    kill()
    start([])
    nivarox_load = lab.heat([reading(0, 510), reading(66, 510)]).text_at("id")
    for path in ["/samples", "/samples?status=held"] {
      list = lab.tom.get(path)
      expect List.filled_by(2, i => list.text_at("samples.{i}.held_by"))
        == [nivarox_load, cube_load]
    }
  })
}

test "of two decisions at the same time, just one is carried out" with scenarios {
  with_lab(lab => {
    id = request(lab.mia, [aging])
    expect lab.heat(steady_log(321, 1m)).status() == 200
    statuses = simulate(only: [], () => {
      tasks.map_index(2, i => lab.decide(id, ["scrap", "repeat"][i]).status())
    })

    expect statuses.sorted() == [200, 409]
    status = if statuses[0] == 200 { "scrapped" } else { "waiting" }
    expect lab.progress(id) == "{status}, step 1, 0 min"
  })
}
