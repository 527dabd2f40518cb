// Which furnaces a waiting sample says could run it.
import server/scenarios { kill, start }
import ../lab/fixtures { annealing, quenching_tube, ramping_tube, reading, step, tempering }
import ../lab/furnace { Furnace }
import ./helpers { plan_of, request, samples_in, save_furnace, try_request, with_lab }

test "a request with no room for a ramp says so, and doesn't block a younger one" with scenarios {
  with_lab(lab => {
    lab.refit(ramping_tube)
    requested = try_request(lab.mia, [tempering(32)], "nivarox")
    expect requested.status() == 201 and requested.json_at("can_run") == "false"
    (tight, younger) = (requested.text_at("id"), request(lab.mia, [tempering(33)]))
    expect lab.mia.get("/samples/{tight}/furnaces").text_at("furnaces.0.reason") == "ramp"
    expect lab.can_run(younger) == true

    load = lab.claim_work()
    expect samples_in(load) == [younger] and plan_of(load) == "502.50 for 30, ramps [3]"
    expect lab.can_run(younger) is none and lab.can_run(tight) == false

    // A furnace counts even while it's busy.
    lab.refit(quenching_tube)
    expect lab.can_run(tight) == true
    expect lab.tom.get("/samples?status=waiting").json_at("samples.0.can_run") == "true"

    kill()
    start([])
    expect lab.mia.get("/loads/{load.text_at("id")}").body == load.body
  })
}

test "a waiting sample lists the first reason why each furnace can't run it" with scenarios {
  with_lab(lab => {
    lab.refit(ramping_tube)
    retired = Furnace { ..ramping_tube, in_service: false }
    for (name, furnace) in [
      ("old", Furnace { ..retired, atmospheres: [:vacuum] }),
      ("low", Furnace { ..ramping_tube, max_celsius: 501 }),
      ("box", Furnace { ..ramping_tube, atmospheres: [:vacuum] }),
    ] {
      expect save_furnace(lab.boss, name, furnace).status() == 201
    }

    id = request(lab.mia, [tempering()])
    path = "/samples/{id}/furnaces"
    expect lab.tom.get(path).json_at("furnaces")
      == `[{"name":"box","can_run":false,"reason":"atmosphere"},`
        + `{"name":"low","can_run":false,"reason":"temperature"},`
        + `{"name":"old","can_run":false,"reason":"out_of_service"},`
        + `{"name":"tube","can_run":true}]`
    expect lab.can_run(id) == true

    hopeless = lab.tom.get("/samples/{request(lab.mia, [step((950, 990), (5, 5))])}/furnaces")
    expect hopeless.text_at("furnaces.0.reason") == "atmosphere"
    expect hopeless.text_at("furnaces.3.reason") == "temperature"

    lab.refit(retired)
    expect lab.can_run(id) == false
    expect not lab.mia.post("/samples/{id}/withdraw", "").contains("can_run")
    refusal = lab.tom.get(path)
    expect refusal.status() == 409 and refusal.text_at("error") == "not_waiting"
    expect lab.tom.get("/samples/unknown/furnaces").status() == 404
  })
}

test "can_run is about the step that a sample has reached" with scenarios {
  with_lab(lab => {
    id = request(lab.mia, [annealing(), step(atmosphere: :air)])
    expect lab.can_run(id) == true
    _ = lab.heat([reading(0, 600)])
    expect lab.can_run(id) is none and lab.tom.get("/samples/{id}/furnaces").status() == 409
    expect lab.decide(id, "advance").json_at("can_run") == "false"
  })
}
