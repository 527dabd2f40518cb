// How a furnace's rates shape its loads.
import server/scenarios { kill, start }
import ../lab/fixtures { annealing, quenching_tube, ramping_tube, step, tempering }
import ../lab/furnace { Furnace }
import ./helpers { plan_of, request, samples_in, with_lab }

test "a load keeps the rates that its furnace had at the claim" with scenarios {
  with_lab(lab => {
    lab.refit(ramping_tube)
    _ = request(lab.mia, [annealing()])
    load = lab.claim_work()
    expect load.json_at("heating_per_minute") == "10.00"
    expect load.json_at("cooling_per_minute") == "2.00"

    lab.refit(quenching_tube)
    kill()
    start([])
    expect lab.mia.get("/loads/{load.text_at("id")}").body == load.body
    expect lab.cancel(load).json_at("cooling_per_minute") == "2.00"
    expect not lab.claim_work().contains("per_minute")
  })
}

test "a setting leaves time for the rates that its furnace has" with scenarios {
  with_lab(lab => {
    _ = request(lab.mia, [tempering()])
    for (furnace, plan) in [
      (ramping_tube, "508.33 for 30, ramps [7]"),
      (Furnace { ..ramping_tube, heating_per_minute: none }, "510.00 for 30, ramps [6]"),
      (Furnace { ..ramping_tube, cooling_per_minute: none }, "520.00 for 30, ramps [3]"),
      (quenching_tube, "520.00 for 30, ramps [0]"),
    ] {
      lab.refit(furnace)
      load = lab.claim_work()
      expect plan_of(load) == plan
      expect lab.cancel(load).status() == 200
    }
  })
}

test "ramps decide which samples fit together" with scenarios {
  with_lab(lab => {
    ids = [
      tempering(),
      step((520, 560), (30, 60)),
      step((510, 530), (31, 60)),
      step((500, 540), (37, 60)),
    ].map(only => request(lab.mia, [only]))

    lab.refit(ramping_tube)
    load = lab.claim_work()
    expect samples_in(load) == [ids[0], ids[2]] and load.json_at("is_fullest") == "true"
    expect plan_of(load) == "512.50 for 31, ramps [9, 3]"

    expect lab.cancel(load).status() == 200
    lab.refit(quenching_tube)
    quenched = lab.claim_work()
    expect samples_in(quenched) == ids and plan_of(quenched) == "525.00 for 37, ramps [0, 0, 0, 0]"
  })
}

test "the times to heat and to cool are added before they're rounded" with scenarios {
  with_lab(lab => {
    lab.refit(Furnace { ..ramping_tube, heating_per_minute: 3, cooling_per_minute: 6 })
    _ = request(lab.mia, [step((500, 504), (30, 32))])
    expect plan_of(lab.claim_work()) == "502.00 for 30, ramps [2]"
  })
}
