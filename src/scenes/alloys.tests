// Alloys, and keeping the incompatible ones apart.
import server/scenarios
import ../lab/fixtures { aging, dipping_log, ramping_tube, tempering }
import ./helpers { add_alloy, hire, log_in, plan_of, request, samples_in, with_lab, with_server }

test "an incompatibility holds both ways, until a manager lifts it" with scenarios {
  with_server(() => {
    boss = log_in("boss")
    mia = hire(boss, "mia", "metallurgist")
    expect add_alloy(mia, "cube").status() == 201
    expect add_alloy(mia, "cube").status() == 409
    expect add_alloy(mia, "CuBe").status() == 400
    expect add_alloy(mia, "nivarox", ["brass"]).text_at("error") == "unknown_alloy"
    expect add_alloy(mia, "nivarox", ["nivarox"]).text_at("error") == "same_alloy"
    expect add_alloy(mia, "nivarox", ["cube"]).status() == 201
    expect mia.get("/alloys").json_at("alloys.0.incompatible_with") == `["nivarox"]`

    expect mia.put("/alloys/cube/incompatible/brass", "").status() == 404
    expect mia.delete("/alloys/cube/incompatible/nivarox").status() == 403
    expect boss.delete("/alloys/cube/incompatible/nivarox").status() == 204
    for i in 0..2 {
      expect mia.get("/alloys").json_at("alloys.{i}.incompatible_with") == "[]"
    }
  })
}

test "a saved alloy can't be made incompatible with itself" with scenarios {
  with_lab(lab => {
    alloys = lab.mia.get("/alloys")
    refusal = lab.mia.put("/alloys/cube/incompatible/cube", "")
    expect refusal.status() == 400 and refusal.text_at("error") == "same_alloy"
    expect lab.mia.get("/alloys").body == alloys.body
  })
}

test "a new incompatibility names the running loads, and splits the waiting samples"
    with scenarios {
  with_lab(lab => {
    expect add_alloy(lab.mia, "steel").status() == 201
    ids = ["steel", "cube"].map(alloy => request(lab.mia, [aging], alloy))
    load = lab.claim_work().text_at("id")
    expect lab.mia.put("/alloys/cube/incompatible/steel", "").text_at("running_loads.0") == load
    expect lab.tom.post("/loads/{load}/cancel", "").status() == 200
    expect samples_in(lab.claim_work()) == [ids[0]]
  })
}

test "a new alloy is kept from every alloy on its list" with scenarios {
  with_lab(lab => {
    expect add_alloy(lab.mia, "steel", ["cube", "nivarox"]).status() == 201
    ids = ["steel", "cube", "nivarox"].map(alloy => request(lab.mia, [aging], alloy))
    expect samples_in(lab.claim_work()) == [ids[0]]

    // A load that has only one of a pair isn't a worry.
    expect lab.mia.put("/alloys/cube/incompatible/steel", "").json_at("running_loads") == "[]"
  })
}

test "a load is judged as usual after its alloys are kept apart, and they may share again later"
    with scenarios {
  with_lab(lab => {
    lab.refit(ramping_tube)
    for alloy in ["a", "b"] { expect add_alloy(lab.mia, alloy).status() == 201 }
    ids = ["a", "b"].map(alloy => request(lab.mia, [tempering(33)], alloy))
    mixed = lab.claim_work()
    expect lab.mia.put("/alloys/a/incompatible/b", "").status() == 200
    expect samples_in(lab.return_log(mixed, dipping_log([1_200]))) == ids
    for id in ids { expect lab.progress(id) == "waiting, step 1, 20 min" }

    expect samples_in(lab.cancel(lab.claim_work())) == [ids[0]]
    expect lab.boss.delete("/alloys/b/incompatible/a").status() == 204
    top_up = lab.claim_work()
    expect samples_in(top_up) == ids and plan_of(top_up) == "502.50 for 10, ramps [3, 3]"
  })
}
