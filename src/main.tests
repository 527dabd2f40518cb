// These tests find every route by themselves. Those of one subject are in src/scenes/.
import json
import server/access_test { Customer }
import server/request_search
import server/scenarios
import ./lab/fixtures { ramping_tube, steady_log, step, tube }
import ./lab/furnace { Furnace }
import ./lab/treatment { Atmosphere, Step }
import ./scenes/helpers {
  Lab, add_alloy, decision_about, duration, hand_over, hire, log_in, request, save_furnace,
  send_decision, send_duration, try_request, with_server,
}

// The lab shares everything, so to the next two tests a "customer" is one group of colleagues.
fn set_up_customer(name: Str) -> Customer {
  boss = log_in("boss")
  metallurgist = hire(boss, name, "metallurgist")
  technician = hire(boss, "{name}-technician", "technician")

  // The groups share a queue, so each has its own atmosphere to keep its loads predictable.
  atmosphere: Atmosphere = if name == access_test.names[0] { :argon } else { :helium }
  steps: List<Step> = [step(minutes: (1, 2), atmosphere: atmosphere), step(atmosphere: atmosphere)]
  _ = save_furnace(boss, name, Furnace { ..tube, atmospheres: [atmosphere, :vacuum] })
  _ = save_furnace(boss, "{name}-slow", Furnace { ..ramping_tube, atmospheres: [atmosphere] })
  _ = add_alloy(metallurgist, name)
  _ = add_alloy(metallurgist, "{name}-copper", [name])
  _ = boss.delete("/alloys/{name}/incompatible/{name}-copper")
  _ = metallurgist.put("/alloys/{name}/incompatible/{name}-copper", "")
  samples = List.filled_by(5, _ => request(metallurgist, steps, name))
  _ = metallurgist.get("/samples/{samples[4]}/furnaces")
  _ = send_duration(metallurgist, samples[0], duration(2, 30, 90))
  _ = metallurgist.post("/samples/{samples[4]}/withdraw", "")

  lab = Lab { boss, mia: metallurgist, tom: technician }
  _ = technician.post("/loads/{lab.claim_work(name).text_at("id")}/cancel", "")
  _ = lab.return_log(lab.claim_work(name), steady_log(310, 1m))
  hot = lab.return_log(lab.claim_work(name), steady_log(321, 1m)).text_at("id")
  _ = send_decision(metallurgist, samples[0], decision_about(hot, "repeat"))
  lost = technician.post("/loads/{lab.claim_work(name).text_at("id")}/log-lost", "").text_at("id")
  _ = send_decision(metallurgist, samples[0], decision_about(lost, "resume"))
  _ = send_decision(metallurgist, samples[1], decision_about(hot, "scrap"))
  _ = lab.claim_work(name)

  leaver = hire(boss, "{name}-leaver", "metallurgist")
  orphans = List.filled_by(2, _ => try_request(leaver, steps, name))
  passwords =
    json.object().put("old_password", "{name}-leaver password").put("password", "{name} knows this")
  _ = leaver.post("/password", passwords.finish())
  _ = boss.delete("/people/{orphans[0].text_at("metallurgist")}")
  successor = boss.get("/samples/{samples[0]}").text_at("metallurgist")
  _ = hand_over(boss, orphans[0].text_at("id"), successor)

  Customer {
    people: [boss, metallurgist, technician],
    refused: [
      (metallurgist, "POST DELETE /people/*"),
      (technician, "POST DELETE /people/*"),
      (metallurgist, "POST /loads/*"),
      (metallurgist, "POST PUT /furnaces/*"),
      (technician, "PUT /furnaces/*"),
      (technician, "POST PUT /samples/*"),
      (metallurgist, "DELETE /alloys/*"),
      (technician, "POST PUT DELETE /alloys/*"),
    ],
  }
}

test "a stranger sees nothing, and each role keeps to its own routes" with scenarios {
  set_time_limit(5m)
  access_test.run(with_server, set_up_customer, [:shared("/*")])
}

test "no sequence of requests breaks a rule" (seed: request_search.Seed) with scenarios {
  set_time_limit(5m)
  request_search.run(with_server, seed, set_up_customer)
}
