// Claiming work for a furnace.
import tasks
import server/scenarios
import ../lab/fixtures { aging, step, tube }
import ../lab/furnace { Furnace }
import ./helpers { request, samples_in, save_furnace, with_lab }

test "a claim fills a free furnace, and canceling it restores the queue" with scenarios {
  with_lab(lab => {
    expect lab.claim_work().status() == 204
    oldest = request(lab.mia, [aging])
    copper = request(lab.mia, [aging], "cube")
    hotter = request(lab.mia, [step((310, 340), (75, 120))])
    expect lab.mia.post("/furnaces/tube/claim", "").status() == 403
    expect lab.claim_work("kiln").status() == 404

    load = lab.claim_work()
    expect samples_in(load) == [oldest, hotter]
    expect load.json_at("setting") == `{"celsius":315.00,"minutes":75,"atmosphere":"argon"}`
    expect lab.progress(oldest) == "in_load, step 1, 0 min"
    expect lab.progress(copper) == "waiting, step 1, 0 min"
    expect lab.claim_work().text_at("error") == "furnace_busy"
    expect lab.tom.get("/furnaces").text_at("furnaces.0.load") == load.text_at("id")
    expect lab.mia.post("/samples/{oldest}/withdraw", "").status() == 409

    expect lab.tom.post("/loads/{load.text_at("id")}/cancel", "").status() == 200
    expect samples_in(lab.claim_work()) == [oldest, hotter]
    expect lab.tom.post("/loads/{load.text_at("id")}/cancel", "").text_at("error") == "load_ended"
    expect lab.mia.get("/loads").text_at("loads.1.status") == "canceled"
  })
}

test "a claim passes over one awkward sample to serve two others" with scenarios {
  with_lab(lab => {
    steps = [step((300, 400)), step((390, 400)), aging, aging]
    ids = steps.map(only => request(lab.mia, [only]))
    load = lab.claim_work()
    expect samples_in(load) == [ids[0], ids[2], ids[3]] and load.json_at("is_fullest") == "true"
  })
}

test "a claim keeps the furnace's tolerance inside each sample's range" with scenarios {
  with_lab(lab => {
    lab.refit(Furnace { ..tube, tolerance_celsius: 2 })

    ids = [aging, step((316.01, 340)), step((316, 340))].map(only => request(lab.mia, [only]))
    load = lab.claim_work()
    expect samples_in(load) == [ids[0], ids[2]] and load.json_at("setting.celsius") == "318.00"
  })
}

test "a furnace that's out of service gets no work" with scenarios {
  with_lab(lab => {
    _ = request(lab.mia, [aging])
    lab.refit(Furnace { ..tube, in_service: false })
    expect lab.claim_work().text_at("error") == "out_of_service"
  })
}

test "claims at the same time never share a furnace or a sample" with scenarios {
  with_lab(lab => {
    expect save_furnace(lab.boss, "box", tube).status() == 201
    ids = List.filled_by(5, _ => request(lab.mia, [aging]))
    furnaces = ["tube", "tube", "box"]
    replies = simulate(only: [], () => tasks.map_index(3, i => lab.claim_work(furnaces[i])))
    expect replies.map(reply => reply.status()).sorted() == [201, 201, 409]
    expect replies.filter(reply => reply.status() == 201).flat_map(samples_in).sorted() == ids
  })
}
