// Time that a log doesn't show: its gaps, and the unseen seconds at its ends.
import server/scenarios
import ../lab/fixtures {
  aging, annealing, quenching_tube, ramped_log, ramping_tube, reading, steady_log, step, tempering,
}
import ./helpers { judgment_of, plan_of, request, with_lab }

test "a gap in a log earns nothing, and the load shows it" with scenarios {
  with_lab(lab => {
    id = request(lab.mia, [aging])
    log = `{"readings":[{"second":0,"celsius":310},{"second":3600,"celsius":315}]}`
    expect lab.send_log(lab.claim_work(), log).json_at("log")
      == `{"peak_celsius":315.00,"unlogged_seconds":3600}`
    expect lab.progress(id) == "held, step 1, 0 min"
  })
}

test "ten unlogged hours hold a sample that has its minutes" with scenarios {
  with_lab(lab => {
    id = request(lab.mia, [annealing()])
    load = lab.heat(steady_log(510, 60m) + [reading(39_600, 510)])
    expect lab.progress(id) == "held, step 1, 60 min"
    expect judgment_of(load) == "overheated, log_gap, 60 min"
    expect load.int_at("log.unlogged_seconds") == 36_000
    expect lab.decide(id, "resume").text_at("error") == "nothing_to_resume"
    expect lab.decide(id, "advance").text_at("status") == "finished"
  })
}

test "readings may be 65 seconds apart, and no more" with scenarios {
  with_lab(lab => {
    for (apart, length, judgment, unlogged_seconds) in [
      (61s, 10_797s, "overheated, too_long, 179 min", 0),
      (65s, 3_640s, "advances, 60 min", 0),
      (66s, 3_630s, "overheated, log_gap, 0 min", 3_630),
    ] {
      _ = request(lab.mia, [annealing()])
      load = lab.heat(steady_log(510, length, apart))
      expect judgment_of(load) == judgment
      expect load.int_at("log.unlogged_seconds") == unlogged_seconds
    }
  })
}

test "a gap holds just the samples that it could have taken past their maximum" with scenarios {
  with_lab(lab => {
    for (last, judgment, status) in [
      (5_400, "advances, 60 min", "finished"),
      (5_401, "overheated, log_gap, 60 min", "held"),
    ] {
      ids = [annealing(), annealing(120)].map(only => request(lab.mia, [only]))
      expect judgment_of(lab.heat(steady_log(510, 60m) + [reading(last, 510)])) == judgment
      expect lab.progress(ids[0]) == "{status}, step 1, 60 min"
      expect lab.progress(ids[1]) == "finished, step 1, 60 min"
    }
  })
}

test "a gap holds a sample that needs more time, and it resumes from its minutes" with scenarios {
  with_lab(lab => {
    id = request(lab.mia, [annealing()])
    expect judgment_of(lab.heat(steady_log(510, 20m) + [reading(1_320, 20)]))
      == "overheated, log_gap, 20 min"
    expect lab.decide(id, "resume").status() == 200
    expect lab.heat(steady_log(510, 40m)).int_at("setting.minutes") == 40
    expect lab.progress(id) == "finished, step 1, 60 min"

    _ = request(lab.mia, [annealing()])
    expect lab.heat([reading(0, 510), reading(600, 521)]).text_at("places.0.judgment.cause")
      == "too_hot"
  })
}

test "a gap is added to the minutes from earlier loads too" with scenarios {
  with_lab(lab => {
    id = request(lab.mia, [annealing()])
    expect judgment_of(lab.heat(steady_log(510, 30m))) == "needs_more_time, 30 min"
    expect judgment_of(lab.heat(steady_log(510, 30m) + [reading(3_601, 510)]))
      == "overheated, log_gap, 30 min"
    expect lab.progress(id) == "held, step 1, 60 min"
  })
}

test "a log that starts and stops hot has unseen seconds, by its load's own rates" with scenarios {
  with_lab(lab => {
    for (readings, judgment, unlogged_seconds) in [
      (steady_log(510, 84m), "advances, 84 min, 360 s unseen", 0),
      (steady_log(510, 85m), "overheated, log_gap, 85 min, 360 s unseen", 0),
      (steady_log(510, 30m), "overheated, log_gap, 30 min, 360 s unseen", 0),
      (steady_log(510, 60m) + [reading(5_040, 510)], "advances, 60 min, 360 s unseen", 1_440),
      (
        steady_log(510, 60m) + [reading(5_041, 510)],
        "overheated, log_gap, 60 min, 360 s unseen",
        1_441,
      ),
    ] {
      lab.refit(ramping_tube)
      id = request(lab.mia, [annealing()])
      load = lab.claim_work()
      expect plan_of(load) == "510.00 for 60, ramps [8]"

      lab.refit(quenching_tube)
      judged = lab.return_log(load, readings)
      expect judgment_of(judged) == judgment
      expect judged.int_at("log.unlogged_seconds") == unlogged_seconds
      expect lab.mia.get("/samples/{id}/history").int_at("history.2.event.judgment.unseen_seconds")
        == 360
    }
  })
}

test "rates that are added after a claim don't judge its load" with scenarios {
  with_lab(lab => {
    _ = request(lab.mia, [annealing()])
    load = lab.claim_work()
    lab.refit(ramping_tube)
    expect judgment_of(lab.return_log(load, steady_log(510, 30m))) == "needs_more_time, 30 min"
  })
}

test "a log that starts and stops below the range has none, and a top-up has a ramp"
    with scenarios {
  with_lab(lab => {
    lab.refit(ramping_tube)
    id = request(lab.mia, [tempering()])
    expect judgment_of(lab.heat(ramped_log(510, 20m, ends: 499))) == "needs_more_time, 20 min"

    expect plan_of(lab.heat([reading(0, 20)])) == "508.33 for 10, ramps [7]"
    expect lab.progress(id) == "waiting, step 1, 20 min"
  })
}

test "unseen seconds are a gap for just the samples whose range they're in" with scenarios {
  with_lab(lab => {
    lab.refit(ramping_tube)
    ids = [step((500, 540)), step((510, 540))].map(only => request(lab.mia, [only]))
    load = lab.heat(ramped_log(525, 30m, ends: 505))
    expect plan_of(load) == "525.00 for 60, ramps [17, 11]"
    expect judgment_of(load) == "overheated, log_gap, 32 min, 180 s unseen"
    expect judgment_of(load, at: 1) == "needs_more_time, 30 min"
    expect ids.map(id => lab.progress(id)) == ["held, step 1, 32 min", "waiting, step 1, 30 min"]
  })
}
